#!/bin/sh
# Adds the package to an empty program, on a machine that has never proved it.
. test/user/setup.sh

add "$package"
