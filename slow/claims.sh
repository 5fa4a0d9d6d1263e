#!/bin/sh
# Every claim has to be proved in an installed copy, which comes without the saved proofs in
# proofs/found/. Run this from the package's folder. It takes a few minutes.
. test/user/setup.sh

add "$package"
run stet prove deps
expect_line 'local/zipper: [1-9][0-9]* claims are proved here.*'
expect_line 'prove: passed\.'
