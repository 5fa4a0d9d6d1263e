#!/bin/sh
# Runs README.md's loop for removing every match, just as it's shown, with an installed copy.
. test/user/setup.sh

add "$package"

cp "$package/test/trials.stet" src/
{
  echo 'import ./trials { ensure, timed }'
  readme_code
  cat "$package/test/user/removal.stet.in"
} > src/main.stet

run stet test --thorough src/main.stet
run stet build
run tmp/main
