#!/bin/sh
# A plain check of an installed copy has to prove every guard. One that it leaves to the prover of
# claims may pass in this folder, and still fail for a user.
. test/user/setup.sh

# add.sh judges what add says. This only needs the copy, to name any guard that's left in it.
stet add "$package" local/zipper > /dev/null 2>&1 || [ -d deps/local.zipper ]

modules=$(grep -lx 'pub module' deps/local.zipper/*.stet)
for module in $modules; do
  run stet check -v "$module"
  expect_line 'Guards +[1-9][0-9]* proved, 0 remain'  # It can't add that some weren't tried.
done
