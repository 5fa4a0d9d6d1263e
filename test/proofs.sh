#!/bin/sh
# All that's proved in this folder has to be proved in an installed copy too. That copy is checked
# as a dependency, and comes without the saved proofs in proofs/found/.
. test/user/setup.sh

# add.sh judges what add says. This only needs the copy.
stet add "$package" local/zipper > /dev/null 2>&1 || [ -d deps/local.zipper ]

# A plain check has to prove every guard. One that it leaves to the prover of claims may pass here
# and still fail for a user, so the line can't go on to say that any weren't tried.
modules=$(grep -lx 'pub module' deps/local.zipper/*.stet)
for module in $modules; do
  run stet check -v "$module"
  expect_line 'Guards +[1-9][0-9]* proved, 0 remain'
done

run stet prove deps
expect_line 'local/zipper: [1-9][0-9]* claims are proved here.*'
expect_line 'prove: passed\.'
