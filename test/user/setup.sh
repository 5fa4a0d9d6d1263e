# For the scripts that use the package as a user does. It leaves them in a new, empty program, with
# an empty cache, so that no proof from this folder or from an earlier run can help.
set -eu

package=$PWD
scratch=$(mktemp -d)
trap 'rm -rf "$scratch"' EXIT
export STET_CACHE="$scratch/cache"
stet new "$scratch/program" tool empty > /dev/null 2>&1
cd "$scratch/program"

fail() {
  echo "$1" >&2
  exit 1
}

# Runs a command that has to exit with 0, and keeps what it printed for expect_line.
run() {
  status=0
  "$@" > "$scratch/output" 2>&1 || status=$?
  cat "$scratch/output"
  [ "$status" = 0 ] || fail "'$*' exited with $status"
}

expect_line() {
  grep -Eqx "$1" "$scratch/output" || fail "no line is '$1'"
}

# Adds the package in a folder with README.md's command, which has to pass with nothing unproved.
add() {
  run stet add "$1" local/zipper
  [ "$(tail -n 1 "$scratch/output")" = "add: passed." ] || fail "it didn't end with 'add: passed.'"
  if grep -Eiq 'unproved|not proved' "$scratch/output"; then fail "it left something unproved"; fi
}

# Prints all of the Stet code in README.md.
readme_code() {
  sed -n '/^```stet$/,/^```$/p' "$package/README.md" | grep -v '^```'
}
