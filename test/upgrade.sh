#!/bin/sh
# Adds the package to a program that has the version from before the rearrangements.
. test/user/setup.sh

earlier=c2c1303ab8739d51f2b7cdf595dffc00bda98cf9
if ! git -C "$package" cat-file -e "$earlier" 2> /dev/null; then
  echo "this copy doesn't have commit $earlier in its history" > "$SKIP_FILE"
  exit 0
fi

mkdir "$scratch/earlier"
git -C "$package" archive "$earlier" | tar -x -C "$scratch/earlier"
add "$scratch/earlier"

rm -r "$STET_CACHE"
add "$package"
cmp "$package/zipper.stet" deps/local.zipper/zipper.stet
diff -r "$package/machinery" deps/local.zipper/machinery
