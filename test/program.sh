#!/bin/sh
# In a program that has added the package, README.md's example passes, and user/main.stet builds,
# releases and gives the right answers.
. test/user/setup.sh

add "$package"

readme_code > src/example.stet
run stet test src/example.stet
expect_line 'ok: 1 test, 1 run\.'
rm src/example.stet

cat > "$scratch/expected" << 'END'
shared
r(a(x y(b)) c(z)) at [0, 1, 0]
r(a(x y) c(z(b))) at [1, 0, 0]
plain
r(a(x y(b)) c(z)) at [0, 1, 0]
r(a(x y) c(z(b))) at [1, 0, 0]
END

sed 's|^import zipper|import local/zipper|' "$package/test/user/main.stet" > src/main.stet
run stet build
run stet release
for program in tmp/main out/main; do
  run "$program"
  diff "$scratch/expected" "$scratch/output"
done
