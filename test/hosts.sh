#!/bin/sh
# Builds the library for C, and runs its callers. The sanitizer also reports what they fail to free.
set -eu

stet build --lib c ancient.stet -o dist/c

compile() {
  cc -O1 -Wall -Wextra -Werror -fsanitize=address -iquote dist/c \
    "$@" dist/c/ancient_rt.c dist/c/libancient.a -pthread
}

compile hosts/c/test.c -o dist/test
dist/test

# Prints the README's block that has this language and name.
shown() { sed -n "/^\`\`\`$1 $2\$/,/^\`\`\`\$/p" README.md | sed '1d;$d'; }

# The README's programs run as shown.
for example in compare senet; do
  shown c $example > dist/example.c
  compile dist/example.c -o dist/example
  dist/example > dist/example.txt
  shown text $example | diff - dist/example.txt
done

compile hosts/c/ur.c -o dist/ur
dist/ur > dist/compare.txt
diff test/expected/compare.txt dist/compare.txt

dist/ur replay backlog 1 > dist/replay.txt
diff test/expected/replay.txt dist/replay.txt

echo 1 9 2 u q | dist/ur play usual 1 > dist/play.txt
diff test/expected/play.txt dist/play.txt

# Bad arguments get only the usage.
for arguments in "replay nonsense 1" "replay usual 1x" "replay usual 9223372036854775808" \
  "replay usual" "watch usual 1"; do
  status=0
  dist/ur $arguments > dist/output.txt 2> dist/error.txt || status=$?
  test "$status" = 2
  diff /dev/null dist/output.txt
  diff test/expected/usage.txt dist/error.txt
done

# Output that's open only for reading stands in for a full disk.
for arguments in "" "replay backlog 1" "play usual 1"; do
  status=0
  dist/ur $arguments < /dev/null 1< /dev/null 2> dist/error.txt || status=$?
  echo "$status $(cat dist/error.txt)" > dist/unwritten.txt
  echo "1 The output couldn't be written." | diff - dist/unwritten.txt
done
