#!/bin/sh
# Runs the built program, $PROGRAM, on real files. It starts in an empty folder.
set -eu

for _ in 1 2 3 4 5 6 7 8; do echo '1 2 . . . . . . . . . . . . 2 1'; done > flags.txt
"$PROGRAM" pack flags.txt -o flags.bg > out
grep -qx '2 squares in 1 tile and 1 palette, 36 bytes' out
test "$(wc -c < flags.bg)" -eq 36

sed 's/^1 2 \. \./1 2 3 4/' flags.txt > gaudy.txt
code=0
"$PROGRAM" pack gaudy.txt -o gaudy.bg 2> err || code=$?
test "$code" -eq 1
grep -q '^gaudy.txt:1: square 0,0 has 4 colors' err
test ! -e gaudy.bg

# A file that's sent to standard output is all that arrives there.
"$PROGRAM" pack flags.txt -o /dev/stdout 2> err | cat > piped.bg
cmp flags.bg piped.bg
cmp out err
"$PROGRAM" pack flags.txt -o /dev/fd/1 > redirected.bg 2> err
cmp flags.bg redirected.bg
cmp out err
