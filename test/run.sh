#!/bin/sh
# Runs the built program, $PROGRAM, on real files. It starts in an empty folder.
set -eu
. "$(dirname "$0")/helpers.sh"

for _ in 1 2 3 4 5 6 7 8; do echo '1 2 . . . . . . . . . . . . 2 1'; done > flags.txt
"$PROGRAM" pack flags.txt -o flags.bg > out
grep -qx '2 squares in 1 tile and 1 palette, 36 bytes' out
test "$(wc -c < flags.bg)" -eq 36

sed 's/^1 2 \. \./1 2 3 4/' flags.txt > gaudy.txt
exits_with 1 pack gaudy.txt -o gaudy.bg 2> err
grep -q '^gaudy.txt:1: square 0,0 has 4 colors' err
test ! -e gaudy.bg

# A file that's sent to standard output is all that arrives there.
"$PROGRAM" pack flags.txt -o /dev/stdout 2> err | cat > piped.bg
cmp flags.bg piped.bg
cmp out err
"$PROGRAM" pack flags.txt -o /dev/fd/1 > redirected.bg 2> err
cmp flags.bg redirected.bg
cmp out err

# So are frames, and their checksum is the one that gzip gives the background.
{ cat flags.txt; echo 'pin 1 at 0,0'; echo 'frame 1 1'; sed 's/2/3/' flags.txt; } > waving.txt
"$PROGRAM" pack waving.txt -o waving.bg --frames waving.fr > out
"$PROGRAM" pack waving.txt -o again.bg --frames /dev/stdout 2> err | cat > piped.fr
cmp waving.fr piped.fr
cmp out err
"$PROGRAM" pack waving.txt -o /dev/stdout --frames again.fr 2> err | cat > piped.bg
cmp waving.bg piped.bg
cmp out err
gzip < waving.bg | tail -c 8 | head -c 4 > sum
head -c 8 waving.fr | tail -c 4 | cmp sum -

# If standard error leads to one of the files too, there's no summary.
"$PROGRAM" pack waving.txt -o /dev/stdout --frames /dev/stderr > a.bg 2> a.fr
cmp waving.bg a.bg
cmp waving.fr a.fr
"$PROGRAM" pack waving.txt -o /dev/stderr --frames /dev/stdout 2> a.bg > a.fr
cmp waving.bg a.bg
cmp waving.fr a.fr
"$PROGRAM" pack flags.txt -o /dev/stdout > a.bg 2>&1
cmp flags.bg a.bg
"$PROGRAM" pack flags.txt -o a.bg > a.bg 2>&1
cmp flags.bg a.bg
"$PROGRAM" pack waving.txt -o a.bg --frames /dev/stderr 2>&1 | cat > a.fr
cmp waving.fr a.fr

# It's still printed if just standard error does.
"$PROGRAM" pack waving.txt -o a.bg --frames /dev/stderr > summary 2> a.fr
cmp waving.fr a.fr
cmp out summary

# The two files can't be one, by any name, whether or not it exists yet.
refuses() {
  exits_with 2 pack waving.txt -o "$1" --frames "$2" > out 2> err
  grep -q 'name the same file' err
  test ! -s out
  test ! -e new
}

ln waving.bg hard
ln -s . here
ln -s new dangling
refuses waving.bg hard
refuses /dev/stdout /dev/fd/1
refuses new here/new
refuses new dangling
refuses dangling new

# A link to anywhere else is followed.
"$PROGRAM" pack waving.txt -o again.bg --frames dangling > out
cmp waving.fr new

# The frames are left alone if --out is a folder or is in a missing one, even by way of a link.
fails_to_save() { exits_with 2 pack waving.txt -o "$1" --frames kept.fr 2> err; }

echo earlier > kept.fr
mkdir folder
ln -s lost/a.bg astray
for out in lost/a.bg lost/ folder here astray; do
  fails_to_save "$out"
  test "$(cat kept.fr)" = earlier
done

# After any other failure, it says what it has replaced.
fails_to_save /dev/full
printf '%s\n' '/dev/full: the disk is full' 'kept.fr: the frames file was replaced' | cmp err -
fails_to_save kept.bg > /dev/full
printf '%s\n' 'standard output: the disk is full' 'kept.fr: the frames file was replaced' \
  'kept.bg: the background file was replaced' | cmp err -
