#!/bin/sh
# Runs the built program, $PROGRAM, on drawings that fill the handheld.
set -eu
. "$(dirname "$0")/helpers.sh"

# Draws COLUMNS by ROWS squares. They go through SHAPES shapes, and then again in the next of eight
# sets of colors, mirrored in every other set.
draw() {
  awk -v columns="$1" -v rows="$2" -v shapes="$3" 'BEGIN {
    for (y = 0; y < rows * 8; y++) {
      for (column = 0; column < columns; column++) {
        square = int(y / 8) * columns + column
        set = int(square / shapes) % 8
        for (x = 0; x < 8; x++) {
          at = y % 8 * 8 + (set % 2 ? 7 - x : x)
          if (at < 3) slot = at + 1
          else slot = at >= 8 && at < 24 ? int(square % shapes / 2 ^ (at - 8)) % 2 : 0
          printf "%d ", slot ? set * 3 + (slot + set) % 3 + 1 : 0
        }
      }
      print ""
    }
  }'
}

# This is as wide as a file can be, and uses every tile and palette.
draw 65535 1 1024 > wide.txt
"$PROGRAM" pack wide.txt -o wide.bg > out
grep -qx '65,535 squares in 1,024 tiles and 8 palettes, 147,498 bytes' out

draw 1 65535 500 > tall.txt
"$PROGRAM" compare tall.txt > out
grep -Eq '^old +1,000 +8 +147,114 +matches the drawing$' out
grep -Eq '^new +500 +8 +139,114 +matches the drawing$' out

# With one shape too many, just the squares of the rarest one are blamed.
draw 256 256 1025 > crowded.txt
exits_with 1 pack crowded.txt -o crowded.bg 2> err
test "$(grep -c 'needs a tile' err)" -eq 63
test ! -e crowded.bg

# A blank tile 0 leaves no room for the last of 1,024 shapes, but does for 1,023.
exits_with 1 pack wide.txt -o zero.bg --blank-zero 2> err
test "$(grep -c 'needs a tile' err)" -eq 63
test ! -e zero.bg

draw 65534 1 1023 | sed 's/$/. . . . . . . ./' > zero.txt
"$PROGRAM" pack zero.txt -o zero.bg --blank-zero > out
grep -qx '65,535 squares in 1,024 tiles and 8 palettes, 147,498 bytes' out
test "$(tail -c 2 zero.bg | od -An -tx1)" = ' 00 00'

# With zeros over its map, that background shows nothing.
{ head -c $((147498 - 2 * 65535)) zero.bg; head -c $((2 * 65535)) /dev/zero; } > wiped.bg
"$PROGRAM" show wiped.bg > shown.txt
test "$(tr -d ' \n' < shown.txt | tr -s .)" = .

# Every tile is pinned, to 63 or 64 squares, and has all the frames that it may. Frame F of tile T
# is shape T + F, so a step shows the same row of shapes, from further along.
draw 1278 1 1278 > shapes.txt
shapes_from() {
  awk -v first="$1" -v count="$2" '{
    for (at = 0; at < count * 8; at++) {
      color = $(first * 8 + at % 8192 + 1)
      printf "%s%s", color ? color : ".", at + 1 < count * 8 ? " " : "\n"
    }
  }' shapes.txt
}

{
  shapes_from 0 65535
  seq 0 65534 | awk '{ print "pin " $1 % 1024 " at " $1 ",0" }'
  tiles=$(seq -s ' ' 0 1023)
  for frame in $(seq 254); do
    echo "frame $tiles"
    shapes_from "$frame" 1024
  done
} > animated.txt

"$PROGRAM" pack animated.txt -o animated.bg --frames animated.fr > out
test "$(grep -c 'with palette 0 and 255 frames$' out)" -eq 1024
test "$(wc -c < animated.fr)" -eq $((10 + 1024 * (3 + 255 * 16)))
"$PROGRAM" show animated.bg --frames animated.fr --step 509 > shown.txt
shapes_from 254 65535 | cmp shown.txt -
