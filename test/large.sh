#!/bin/sh
# Runs the built program, $PROGRAM, on drawings that fill the handheld.
set -eu

# Draws COLUMNS by ROWS squares. They go through SHAPES shapes, and then again in the next of eight
# sets of colors, mirrored in every other set.
draw() {
  awk -v columns="$1" -v rows="$2" -v shapes="$3" 'BEGIN {
    for (y = 0; y < rows * 8; y++) {
      for (column = 0; column < columns; column++) {
        square = int(y / 8) * columns + column
        set = int(square / shapes) % 8
        for (x = 0; x < 8; x++) {
          at = y % 8 * 8 + (set % 2 ? 7 - x : x)
          if (at < 3) slot = at + 1
          else slot = at >= 8 && at < 24 ? int(square % shapes / 2 ^ (at - 8)) % 2 : 0
          printf "%d ", slot ? set * 3 + (slot + set) % 3 + 1 : 0
        }
      }
      print ""
    }
  }'
}

# This is as wide as a file can be, and uses every tile and palette.
draw 65535 1 1024 > wide.txt
"$PROGRAM" pack wide.txt -o wide.bg > out
grep -qx '65,535 squares in 1,024 tiles and 8 palettes, 147,498 bytes' out

draw 1 65535 500 > tall.txt
"$PROGRAM" compare tall.txt > out
grep -Eq '^old +1,000 +8 +147,114 +matches the drawing$' out
grep -Eq '^new +500 +8 +139,114 +matches the drawing$' out

# With one shape too many, just the squares of the rarest one are blamed.
draw 256 256 1025 > crowded.txt
code=0
"$PROGRAM" pack crowded.txt -o crowded.bg 2> err || code=$?
test "$code" -eq 1
test "$(grep -c 'needs a tile' err)" -eq 63
test ! -e crowded.bg
