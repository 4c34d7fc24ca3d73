# tilepack

Packs a drawing into a background file for an imaginary handheld, which loads up to 1,024 tiles of 8
by 8 pixels and 8 palettes of 3 colors ([FORMAT.md](FORMAT.md)). It replaces the community's C
packer, and shares one tile between squares that match after a flip or a change of colors. The old
packer and unpacker are in legacy/, and run in a sandbox.

## Running it
Build it with `stet release -o out/tilepack`, which needs a C compiler. Keep the folder
out/tilepack.foreign beside the program.

    $ out/tilepack pack examples/pond.txt -o pond.bg
    18 squares in 5 tiles and 3 palettes, 140 bytes
    palette 0: . 3 1 2
    palette 1: . 3 4 5
    palette 2: . 6 7 .
    tile 0 is pinned, with palette 2

`--palettes N` leaves the other palettes to your game. If the drawing doesn't fit, nothing is written:

    $ out/tilepack pack examples/pond.txt -o pond.bg --palettes 2
    examples/pond.txt:24: square 2,2 has colors (6 7) that no palette has room for
    examples/pond.txt:24: square 3,2 has colors (6 7) that no palette has room for
    examples/pond.txt: 2 squares don't fit

`compare` runs both packers, and checks each one's file with the old unpacker. It writes no file.

    $ out/tilepack compare examples/pond.txt
    packer  tiles  palettes  bytes  result
    old         7         3    172  matches the drawing
    new         5         3    140  matches the drawing

It exits with 1 if the drawing doesn't fit, 2 for a mistake in the drawing or the options or a file
that can't be read or written, and 3 if a packer's file doesn't unpack to the drawing.

## Drawings
A drawing is a text file, such as [examples/pond.txt](examples/pond.txt).
- Each line is a row of pixels, with spaces between them. A pixel is a color from 1 to 255, or is
  transparent, written `0` or `.`. The width and height are multiples of 8.
- `pin 5 at 2,0 3,0` gives tile number 5 to those squares and to no others, so that a game can
  animate them. A square is named by its column and row, from 0. Squares with one pin must be alike.
- `#` begins a comment, and blank lines are ignored.

## What's proved
Any file that `pack` saves keeps these rules, when its bytes are read as FORMAT.md says
(src/rules.stet and src/file_spec.stet):
- It shows the drawing's color in every pixel.
- It has no more palettes than you allowed, each has just its four slots, and its map names only
  tiles and palettes that it has.
- Slot 0 of every palette is transparent, and a pixel uses that slot exactly when it's transparent.
- A pinned square has its number and isn't flipped, and only squares with that pin have the number.

The program writes no other file. On every run, it also checks that the old unpacker shows the
drawing's pixels before it saves.

The proofs begin once the drawing has been read, and don't say that packing succeeds. These are only
tested:
- reading the drawing's text, the C code, the messages and the comparison
- that a drawing is refused for its colors only if no palettes could hold them, and that the right
  squares are named
- that whatever the old packer fits still fits, in no more tiles
- that a crash or a full disk leaves the earlier file or the whole new one
- that the program doesn't panic

With the palettes that it chooses, it takes the fewest tiles possible, which is tested against trying
every choice. But it finds the palettes' slot orders by a local search, so other palettes may
sometimes take fewer.
