# tilepack

Packs a drawing into a background file for an imaginary handheld, which loads up to 1,024 tiles of 8
by 8 pixels and 8 palettes of 3 colors ([FORMAT.md](FORMAT.md)). It replaces the community's C
packer, and shares one tile between squares that match after a flip or a change of colors. The old
packer and unpacker are in legacy/, and run in a sandbox.

## Running it
Build it with `stet release -o out/tilepack`, which needs a C compiler. Keep the folder
out/tilepack.foreign beside the program.

    $ out/tilepack pack examples/pond.txt -o pond.bg
    18 squares in 5 tiles and 3 palettes, 140 bytes
    palette 0: . 3 1 2
    palette 1: . 3 4 5
    palette 2: . 6 7 .
    tile 0 is pinned, with palette 2

`--palettes N` leaves the other palettes to your game. If the drawing doesn't fit, nothing is written:

    $ out/tilepack pack examples/pond.txt -o pond.bg --palettes 2
    examples/pond.txt:24: square 2,2 has colors (6 7) that no palette has room for
    examples/pond.txt:24: square 3,2 has colors (6 7) that no palette has room for
    examples/pond.txt: 2 squares don't fit

`compare` runs both packers, and checks each one's file with the old unpacker. It writes no file.

    $ out/tilepack compare examples/pond.txt
    packer  tiles  palettes  bytes  result
    old         7         3    172  matches the drawing
    new         5         3    140  matches the drawing

`--blank-zero` keeps tile 0 wholly transparent, so that a game can clear its map by writing zeros over
it. Wholly transparent squares are stored as two zero bytes, and the other tiles are numbered from 1.
Tile 0 is there even if no square shows it, and is one of the 1,024. So the option may cost a tile,
and a full drawing may not fit with it. `compare` takes it too, for the new packer alone.

Pins still keep their numbers to themselves. So a transparent square that's pinned to another tile
isn't stored as zeros, and if tile 0 is pinned, nor are the unpinned ones. A square that's pinned to
tile 0 has to be wholly transparent, in all of its frames:

    $ out/tilepack pack examples/pond.txt -o pond.bg --blank-zero
    examples/pond.txt:24: square 2,2 has colors (6 7), so it can't be pinned to tile 0 with --blank-zero
    examples/pond.txt:24: square 3,2 has colors (6 7), so it can't be pinned to tile 0 with --blank-zero
    examples/pond.txt: 2 squares don't fit

If a drawing has frames, `pack` needs `--frames` to name a second file for them. A tile's frames share
its palette, so together they can have 3 colors. `compare` gives the old packer no frames, and only
checks the backgrounds.

    $ out/tilepack pack examples/torch.txt -o torch.bg --frames torch.fr
    2 squares in 2 tiles and 1 palette, 52 bytes
    palette 0: . 1 2 3
    tile 0 is pinned, with palette 0 and 3 frames

If a file is sent to standard output, the summary goes to standard error, or is left out if that leads
to one of the files too.

If `--out` is a folder, or is in one that's missing, nothing is written. If `pack` fails for another
reason once it has saved a file, even in printing the summary, it says so:

    $ out/tilepack pack examples/torch.txt -o /dev/full --frames torch.fr
    /dev/full: the disk is full
    torch.fr: the frames file was replaced

`show` prints the pixels that the old unpacker shows for either packer's background. With `--frames`,
each animated tile is first overwritten by its frame for `--step`, modulo its count. The step is 0
unless it's given. Frames that were packed with another background are refused.

    $ out/tilepack show torch.bg --frames torch.fr --step 2
    . . . . . . . . . . . . . . . .
    . . . . . . . . . . . 1 . . . .
    . . 2 . . . . . . . . 1 1 . . .
    . . 2 2 . . . . . . 1 1 1 . . .
    . . 2 3 2 . . . . . 1 1 1 1 . .
    . 2 2 3 3 2 . . . 1 1 1 1 1 1 .
    . 2 3 3 3 3 2 . . 1 1 1 1 1 1 .
    . . 2 2 2 2 . . . . 1 1 1 1 . .

It exits with 1 if the drawing doesn't fit, 2 for a mistake in the drawing or the options or a file
that can't be read, written or shown, and 3 if a packer's file doesn't unpack to the drawing.

## Drawings
A drawing is a text file, such as [examples/pond.txt](examples/pond.txt) or
[examples/torch.txt](examples/torch.txt).
- Each line is a row of pixels, with spaces between them. A pixel is a color from 1 to 255, or is
  transparent, written `0` or `.`. The width and height are multiples of 8.
- `pin 5 at 2,0 3,0` gives tile number 5 to those squares and to no others, so that a game can
  animate them. A square is named by its column and row, from 0. Squares with one pin must be alike.
- `frame 5 5 6` names pinned tiles. The next eight rows aren't background, but a strip with a square
  for each number, which becomes that tile's next frame. Frame 0 is the pinned square, and a tile has
  at most 255 frames, counting that. Strips may stand anywhere, even before their pins.
- `#` begins a comment, and blank lines are ignored.

## Tiles and palettes
A spare palette is only used if it lowers the printed total of tiles, which counts the blank ones that
fill a gap below a pin. If a lower `--palettes` gives the same total, you get no more palettes than it
does.

Suppose that, apart from two shared colors, each square has at most one color, counting its frames',
and that `--palettes` allows a palette for each of those others. Then the drawing takes no more tiles
than with those palettes, the shared colors first in each, such as `. 1 2 3` to `. 1 2 10`. That holds
whatever the colors' numbers or the squares' order, and if only one color is shared, or none.

Beyond that, `pack` finds its palettes by a local search. So for other drawings, different palettes may
take far fewer tiles, even half, and fit one that it refuses for want of tiles.

## What's proved
**Reading** (src/text_spec.stet). The text is rejected exactly when it has a mistake. Otherwise the
drawing has just the pixels, pins and frames that were written, every pin is on one of its squares,
and every frame is for a pinned tile.

**The background** (src/rules.stet and src/file_spec.stet). Any that `pack` saves keeps these rules
for that drawing, when its bytes are read as FORMAT.md says:
- It shows the drawing's color in every pixel.
- It has no more palettes than you allowed, each has just its four slots, and its map names only
  tiles and palettes that it has. No palette has a color twice.
- Slot 0 of every palette is transparent, and a pixel uses that slot exactly when it's transparent.
- A pinned square has its number and isn't flipped, and only squares with that pin have the number.
  They all use one palette.
- With `--blank-zero`, tile 0 is 16 zero bytes, and a map entry of two zero bytes shows nothing but
  transparency. Every wholly transparent square that isn't pinned is stored as those two bytes. But if
  tile 0 is pinned, only the squares with that pin are.

**The frames** (src/rules.stet and src/frames_spec.stet). The frames file that `pack` saves with it is
laid out as FORMAT.md says, has that background's checksum, and names only tiles that it has. At every
step, once those tiles are overwritten, each animated square shows the frame that was drawn for that
step, and every other square is as it was drawn. Just the transparent pixels use slot 0. With
`--blank-zero`, an entry of two zero bytes still shows nothing, at every step.

`pack` only succeeds once it has saved the background at `--out`, and the frames at `--frames` if the
drawing has any or that option is given. The program saves nothing else. It only prints the summary
to standard output, or to standard error, once it has found that neither file goes there. That doesn't
cover the message of a `pack` that fails. That it looks before it saves, and that the summary is
printed at all, are only tested.

**Fitting** (src/refusals.stet). `pack` never says that a drawing doesn't fit if all of these are true:
- **Colors:** Some choice of palettes, no more than you allowed, holds each square's colors along with
  its frames'.
- **Pins:** The squares of each pin are alike. With `--blank-zero`, those that are pinned to tile 0
  have no color, and nor do their frames.
- **Tiles:** Each different unpinned square could have a tile of its own, among the numbers that
  aren't pinned. With `--blank-zero`, tile 0 is only for a wholly transparent one.

A flipped or recolored square counts as different there. So it isn't proved that any tile is saved by
flipping or recoloring, and a drawing that needs those savings may be refused although it could fit.

If a drawing doesn't fit, nothing is saved, and at least one square is blamed. The squares that aren't
blamed meet the conditions on colors and pins. A square is only blamed:
- for too many colors, if no palette could hold them with its frames'.
- for want of a palette, if no choice of palettes fits the whole drawing.
- for its pin, if it differs from another square with that pin, or pins a color to tile 0 with
  `--blank-zero`.
- for want of a tile, if it isn't pinned and the condition on tiles fails. With `--blank-zero`, a
  wholly transparent square is never blamed for that, unless all 1,024 numbers are pinned.

Printing the list of those squares is only tested.

**Comparing.** A packer's row only says "matches the drawing" if the old unpacker, given that
packer's file, returned the drawing's size and pixels. `compare` only succeeds if that's true of the
new packer's file, and of the old one's if it made one. This is about pixels, and not pins or frames.

**Showing.** Frames are refused exactly when they aren't laid out as FORMAT.md says, have another
background's checksum or name a missing tile. Their pixels aren't checked, not even that frame 0 is
the background's tile, so damage to those goes unnoticed. `show` only prints the old unpacker's picture
of the background, with any frames for that step in place. Turning that into text is only tested.

**Panics.** Parsing the text, packing, making both files' bytes, and wording the summary and the list
of misfits never panic, and packing always ends. That doesn't cover running out of memory, or of
stack in a search that's at most 9 calls deep, and it sets no limit on time.

The proofs rely on Stet's own library, which reads and saves files, splits text, works out
checksums and lays out the comparison's table.

## What's checked on every run
Before it saves, `pack` checks that the old unpacker shows the drawing's pixels from the background.
It's proved that nothing is saved unless that check has passed. The frames aren't part of it.

## What's only tested
- That without `--blank-zero`, whatever the old packer fits still fits, in no more tiles. That's tried
  on generated drawings with any colors and pins, and on some that leave the old packer none of its
  1,024 tiles to spare. It's proved that by the search's own count of tiles and of the gap below the
  pins, its palettes give no higher total than the ones that it takes to be the old packer's. That
  those are the old packer's, and that the counts are the file's, aren't proved.
- That `--blank-zero` costs at most one tile, and that `compare` gives it to the new packer. It only
  renumbers the tiles, unless they all fit below a pin, where one number fewer may change the palettes.
- That without that option, a drawing with no frames packs to the bytes that it did before there were
  any, unless it now saves a tile or a palette. Frames which add no color to their squares leave those
  bytes alone. If they do add one, the old packer may fit a drawing that this one refuses, or fit it
  in fewer tiles.
- That squares share a tile after a flip or a change of colors. With the palettes that it chooses, it
  takes the fewest tiles possible, which is tested against trying every choice. It's also tested to
  take one tile for each shape, on drawings whose shapes of two or three colors were painted through
  palettes that share no color.
- The rule on shared colors, under [Tiles and palettes](#tiles-and-palettes).
- That allowing more palettes never costs a tile, and that more are only used if they lower the total.
- Which squares lose when palettes or tiles run out, and that enough are blamed when tiles do. Once a
  drawing's colors don't fit, even for one square with four of them, the proofs would let any other
  square be blamed for want of a palette.
- The C code, including that the old unpacker reads a file as the proofs do, at any step.
- The options, the exit codes, the rest of what's printed and its line numbers, and that the rest of
  the program doesn't panic.
- That `--out` and `--frames` can't name the drawing or each other, and that nothing is written if
  `--out` is a folder or is in a missing one.
- That a failed `pack` names each file that it has replaced. That's tried with each of its calls to the
  disk failing in turn. One that's killed can't say anything.
- That a crash or a full disk leaves the earlier background or the whole new one. The frames are saved
  in the same way, but first, so they may be new when the background isn't. `show` then refuses them
  if the new background would have differed.
