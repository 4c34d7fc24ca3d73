# tilepack

tilepack turns a drawing, which is a text file of color numbers, into a background file for an
imaginary handheld. It replaces the community's older packer, which is written in C, and usually fits
the same drawing in less of the handheld's memory.

The handheld doesn't load a picture whole. It builds a background from these parts:
- A **square** is a block of 8 by 8 pixels in the drawing.
- A **palette** has four **slots**. Slot 0 is always transparent, and each of the others can hold a
  color. There's room for 8 palettes.
- A **tile** is a pattern of 8 by 8 slot numbers. There's room for 1,024 tiles.
- The **map** says which tile each square shows, through which palette, and whether it's flipped.

So a square can have at most 3 colors, and squares that match after a flip or a change of colors can
share a tile. tilepack chooses the palettes and finds those matches. It then writes the file that
[FORMAT.md](FORMAT.md) describes, or tells you which squares don't fit.

## Packing a drawing
Build the program with `stet release -o out/tilepack`, which needs a C compiler. If you move it, keep
the folder out/tilepack.foreign beside it. The examples here all run from the top of this project.

This drawing is three squares wide and one high:

    $ cat examples/tent.txt
    # A tent, with empty sky beside it. 1 is the canvas, and 2 is the doorway.
    . . . . . . . 1  1 . . . . . . .  . . . . . . . .
    . . . . . . 1 1  1 1 . . . . . .  . . . . . . . .
    . . . . . 1 1 1  1 1 1 . . . . .  . . . . . . . .
    . . . . 1 1 1 1  1 1 1 1 . . . .  . . . . . . . .
    . . . 1 1 1 1 2  2 1 1 1 1 . . .  . . . . . . . .
    . . 1 1 1 1 1 2  2 1 1 1 1 1 . .  . . . . . . . .
    . 1 1 1 1 1 2 2  2 2 1 1 1 1 1 .  . . . . . . . .
    1 1 1 1 1 1 2 2  2 2 1 1 1 1 1 1  . . . . . . . .

Each line is a row of pixels, with spaces between them. A pixel is a color from 1 to 255, or is
transparent, which is written `0` or `.`. The width and height have to be multiples of 8. A `#` begins
a comment, and blank lines are ignored.

`pack` writes the background to the file that `-o` or `--out` names, and prints a summary. The two
halves of the tent share a tile, and the sky takes another.

    $ out/tilepack pack examples/tent.txt -o tent.bg
    3 squares in 2 tiles and 1 palette, 54 bytes
    palette 0: . 1 2 .

`--palettes N` uses at most N palettes, and leaves the others to your game. If a drawing doesn't fit,
nothing is written. Each square that's in trouble is named by its column and row, counting from 0,
after the line of the text on which it begins. [examples/pond.txt](examples/pond.txt) needs three
palettes:

    $ out/tilepack pack examples/pond.txt -o pond.bg --palettes 2
    examples/pond.txt:24: square 2,2 has colors (6 7) that no palette has room for
    examples/pond.txt:24: square 3,2 has colors (6 7) that no palette has room for
    examples/pond.txt: 2 squares don't fit

## Animating squares
A game animates a square by overwriting its tile, so it has to know that tile's number. A **pin** fixes
the number. The pond's drawing has the line `pin 0 at 2,2 3,2`, which gives tile 0 to those two squares
and to no others. Squares with one pin have to be alike.

    $ out/tilepack pack examples/pond.txt -o pond.bg
    18 squares in 5 tiles and 3 palettes, 140 bytes
    palette 0: . 3 1 2
    palette 1: . 3 4 5
    palette 2: . 6 7 .
    tile 0 is pinned, with palette 2

The **frames** of a pinned tile are the pictures that it shows in turn, one at each **step** of the
animation. Frame 0 is the pinned square, and you can draw the others in the same text. A line such as
`frame 5 5 6` names pinned tiles. The next eight rows aren't background, but a **strip** with a square
for each of those numbers, which becomes that tile's next frame. Strips may stand anywhere, even before
their pins. A tile has at most 255 frames, counting frame 0. They all share its palette, so their colors
count as colors of each square with that pin.

If a drawing has frames, as [examples/torch.txt](examples/torch.txt) does, `--frames` has to name a
second file for them.

    $ out/tilepack pack examples/torch.txt -o torch.bg --frames torch.fr
    2 squares in 2 tiles and 1 palette, 52 bytes
    palette 0: . 1 2 3
    tile 0 is pinned, with palette 0 and 3 frames

## Keeping tile 0 blank
`--blank-zero` keeps tile 0 wholly transparent, so that a game can clear its map by writing zeros over
it. Wholly transparent squares are stored as two zero bytes, and the other tiles are numbered from 1.
The map ends the file, so here the last two bytes are the sky's:

    $ out/tilepack pack examples/tent.txt -o tent.bg --blank-zero
    3 squares in 2 tiles and 1 palette, 54 bytes
    palette 0: . 1 2 .
    $ tail -c 2 tent.bg | od -An -tx1
     00 00

Tile 0 is there even if no square shows it, and is one of the 1,024. So the option may cost a tile, and
a full drawing may not fit with it.

Pins still keep their numbers to themselves. So a transparent square that's pinned to another tile
isn't stored as zeros, and if tile 0 is pinned, nor are the unpinned ones. A square that's pinned to
tile 0 has to be wholly transparent in all of its frames, which the pond's water isn't:

    $ out/tilepack pack examples/pond.txt -o pond.bg --blank-zero
    examples/pond.txt:24: square 2,2 has colors (6 7), so it can't be pinned to tile 0 with --blank-zero
    examples/pond.txt:24: square 3,2 has colors (6 7), so it can't be pinned to tile 0 with --blank-zero
    examples/pond.txt: 2 squares don't fit

## Checking a background
The community's old packer and unpacker are in legacy/, and tilepack runs them in a sandbox. `show`
prints the pixels that the old unpacker shows for either packer's background. With `--frames`, each
animated tile is first overwritten by its frame for `--step`, which is 0 unless you give it. After its
last frame, a tile starts again. Frames that were packed with another background are refused.

    $ out/tilepack show torch.bg --frames torch.fr --step 2
    . . . . . . . . . . . . . . . .
    . . . . . . . . . . . 1 . . . .
    . . 2 . . . . . . . . 1 1 . . .
    . . 2 2 . . . . . . 1 1 1 . . .
    . . 2 3 2 . . . . . 1 1 1 1 . .
    . 2 2 3 3 2 . . . 1 1 1 1 1 1 .
    . 2 3 3 3 3 2 . . 1 1 1 1 1 1 .
    . . 2 2 2 2 . . . . 1 1 1 1 . .

`compare` runs both packers, and checks each one's background with the old unpacker. It writes no file.
It gives `--palettes` to both packers, but gives `--blank-zero` and any frames to the new one alone.

    $ out/tilepack compare examples/pond.txt
    packer  tiles  palettes  bytes  result
    old         7         3    172  matches the drawing
    new         5         3    140  matches the drawing

## Output and failures
If you send a file to standard output, as with `-o /dev/stdout`, the summary goes to standard error.
It's left out if that leads to one of the files too.

Nothing is written if `--out` is a folder or is in a missing one, or if `--out` and `--frames` name the
drawing or each other. The frames are saved before the background. If `pack` fails once it has saved a
file, even in printing the summary, it says so:

    $ out/tilepack pack examples/torch.txt -o /dev/full --frames torch.fr
    /dev/full: the disk is full
    torch.fr: the frames file was replaced

| Exit code | What it means |
|-|-|
| 0 | The command succeeded. |
| 1 | The drawing doesn't fit. |
| 2 | The drawing or the options have a mistake, or a file can't be read, written or shown. |
| 3 | A packer's file doesn't unpack to the drawing. |

## How palettes are chosen
Saving a tile comes before saving a palette, so raising `--palettes` never costs a tile. But a spare
palette is only used if it lowers the printed total of tiles, which counts the blank ones that fill a
gap below a pin. If a lower `--palettes` gives the same total, you get no more palettes than it does.

Many drawings have outlines in one or two shared colors, and fills in several others. Suppose that,
apart from two shared colors, each square has at most one color, counting its frames', and that
`--palettes` allows a palette for each of those others. Then the drawing takes no more tiles than it
would with those palettes, with the shared colors first in each, such as `. 1 2 3` to `. 1 2 10`. That
holds whatever the colors' numbers or the squares' order, and if only one color is shared, or none.

Beyond that, `pack` improves its palettes by small changes until none helps. So for other drawings,
different palettes may take far fewer tiles, even half, and fit one that it refuses for want of tiles.

## Limits
- A drawing can be at most 65,535 squares wide and high.
- A large drawing with many recolorings is slow to be refused. One of 65,536 squares, with thousands of
  shapes in four colors, can take from 15 to 45 seconds, where one that fits takes a second or two.
- If a pin's squares differ, those that aren't like the first in reading order are named. So if the
  first is the odd one out, all of the others are.
- When palettes run out, the sets of colors that most squares use are kept, and each set is counted
  apart from its subsets. So more squares may be named than you need to change.
- When tiles run out, the squares of the least used tiles are named. The real cause may be one stray
  square that isn't named, whose colors took a palette that would have saved many tiles.
- `show` doesn't notice damage to the pixels in a frames file, whose checksum only covers the background.
- `show` holds the whole picture in memory. For 2,048 by 2,048 squares, that's about 800 MB.
- Two runs at once with the same `--out` and `--frames` can both succeed, and leave one's background
  with the other's frames. `show` refuses such a pair, but a game that skips the checksum won't.
- A named pipe or `>(…)` can't be `--out`, and a socket can't be the drawing. To pipe a background to
  another program, use `-o /dev/stdout`.

## What's proved
Stet, the language that tilepack is written in, proves these statements for every input before it
builds a release. The files in brackets state them exactly.

**Reading** (src/text_spec.stet). The text is rejected exactly when it has a mistake. Otherwise the
drawing has just the pixels, pins and frames that were written, every pin is on one of its squares,
and every frame is for a pinned tile.

**The background** (src/rules.stet and src/file_spec.stet). Any that `pack` saves keeps these rules
for that drawing, when its bytes are read as FORMAT.md says:
- It shows the drawing's color in every pixel.
- It has no more palettes than you allowed, each has just its four slots, and its map names only
  tiles and palettes that it has. No palette has a color twice.
- Slot 0 of every palette is transparent, and a pixel uses that slot exactly when it's transparent.
- A pinned square has its number and isn't flipped, and only squares with that pin have the number.
  They all use one palette.
- With `--blank-zero`, tile 0 is 16 zero bytes, and a map entry of two zero bytes shows nothing but
  transparency. Every wholly transparent square that isn't pinned is stored as those two bytes. But if
  tile 0 is pinned, only the squares with that pin are.

**The frames** (src/rules.stet and src/frames_spec.stet). The frames file that `pack` saves with it is
laid out as FORMAT.md says, has that background's checksum, and names only tiles that it has. At every
step, once those tiles are overwritten, each animated square shows the frame that was drawn for that
step, and every other square is as it was drawn. Just the transparent pixels use slot 0. With
`--blank-zero`, an entry of two zero bytes still shows nothing, at every step.

`pack` only succeeds once it has saved the background at `--out`, and the frames at `--frames` if the
drawing has any or that option is given. The program saves nothing else. It only prints the summary
to standard output, or to standard error, once it has found that neither file goes there. That doesn't
cover the message of a `pack` that fails. That it looks before it saves, and that the summary is
printed at all, are only tested.

**Fitting** (src/refusals.stet). `pack` never says that a drawing doesn't fit if all of these are true:
- **Colors:** Some choice of palettes, no more than you allowed, holds each square's colors along with
  its frames'.
- **Pins:** The squares of each pin are alike. With `--blank-zero`, those that are pinned to tile 0
  have no color, and nor do their frames.
- **Tiles:** Each different unpinned square could have a tile of its own, among the numbers that
  aren't pinned. With `--blank-zero`, tile 0 is only for a wholly transparent one.

A flipped or recolored square counts as different there. So it isn't proved that any tile is saved by
flipping or recoloring, and a drawing that needs those savings may be refused although it could fit.

If a drawing doesn't fit, nothing is saved, and at least one square is named. The squares that aren't
named meet the conditions on colors and pins. A square is only named:
- for too many colors, if no palette could hold them with its frames'.
- for want of a palette, if no choice of palettes fits the whole drawing.
- for its pin, if it differs from another square with that pin, or pins a color to tile 0 with
  `--blank-zero`.
- for want of a tile, if it isn't pinned and the condition on tiles fails. With `--blank-zero`, a
  wholly transparent square is never named for that, unless all 1,024 numbers are pinned.

Printing the list of those squares is only tested.

**Comparing.** A packer's row only says "matches the drawing" if the old unpacker, given that
packer's file, returned the drawing's size and pixels. `compare` only succeeds if that's true of the
new packer's file, and of the old one's if it made one. This is about pixels, and not pins or frames.

**Showing.** Frames are refused exactly when they aren't laid out as FORMAT.md says, have another
background's checksum or name a missing tile. Their pixels aren't checked, not even that frame 0 is
the background's tile, so damage to those goes unnoticed. `show` only prints the old unpacker's picture
of the background, with any frames for that step in place. Turning that into text is only tested.

**Panics.** Parsing the text, packing, making both files' bytes, and wording the summary and the list
of misfits never panic, and packing always ends. That doesn't cover running out of memory, or of
stack in a search that's at most 9 calls deep, and it sets no limit on time.

The proofs rely on Stet's own library, which reads and saves files, splits text, works out
checksums and lays out the comparison's table.

## What's checked on every run
Before it saves, `pack` checks that the old unpacker shows the drawing's pixels from the background.
It's proved that nothing is saved unless that check has passed. The frames aren't part of it.

## What's only tested
Tests check each of these on some inputs, but none of them is proved.
- Without `--blank-zero`, whatever the old packer fits still fits, in no more tiles. That's tried on
  generated drawings with any colors and pins, and on some that leave the old packer none of its 1,024
  tiles to spare. One step is proved: by the search's own count, its palettes give no higher total of
  tiles than the ones that it takes to be the old packer's. That those are the old packer's, and that
  the count is the file's, are only tested.
- Frames that add no color to their squares leave the background's bytes alone. If they do add one, the
  old packer may fit a drawing that this one refuses, or fit it in fewer tiles.
- `--blank-zero` costs at most one tile, and `compare` gives it to the new packer. It only renumbers the
  tiles, unless they all fit below a pin, where one number fewer may change the palettes.
- Squares share a tile after a flip or a change of colors. With the palettes that it chooses, `pack`
  takes the fewest tiles possible, which is tested against trying every choice. It's also tested to
  take one tile for each shape, on drawings whose shapes of two or three colors were painted through
  palettes that share no color.
- Palettes are chosen as [How palettes are chosen](#how-palettes-are-chosen) says, and some generated
  drawings give just the files and messages that were recorded for them.
- The right squares are named when palettes or tiles run out, and enough of them when tiles do. Once a
  drawing's colors don't fit, even for one square with four of them, the proofs would let any other
  square be named for want of a palette.
- The C code works, and the old unpacker reads a file as the proofs do, at any step.
- The options, the exit codes, and the rest of what's printed and its line numbers are right, and the
  rest of the program doesn't panic.
- `--out` and `--frames` can't name the drawing or each other, and nothing is written if `--out` is a
  folder or is in a missing one.
- A failed `pack` names each file that it has replaced. That's tried with each of its calls to the disk
  failing in turn. One that's killed can't say anything.
- A crash or a full disk leaves the earlier background or the whole new one. The frames are saved in
  the same way, but first, so they may be new when the background isn't. `show` then refuses them if
  the new background would have differed.
- Each example in this file prints what's shown.

`stet prove` runs the proofs, and `stet test --scripts` runs the tests. [NOTES.md](NOTES.md) has the
finer rules, and [AGENTS.md](AGENTS.md) is a guide to the code.
