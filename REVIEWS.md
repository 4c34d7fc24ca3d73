# Reviews

## 2027-01-07, of dc3c86b
No wrong pixel, broken pin, lost drawing or panic was found, and `--blank-zero` kept both of the
ticket's rules. The three bugs below don't need that option.

### Bugs, worst first
**1. A drawing that needs only half of the tiles is refused for want of them.** It has 513 shapes of
two colors. Each is outlined in color 1 or 2, and is drawn once in each of the fill colors 3 to 10.
This prints it:

    for shape in range(513):
        for y in range(8):
            for fill in range(3, 11):
                square = [1 + shape % 2, fill] + [fill * (shape >> b & 1) for b in range(10)] + [0] * 52
                print(*square[y * 8:y * 8 + 8], end=" ")
            print()

- Right: it packs. The palettes `. 1 2 3` to `. 1 2 10` hold it in 513 tiles, and `show` prints
  exactly this drawing from a file that was made by hand with those. SPEC.md has recolored squares
  share a tile, and NOTES.md only excuses refusing a *nearly full* drawing.
- Seen: `pack` exits with 1, and says of 8 squares "needs a tile, but all 1,024 are taken". With 512
  shapes it takes 1,024 tiles, as the old packer does, and with 2 shapes it takes 4. Six or seven fill
  colors are refused too.
- Of 1,500 drawings of 60 shapes that were painted from a known answer, 22 took more than 60 tiles.
  Four of those came from palettes that share no color, and had shapes of one color. The worst of the
  four took 114.

**2. Below a high pin, palettes are spent that save no tile.** The drawing is eight rows like this
one, and the pin:

    1 1 1 1 1 1 1 1  2 2 2 2 2 2 2 2  3 3 3 3 3 3 3 3  1 1 1 1 1 1 1 1
    pin 100 at 3,0

- Right: 101 tiles and 1 palette, in 1,640 bytes, which the old packer and `--palettes 1` both give.
  NOTES.md and README.md say that more palettes are only used if they save a tile, and NOTES.md counts
  the blank tiles below a pin.
- Seen: "101 tiles and 3 palettes, 1,648 bytes". The game loses two palettes, and the file is larger
  than the old packer's. 66 of 900 random drawings packed in as few tiles with a lower `--palettes`,
  and each of those had a gap below a pin.

**3. The summary is written into a file that goes to standard error.** Few users will meet this.

    tilepack pack examples/torch.txt -o /dev/stdout --frames /dev/stderr > a.bg 2> a.fr

- Right: a.fr is the 61 bytes of the frames, or else the options are refused. FORMAT.md allows nothing
  after the last frame.
- Seen: exit 0, and a.fr has 171 bytes, ending in the summary. `show` refuses it. With the two paths
  swapped, the background is spoiled in the same way.

### For the owner to decide
All but the last of these are gaps that README.md or NOTES.md names.
- **Pins and `--blank-zero`.** The ticket stores every transparent square as zeros. If one is pinned to
  tile 0, the others get tile 1, with no warning. One that's pinned elsewhere keeps its number. Zeros
  still show nothing. Both drawings in examples/ are refused with the option. NOTES.md asks about this.
- **A mistyped `--out` costs the last good frames.** `pack` with `-o nofolder/a.bg --frames a.fr` exits
  with 2, but has already replaced a.fr, and doesn't say so. If the drawing has changed, `show` then
  refuses a.fr with the earlier a.bg.
- **Damaged frames are shown without warning.** The checksum only covers the background. `show` took
  all 48 changes to a byte of the torch's frames' pixels, even those that leave frame 0 unlike the
  background's tile, which FORMAT.md rules out.
- **If the first square of a pin is the odd one out,** all of the others are named as misfits.
- **A large drawing with many recolorings is slow to be refused.** 65,536 squares, of 8,000 shapes in
  random choices from four colors, took 28 s. None of those with 4,096 squares took over 3 s.

### What was tried
- 900 random drawings with flips, symmetry, pins, frames and palette limits, with and without
  `--blank-zero`, read back by a separate decoder and by `show`. Without the option, the files and
  messages were those of the build from before it. None took more tiles than the old packer.
- Drawings at and just over 1,024 tiles, with blank squares that were pinned, unpinned or absent, and
  with every number pinned. 255 and 256 frames, and the least and greatest `--step`.
- Every pair of up to 24 colors, and 16,384 squares of random colors. Each took under a second.
- Odd text: line endings, tabs, byte order marks, signs, huge numbers, pins in comments, a drawing
  twice over and a strip cut short.
- Both files cut short and changed at every byte, and `show` on 2,048 by 2,048 squares (6 s).
- Links, pipes, appending, a full disk, outputs that name the drawing or each other, and piping `pack`
  into `show` into `pack`.

## 2027-01-07, a second review, of 58f953a
No new bug was found. The code is that of dc3c86b, so the three above are still open. This review
looked where that one didn't: which squares are blamed, speed, the old packer, and runs that overlap.

### For the owner to decide
- **One stray square can have many others blamed, and not be named itself.** This prints a drawing of
  600 shapes that are each drawn in colors 1 and 2 both ways round, and six squares of other colors:

      squares = [[a, b] + [b * (shape >> i & 1) for i in range(10)] + [0] * 52
                 for shape in range(600) for a, b in [(1, 2), (2, 1)]]
      squares += [[c, c + 1, c + 2] * 21 + [c] for c in range(4, 22, 3)]
      for y in range(8):
          print(*[color for square in squares for color in square[y * 8:y * 8 + 8]])

  It packs in 601 tiles. With 25 for 22, there's one more square, which takes the palette that saved
  600 tiles. `pack` then says of 177 of the old squares "needs a tile", and says nothing of the new
  one, or of palettes. That keeps NOTES.md's rule on least used tiles, but one square would mend it.
- **More squares may be named for want of a palette than need be.** Each set of colors is counted
  apart from its subsets, as NOTES.md has it. With `-p 1`, two squares of (4 5 6) win over one square
  each of (1), (2), (3), (1 2), (1 3), (2 3) and (1 2 3), so seven are named where two would do.
- **A square that lacks a palette is said to have colors that only its frames have.** A transparent
  one with a frame in color 9 gets "has colors (9) that no palette has room for". The two other
  messages about colors say "with its frames".
- **Two runs at once can both succeed, and leave files that don't match.** With two drawings and the
  same `--out` and `--frames`, 137 of 300 tries left one's background and the other's frames. `show`
  refused each of those, but a game that skips the checksum would play the wrong frames.

### What was tried
- 3,000 random drawings with frames, scattered strips and `--palettes` from 1 to 6, against a search
  of every grouping of colors. The squares named, their colors and their line numbers all agreed.
- 300 drawings near 1,024 tiles. Each of the 125 that were refused fitted at the next try, once the
  named squares were replaced by copies of one that wasn't named.
- 12,000 drawings of up to eight squares, some symmetric, each took one tile for each shape. Doubling
  1,000 larger ones, turning them round or renumbering their colors never changed the count of tiles.
- The old packer and unpacker, built apart with memory checks, on 2,000 drawings with pins and limits.
  `compare` agreed with them, `show` read their files, and the new packer never took more tiles.
- "As quickly": without `--blank-zero`, the build from before it was at most 5% faster, on four
  drawings of 1,024 to 589,824 squares.
- 1,500 tangled sets of colors, and each of some inks on each of some grounds, took under 0.1 s each.
  The slow refusal above reached 45 s, with 65,536 squares of 12,000 shapes. No drawing of up to
  65,536 squares that fitted took over 2 s.
- `show` on 8,192 by 4,096 squares (65 s, 6 GB), and drawings one square too wide or too high.
- Killing `pack` at random, 252 times. `show` then gave the old or new drawing, or refused the frames.
- Running it through a link, with no environment, with closed streams and without its .foreign folder.
  Names that are long or not UTF-8, `-`, `..` after a link, and two backgrounds in one redirection.
  A named pipe or `>(…)` as `--out`, and a socket as the drawing, are refused with exit 2.
