# Reviews

## 2027-01-07, of dc3c86b
No wrong pixel, broken pin, lost drawing or panic was found, and `--blank-zero` kept both of the
ticket's rules. The three bugs below don't need that option.

### Bugs, worst first
**1. A drawing that needs only half of the tiles is refused for want of them.** It has 513 shapes of
two colors. Each is outlined in color 1 or 2, and is drawn once in each of the fill colors 3 to 10.
This prints it:

    for shape in range(513):
        for y in range(8):
            for fill in range(3, 11):
                square = [1 + shape % 2, fill] + [fill * (shape >> b & 1) for b in range(10)] + [0] * 52
                print(*square[y * 8:y * 8 + 8], end=" ")
            print()

- Right: it packs. The palettes `. 1 2 3` to `. 1 2 10` hold it in 513 tiles, and `show` prints
  exactly this drawing from a file that was made by hand with those. SPEC.md has recolored squares
  share a tile, and NOTES.md only excuses refusing a *nearly full* drawing.
- Seen: `pack` exits with 1, and says of 8 squares "needs a tile, but all 1,024 are taken". With 512
  shapes it takes 1,024 tiles, as the old packer does, and with 2 shapes it takes 4. Six or seven fill
  colors are refused too.
- Of 1,500 drawings of 60 shapes that were painted from a known answer, 22 took more than 60 tiles.
  Four of those came from palettes that share no color, and had shapes of one color. The worst of the
  four took 114.

**2. Below a high pin, palettes are spent that save no tile.** The drawing is eight rows like this
one, and the pin:

    1 1 1 1 1 1 1 1  2 2 2 2 2 2 2 2  3 3 3 3 3 3 3 3  1 1 1 1 1 1 1 1
    pin 100 at 3,0

- Right: 101 tiles and 1 palette, in 1,640 bytes, which the old packer and `--palettes 1` both give.
  NOTES.md and README.md say that more palettes are only used if they save a tile, and NOTES.md counts
  the blank tiles below a pin.
- Seen: "101 tiles and 3 palettes, 1,648 bytes". The game loses two palettes, and the file is larger
  than the old packer's. 66 of 900 random drawings packed in as few tiles with a lower `--palettes`,
  and each of those had a gap below a pin.

**3. The summary is written into a file that goes to standard error.** Few users will meet this.

    tilepack pack examples/torch.txt -o /dev/stdout --frames /dev/stderr > a.bg 2> a.fr

- Right: a.fr is the 61 bytes of the frames, or else the options are refused. FORMAT.md allows nothing
  after the last frame.
- Seen: exit 0, and a.fr has 171 bytes, ending in the summary. `show` refuses it. With the two paths
  swapped, the background is spoiled in the same way.

### For the owner to decide
All but the last of these are gaps that README.md or NOTES.md names.
- **Pins and `--blank-zero`.** The ticket stores every transparent square as zeros. If one is pinned to
  tile 0, the others get tile 1, with no warning. One that's pinned elsewhere keeps its number. Zeros
  still show nothing. Both drawings in examples/ are refused with the option. NOTES.md asks about this.
- **A mistyped `--out` costs the last good frames.** `pack` with `-o nofolder/a.bg --frames a.fr` exits
  with 2, but has already replaced a.fr, and doesn't say so. If the drawing has changed, `show` then
  refuses a.fr with the earlier a.bg.
- **Damaged frames are shown without warning.** The checksum only covers the background. `show` took
  all 48 changes to a byte of the torch's frames' pixels, even those that leave frame 0 unlike the
  background's tile, which FORMAT.md rules out.
- **If the first square of a pin is the odd one out,** all of the others are named as misfits.
- **A large drawing with many recolorings is slow to be refused.** 65,536 squares, of 8,000 shapes in
  random choices from four colors, took 28 s. None of those with 4,096 squares took over 3 s.

### What was tried
- 900 random drawings with flips, symmetry, pins, frames and palette limits, with and without
  `--blank-zero`, read back by a separate decoder and by `show`. Without the option, the files and
  messages were those of the build from before it. None took more tiles than the old packer.
- Drawings at and just over 1,024 tiles, with blank squares that were pinned, unpinned or absent, and
  with every number pinned. 255 and 256 frames, and the least and greatest `--step`.
- Every pair of up to 24 colors, and 16,384 squares of random colors. Each took under a second.
- Odd text: line endings, tabs, byte order marks, signs, huge numbers, pins in comments, a drawing
  twice over and a strip cut short.
- Both files cut short and changed at every byte, and `show` on 2,048 by 2,048 squares (6 s).
- Links, pipes, appending, a full disk, outputs that name the drawing or each other, and piping `pack`
  into `show` into `pack`.
