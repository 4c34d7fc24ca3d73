# Notes

## Open questions about the spec
None.

## Rules that must always hold
1. What the old unpacker shows is what I drew, in every pixel. At every step of an animation, that's
   each animated square's frame, transparency included, and every other square unchanged.
2. No palette holds more than 3 colors, and there are no more palettes than I allowed.
3. Slot 0 of every palette is transparent, and only my transparent pixels use it.
4. A square that I pinned has the tile number that I gave it, and no other square has that number.
5. Whatever the old packer could pack still packs, in no more tiles, so long as frames add no color
   to their squares. `--blank-zero` may cost one tile more, so a full drawing may not fit with it, and
   nor does one that pins colors to tile 0.
6. If my drawing doesn't fit, I'm told which squares to mend, and my last files are left alone.
7. My drawing is only refused for its colors if no palettes could hold them along with its frames'.
8. `compare` only says that a file matches my drawing if the old unpacker shows that it does.
9. No drawing takes more tiles than in an earlier version, and its files only change if that saves a
   tile or a palette. Ordinary drawings pack about as quickly, and messages only change where I ask.
10. In a background packed with `--blank-zero`, a map entry of two zero bytes shows nothing but
    transparency, at every step of an animation.
11. A failed `pack` never replaces one of my files without telling me.
12. When `pack` succeeds, each file holds only what FORMAT.md says, wherever I sent it.

## Other rules
- If each square has at most one color apart from two shared ones, and `--palettes` allows a palette
  for each of those others, the drawing takes no more tiles than with those palettes, the shared colors
  first in each. That holds whatever the colors' numbers or the squares' order, and if only one color
  is shared, or none.
- For any other drawing, a quick search for palettes will do. Other palettes may take far fewer tiles,
  even half, so a drawing that's far from full with those may be refused for want of tiles.
- Recoloring swaps colors one for one. Transparency is never swapped with a color, and no palette has
  a color twice.
- Saving a tile comes before saving a palette, so a spare palette may repeat another's colors in a
  different order. `--palettes` limits that. Raising it never costs a tile, and more palettes are
  only used if they lower the printed total of tiles, with or without `--blank-zero`.
- A pinned tile is stored the way up that it was drawn, and all of its squares use one palette. Its
  slots may change from one packing to the next, so `pack` prints its palette.
- A tile's frames all show through that palette. So their colors count as colors of each square with
  its pin, in choosing palettes and in naming misfits. Frames take no tiles.
- Other tiles take the lowest numbers that aren't pinned, in the order that they first appear. A gap
  below a high pin is filled with blank tiles, which count in the totals that are printed.
- When palettes run out, the sets of colors that most squares use are kept, and the earlier one wins
  a tie. A square is only named if its colors can't fit along with those that were kept.
- When tiles run out, the squares of the least used tiles are named, and never a pinned one. Tiles
  are only counted once there's no trouble with colors or pins.
- With `--blank-zero`, a wholly transparent square isn't named for want of a tile. The one exception is
  when all 1,024 numbers are pinned, tile 0 too, since no other square could then give way.
- A drawing is at most 65,535 squares wide and high, as the file's header is. Only one mistake in its
  text is reported: the first line that can't be read or strip that's cut short, or else a wrong
  size, or else the first pin that's outside the drawing or on a square that's already pinned, or
  else the first `frame` line that names an unpinned tile or gives one its 256th frame.
- If a pin's squares differ, those that aren't like the first in reading order are named.
- Any line that begins with `pin` is read as pins, and any that begins with `frame` as the start of
  a strip, even with no space after that word.
- Pins, comments and blank lines may stand among a strip's rows, and a strip among a square's.
- `pack` replaces existing files, but refuses to write over the drawing, or to write both files to one
  place, even by another name. That, a missing `--frames`, and an `--out` that's a folder or is in a
  missing one are reported before any misfit.
- The frames are saved before the background. So if a failed write leaves just one file new, it's the
  frames, and their checksum shows it unless the background was to stay the same.
- A failed `pack` says "was replaced" of each file that it had saved, even one that's new or a stream.
  If a file's own save fails, and it can't be seen to be as it was, it "may have been replaced".
- If `--out` or `--frames` is standard output, as `/dev/stdout` is, the summary goes to standard error.
  If that leads to one of the files too, the summary is left out.
- `--step` may be negative, and counts back from frame 0: step -1 shows each tile's last frame.
- `show` refuses a frames file that lists a tile with fewer than two frames.
- `show` reports the first of these: a background that's refused, a frames file that's laid out wrongly,
  a wrong checksum, a missing tile.
- `compare` exits with 0 if only the old packer gives up.
