# Notes

## Open questions about the spec
None.

## Rules that must always hold
1. What the old unpacker shows is what I drew, in every pixel. At every step of an animation, that's
   each animated square's frame, transparency included, and every other square unchanged.
2. No palette holds more than 3 colors, and there are no more palettes than I allowed.
3. Slot 0 of every palette is transparent, and only my transparent pixels use it.
4. A square that I pinned has the tile number that I gave it, and no other square has that number.
5. Whatever the old packer could pack still packs, in no more tiles, so long as frames add no color
   to their squares. `--blank-zero` may cost one tile more, so a full drawing may not fit with it, and
   nor does one that pins colors to tile 0.
6. A failed `pack` never replaces one of my files without telling me. If my drawing doesn't fit, it
   replaces none, and I'm told which squares to mend.
7. My drawing is only refused for its colors if no palettes could hold them along with its frames'.
8. `compare` only says that a file matches my drawing if the old unpacker shows that it does.
9. In a background packed with `--blank-zero`, a map entry of two zero bytes shows nothing but
   transparency, at every step of an animation.
10. When `pack` succeeds, each file holds only what FORMAT.md says, wherever I sent it.

## Other rules
### Reading a drawing
- Any line that begins with `pin` is read as pins, and any that begins with `frame` as the start of
  a strip, even with no space after that word.
- Pins, comments and blank lines may stand among a strip's rows, and a strip among a square's.
- Only one mistake in the text is reported: the first line that can't be read or strip that's cut
  short, or else a wrong size, or else the first pin that's outside the drawing or on a square that's
  already pinned, or else the first `frame` line that names an unpinned tile or gives one its 256th
  frame.

### Packing
- Recoloring swaps colors one for one, so a spare palette may repeat another's colors in a different
  order.
- A pinned tile's slots may change from one packing to the next, so `pack` prints its palette.
- Frames take no tiles.
- Tiles that aren't pinned take the lowest numbers that are left, in the order that they first appear.

### Naming the squares that don't fit
- When palettes run out, a tie between sets of colors goes to the earlier one. A square is only named
  if its colors can't fit along with those that were kept.
- Tiles are only counted once there's no trouble with colors or pins.

### Saving
- `pack` replaces existing files. It knows the drawing, or the other file, by any name, even a link.
- A missing `--frames`, two names for one file, and an `--out` that's a folder or is in a missing one
  are reported before any misfit.
- A failed `pack` says "was replaced" of each file that it had saved, even one that's new or a stream.
  If a file's own save fails, and it can't be seen to be as it was, it "may have been replaced".

### Showing and comparing
- `--step` may be negative, and counts back from frame 0: step -1 shows each tile's last frame.
- `show` reports the first of these: a background that's refused, a frames file that's laid out wrongly,
  a wrong checksum, a missing tile.
- `compare` exits with 0 if only the old packer gives up.
