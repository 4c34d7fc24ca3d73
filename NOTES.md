# Notes

## Open questions about the spec
- **What is the handheld like?** The spec gives no sizes. We chose tiles of 8 by 8 pixels, at most
  1,024 of them, and at most 8 palettes of 4 slots. Slot 0 is transparent, so a palette holds 3
  colors.
- **May several squares be pinned to one number?** We allow it if they're drawn alike, since that's
  how a whole lake is animated at once. The artist asks for that sharing, and the packer adds none.
- **Is comparing part of packing?** We made it a command of its own, so that a drawing that's too
  much for the old packer can still be packed.
- **Must it find the fewest tiles possible?** We took it that a quick search will do. So now and then
  a nearly full drawing is refused although other palettes would fit it, above all if its palettes
  share colors. Trying every choice would end that, but could take far longer.
- **Should a pin fix its colors' slots too?** The spec only says that it keeps its number. So an edit
  anywhere in the drawing may move its slots, and the animation's frames then have to be made again.

## Rules that must always hold
1. What the old unpacker shows is what I drew, in every pixel.
2. No palette holds more than 3 colors, and there are no more palettes than I allowed.
3. Slot 0 of every palette is transparent, and only my transparent pixels use it.
4. A square that I pinned has the tile number that I gave it, and no other square has that number.
5. Whatever the old packer could pack still packs, in no more tiles.
6. If my drawing doesn't fit, I'm told which squares to mend, and my last file is left alone.
7. My drawing is only refused for its colors if no palettes could hold them.
8. `compare` only says that a file matches my drawing if the old unpacker shows that it does.

## Other rules
- Recoloring swaps colors one for one. Transparency is never swapped with a color, and no palette has
  a color twice.
- Saving a tile comes before saving a palette, so a spare palette may repeat another's colors in a
  different order. `--palettes` limits that. Raising it never costs a tile, and more palettes are
  only used if they save one.
- A pinned tile is stored the way up that it was drawn, and all of its squares use one palette. Its
  slots may change from one packing to the next, so `pack` prints its palette.
- Other tiles take the lowest numbers that aren't pinned, in the order that they first appear. A gap
  below a high pin is filled with blank tiles, which count in the totals that are printed.
- When palettes run out, the sets of colors that most squares use are kept, and the earlier one wins
  a tie. A square is only named if its colors can't fit along with those that were kept.
- When tiles run out, the squares of the least used tiles are named, and never a pinned one. Tiles
  are only counted once there's no trouble with colors or pins.
- A drawing is at most 65,535 squares wide and high, as the file's header is. Only one mistake in its
  text is reported: the first line that can't be read, or else a wrong size, or else the first pin
  that's outside the drawing or on a square that's already pinned.
- If a pin's squares differ, those that aren't like the first in reading order are named.
- Any line that begins with `pin` is read as pins, even with no space after that word.
- `pack` replaces an existing file, but refuses to write over the drawing.
- If `--out` is standard output, as `/dev/stdout` is, the summary goes to standard error.
- `compare` exits with 0 if only the old packer gives up.
