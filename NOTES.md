# Notes

## Open questions about the spec
- **What is the handheld like?** The spec gives no sizes. We chose tiles of 8 by 8 pixels, at most
  1,024 of them, and at most 8 palettes of 4 slots. Slot 0 is transparent, so a palette holds 3
  colors.
- **May several squares be pinned to one number?** We allow it if they're drawn alike, since that's
  how a whole lake is animated at once. The artist asks for that sharing, and the packer adds none.
- **Is comparing part of packing?** We made it a command of its own, so that a drawing that's too
  much for the old packer can still be packed.

## Rules that must always hold
1. What the old unpacker shows is what I drew, in every pixel.
2. No palette holds more than 3 colors, and there are no more palettes than I allowed.
3. Slot 0 of every palette is transparent, and only my transparent pixels use it.
4. A square that I pinned has the tile number that I gave it, and no other square has that number.
5. Whatever the old packer could pack still packs, in no more tiles.
6. If my drawing doesn't fit, I'm told which squares to mend, and my last file is left alone.
