// Many files would be right for each of these drawings. The tests pin the one that the packer
// chooses, so that an artist's files don't change by accident. If a change is meant to alter them,
// check that no drawing takes more tiles, and record them again.

import crc
import random
import ./handheld { PaletteCount }
import ./packer
import ./random_art { any_art, as_far_as_it_fits }

// The tiles, palettes and checksum of each drawing below.
const recorded_files: List<(Int, Int, u32)> = [
  (190, 1, 0x280acd88),
  (8, 2, 0xdea59a80),
  (7, 3, 0xbf65a3e0),
  (621, 4, 0x2e5a0a9b),
  (764, 4, 0x07d36ced),
  (311, 6, 0x8eb0ee40),
  (292, 7, 0xf8fb52dc),
  (4, 7, 0xafbdd5e8),
  (43, 1, 0x72f6c8f3),
  (676, 2, 0x579325c7),
  (81, 3, 0xbfa0c646),
  (602, 1, 0xca9ffc93),
  (265, 5, 0xd75af60c),
  (392, 6, 0x73b8ccc6),
  (47, 7, 0x72387778),
  (859, 8, 0x828c611f),
  (104, 1, 0x2ec38619),
  (160, 2, 0xf2c91180),
  (127, 2, 0x60014771),
  (516, 4, 0xa245ee37),
  (124, 4, 0x71bb4e74),
  (71, 6, 0x05545a1e),
  (287, 7, 0x446cd409),
  (20, 8, 0x5b6b2613),
  (16, 1, 0x010fc02e),
  (107, 1, 0x1dce9797),
  (420, 3, 0x2145e976),
  (246, 4, 0x03fd36ca),
  (331, 4, 0x3e4e97c4),
  (552, 6, 0x619d2a0d),
  (4, 6, 0xd7c8e86f),
  (15, 8, 0x103e951f),
  (661, 1, 0x5924c12b),
  (147, 2, 0x3193b067),
  (267, 3, 0x6704251d),
  (105, 2, 0x606529d0),
  (126, 4, 0x99c38b3c),
  (4, 6, 0xdf30606e),
  (603, 7, 0x2910c6a8),
  (632, 6, 0x64d21760),
]

test "drawings pack to the bytes that were recorded" {
  set_time_limit(120s)
  var rng = random.new(0)
  for round, recorded in recorded_files {
    limit = PaletteCount(round % 8 + 1)
    background = packer.pack(as_far_as_it_fits(any_art(edit rng, limit), limit).drawing(), limit)
    checksum = crc.crc32(0, background.encode())
    expect (background.tile_count(), background.palettes.size, checksum) == recorded
  }
}
