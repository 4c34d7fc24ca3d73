// Many files would be right for each of these drawings. The tests pin the one that the packer
// chooses, so that an artist's files don't change by accident. If a change is meant to alter them,
// check that no drawing takes more tiles, and record them again.

import crc
import random
import ./handheld { PaletteCount }
import ./packer
import ./random_art { any_art, as_far_as_it_fits, tangled_art }
import ./report
import ./sketches { Art, drawing_of, painted_shape }

// The tiles, palettes and checksum of each drawing below.
const recorded_files: List<(Int, Int, u32)> = [
  (190, 1, 0x280acd88),
  (8, 2, 0xdea59a80),
  (7, 3, 0xbf65a3e0),
  (621, 4, 0x2e5a0a9b),
  (764, 4, 0x07d36ced),
  (311, 6, 0x8eb0ee40),
  (292, 7, 0xf8fb52dc),
  (4, 7, 0xafbdd5e8),
  (43, 1, 0x72f6c8f3),
  (676, 2, 0x579325c7),
  (81, 3, 0xbfa0c646),
  (602, 1, 0xca9ffc93),
  (265, 5, 0xd75af60c),
  (392, 6, 0x73b8ccc6),
  (47, 7, 0x72387778),
  (859, 8, 0x828c611f),
  (104, 1, 0x2ec38619),
  (160, 2, 0xf2c91180),
  (127, 2, 0x60014771),
  (516, 4, 0xa245ee37),
  (124, 4, 0x71bb4e74),
  (71, 6, 0x05545a1e),
  (287, 7, 0x446cd409),
  (20, 8, 0x5b6b2613),
  (16, 1, 0x010fc02e),
  (107, 1, 0x1dce9797),
  (420, 3, 0x2145e976),
  (246, 4, 0x03fd36ca),
  (331, 4, 0x3e4e97c4),
  (552, 6, 0x619d2a0d),
  (4, 6, 0xd7c8e86f),
  (15, 8, 0x103e951f),
  (661, 1, 0x5924c12b),
  (147, 2, 0x3193b067),
  (267, 3, 0x6704251d),
  (105, 2, 0x606529d0),
  (126, 4, 0x99c38b3c),
  (4, 6, 0xdf30606e),
  (603, 7, 0x2910c6a8),
  (632, 6, 0x64d21760),
]

test "drawings pack to the bytes that were recorded" {
  set_time_limit(120s)
  var rng = random.new(0)
  for round, recorded in recorded_files {
    limit = PaletteCount(round % 8 + 1)
    art = as_far_as_it_fits(any_art(edit rng, limit), limit)
    background = packer.pack(art.drawing(), limit, blank_zero: false)
    checksum = crc.crc32(0, background.encode())
    expect (background.tile_count(), background.palettes.size, checksum) == recorded
  }
}

// The checksum of the file, or of the list of squares that don't fit.
fn checksum_of_answer(art: Art, limit: PaletteCount, blank_zero: Bool) -> u32 {
  drawing = art.drawing()
  background = packer.pack(drawing, limit, blank_zero) catch packer.DoesNotFit(why) {
    return crc.crc32(0, report.misfits("art", drawing, why.misfits))
  }

  crc.crc32(0, background.encode())
}

// Adds this many shapes to a tangled drawing, and packs it in several ways.
fn tangled_answers(seed: Int, added_shapes: Int) -> u32 {
  var rng = random.new(u64(seed)), checksums = List<u8>()
  (tangled, enough) = tangled_art(edit rng)
  added = List.filled_by(added_shapes, at => painted_shape(100 + at, [1]))
  art = Art { ..tangled, squares: tangled.squares + added }
  for limit in [enough, 8] {
    for blank_zero in [false, true] {
      checksums.put_le32(checksum_of_answer(art, PaletteCount(limit), blank_zero))
    }
  }

  crc.crc32(0, checksums)
}

// The first seven seeds have palettes that tie, and the rest come near to 1,024 tiles or pass it.
test tangled_answers {
  2, 0     => 0x0af6c1a0
  13, 0    => 0x392cd76b
  18, 0    => 0xb4fb6835
  21, 0    => 0x60a754d2
  37, 0    => 0xe86b3642
  39, 0    => 0x919faf51
  58, 0    => 0xe21dfdd8
  0, 1010  => 0x9fa33c82
  3, 1010  => 0x4abb00f5
  18, 1010 => 0x074e1419
  0, 1020  => 0x48311789
  1, 1020  => 0x931a32f8
  2, 1020  => 0x10f68d2c
}

// Another answer with as many tiles would have square 17 named.
test "of the search's answers that tie in tiles, the one with fewest palettes names the misfits" {
  painted: List<(Int, List<u8>)> = [
    (3, [1, 4, 7]),
    (6, [1, 4]),
    (0, [4, 7, 1]),
    (6, [6, 1]),
    (0, [3]),
    (0, [5, 7, 6]),
    (0, [4]),
    (0, [3, 1, 7]),
    (2, [7, 3]),
    (0, [7, 4, 1]),
    (1, [3, 7, 1]),
    (0, [1, 7]),
    (0, [1, 7, 4]),
    (0, [5, 1]),
    (5, [6, 1, 4]),
    (2, [7, 5]),
    (0, [1, 5]),
    (1, [7, 5, 6]),
  ]

  squares = painted.map(((shape, colors)) => painted_shape(shape, colors))
    + List.filled_by(3 * 1015, at => painted_shape(100 + at % 1015, [1]))
  expect packer.pack(drawing_of(squares), 8, blank_zero: false) fails packer.DoesNotFit {
    misfits: [packer.Misfit { square: 16, reason: :no_tile }],
  }
}
