// Whatever the old packer could pack still packs, in no more tiles. These drawings suit the old
// packer, so that the new one has little to gain from flips and has to find palettes as good.

import crc
import random
import ./handheld { PaletteCount, Pixels, max_tiles }
import ./legacy { Legacy }
import ./packer
import ./sketches {
  Art, expect_rules_kept, map_entries, marks, mirrored, numbered_shape, painted_shape,
}

// A tile of one to three slots, which it uses in any order. Some are flips of themselves, apart
// from their slots.
fn any_tile(edit rng: random.Rng) -> Pixels {
  slots = rng.sample<u8>([1, 2, 3], rng.between(1, 3))
  var tile: Pixels = [0; 64]
  for at in 0..16 { tile[at] = slots.get(rng.below(slots.size + 1)) else 0 }
  if rng.chance(0.2) {
    for at in 0..16 {
      if at % 8 >= 4 {
        tile[at] = [0, slots[slots.size - 1], slots[0], 3][tile[at / 8 * 8 + 7 - at % 8]]
      }
    }
  }

  tile
}

// Draws tiles through hidden palettes, which often share colors.
fn any_art(edit rng: random.Rng, limit: PaletteCount) -> Art {
  inks = rng.sample(List.filled_by(255, at => u8(at + 1)), rng.between(3, 4 * limit))
  var palettes = List<List<u8>>()
  for _ in 0..limit { palettes.push(concat([[0], rng.sample(inks, 3)])) }

  // These lead the old packer to the hidden palettes.
  var squares = List<Pixels>()
  if rng.chance(0.8) {
    for palette in palettes { squares.push(marks(palette)) }
  }

  for _ in 0..rng.between(1, 16) {
    tile = any_tile(edit rng)
    for palette in rng.sample(palettes, rng.between(1, limit)) {
      square = handheld.pixels_by(at => palette[tile[at]])
      squares.push(if rng.chance(0.03) { mirrored(square) } else { square })
    }
  }

  var pins = List<(Int, Int)>()
  for tile in rng.sample(
    List.filled_by(rng.between(4, max_tiles), number => number),
    rng.below(4),
  ) {
    square = squares[rng.below(squares.size)]
    for _ in 0..rng.between(1, 2) {
      pins.push((squares.size, tile))
      squares.push(square)
    }
  }

  Art { columns: 1, squares, pins }
}

// Leaves off the squares from the first that the old packer can't fit.
fn as_far_as_it_fits(art: Art, limit: PaletteCount) -> Art {
  _ = legacy.pack(art.drawing(), limit) catch legacy.GaveUp(e) {
    pins = art.pins.filter(((square, _)) => square < e.square)
    return Art { columns: 1, squares: art.squares[..e.square], pins }
  }

  art
}

// A high pin leaves a gap, which could hide extra tiles from the count in the header.
fn numbers_used(file: [u8], art: Art) -> Set<Int> {
  Set.of(map_entries(file, art).map(entry => entry % 0x400))
}

fn expect_no_worse(art: Art, limit: PaletteCount) {
  drawing = art.drawing()
  old_file = legacy.pack(drawing, limit)
  new_file = packer.pack(drawing, limit).encode()
  expect_rules_kept(new_file, art, limit)
  (old_counts, new_counts) = (Legacy.unpack(old_file), Legacy.unpack(new_file))
  expect new_counts.tile_count <= old_counts.tile_count

  // More of a gap is only filled to save a palette.
  expect numbers_used(new_file, art).size <= numbers_used(old_file, art).size
    or new_counts.palette_count < old_counts.palette_count
}

// Takes up every number that the old packer has to spare, with new shapes and with pins. These
// squares add no color, so they leave its palettes as they were.
fn filled_up(edit rng: random.Rng, art: Art, limit: PaletteCount) -> Art {
  used = numbers_used(legacy.pack(art.drawing(), limit), art)
  color = art.squares.flat_map(square => handheld.colors_in(square)).first() else 1
  share_pinned = rng.float()

  var full = copy art
  for number in 0..max_tiles {
    if used.has(number) { continue }
    if rng.chance(share_pinned) { full.pins.push((full.squares.size, number)) }
    shape = numbered_shape(0x8000 + number)
    full.squares.push(handheld.pixels_by(at => shape[at] * color))
  }

  expect numbers_used(legacy.pack(full.drawing(), limit), full).size == max_tiles
  full
}

test "it takes no more tiles than the old packer, with any colors and pins" (
  seed: u64,
  limit: PaletteCount,
) {
  set_time_limit(120s)
  var rng = random.new(seed)
  expect_no_worse(as_far_as_it_fits(any_art(edit rng, limit), limit), limit)
}

test "frames that add no color leave the background as it was" (seed: u64, limit: PaletteCount) {
  set_time_limit(120s)
  var rng = random.new(seed)
  still = as_far_as_it_fits(any_art(edit rng, limit), limit)
  frames = still.pins.map(((square, tile)) => (tile, marks(still.squares[square].reversed())))
  expect packer.pack(Art { ..still, frames }.drawing(), limit).encode()
    == packer.pack(still.drawing(), limit).encode()
}

test "it packs what leaves the old packer no tile to spare" {
  set_time_limit(120s)
  var rng = random.new(each(0..3))
  limit = each(1, 3, 6, 8)
  art = as_far_as_it_fits(any_art(edit rng, limit), limit)
  expect_no_worse(filled_up(edit rng, art, limit), limit)
}

// From the new packer's own grouping of these colors, the slot search ends up a tile worse.
test "it packs a full drawing that needs the old packer's palettes" {
  var rng = random.new(0)
  colors: List<List<u8>> = [[4, 8, 6], [8, 6, 7], [4, 7, 2], [8], [7], [6]]
  art = Art { columns: 1, squares: colors.map(own => marks(own)), pins: [] }
  expect_no_worse(filled_up(edit rng, art, 3), 3)
}

test "it fills more of a gap than the old packer does, to save a palette" {
  squares = List.filled_by(3, at => painted_shape(at + 1, [u8(at + 1)]))
    + [marks([4, 5, 1]), marks([6, 2, 3]), painted_shape(1, [4]), marks([])]
  art = Art { columns: 1, squares, pins: [(6, 100)] }
  (old_file, new_file) = (legacy.pack(art.drawing(), 8), packer.pack(art.drawing(), 8).encode())
  expect (numbers_used(old_file, art).size, Legacy.unpack(old_file).palette_count) == (5, 3)
  expect (numbers_used(new_file, art).size, Legacy.unpack(new_file).palette_count) == (6, 2)
  expect_no_worse(art, 8)
}

// The tiles, palettes and checksum of each drawing below.
const recorded_files: List<(Int, Int, u32)> = [
  (190, 1, 0x280acd88),
  (8, 2, 0xdea59a80),
  (7, 3, 0xbf65a3e0),
  (621, 4, 0x2e5a0a9b),
  (764, 4, 0x07d36ced),
  (311, 6, 0x8eb0ee40),
  (292, 7, 0xf8fb52dc),
  (4, 7, 0xafbdd5e8),
  (43, 1, 0x72f6c8f3),
  (676, 2, 0x579325c7),
  (81, 3, 0xbfa0c646),
  (602, 1, 0xca9ffc93),
  (265, 5, 0xd75af60c),
  (392, 6, 0x73b8ccc6),
  (47, 7, 0x72387778),
  (859, 8, 0x828c611f),
  (104, 1, 0x2ec38619),
  (160, 2, 0xf2c91180),
  (127, 2, 0x60014771),
  (516, 4, 0xa245ee37),
  (124, 4, 0x71bb4e74),
  (71, 6, 0x05545a1e),
  (287, 7, 0x446cd409),
  (20, 8, 0x5b6b2613),
  (16, 1, 0x010fc02e),
  (107, 1, 0x1dce9797),
  (420, 3, 0x2145e976),
  (246, 4, 0x03fd36ca),
  (331, 4, 0x3e4e97c4),
  (552, 6, 0x619d2a0d),
  (4, 6, 0xd7c8e86f),
  (15, 8, 0x103e951f),
  (661, 1, 0x5924c12b),
  (147, 2, 0x3193b067),
  (267, 3, 0x6704251d),
  (105, 2, 0x606529d0),
  (126, 4, 0x99c38b3c),
  (4, 6, 0xdf30606e),
  (603, 7, 0x2910c6a8),
  (632, 6, 0x64d21760),
]

test "drawings pack to the bytes that were recorded" {
  set_time_limit(120s)
  var rng = random.new(0)
  for round, recorded in recorded_files {
    limit = PaletteCount(round % 8 + 1)
    background = packer.pack(as_far_as_it_fits(any_art(edit rng, limit), limit).drawing(), limit)
    checksum = crc.crc32(0, background.encode())
    expect (background.tile_count(), background.palettes.size, checksum) == recorded
  }
}
