// Whatever the old packer could pack still packs, in no more tiles. These drawings suit the old
// packer, so that the new one has little to gain from flips and has to find palettes as good.

import random
import ./handheld { PaletteCount, max_tiles }
import ./legacy { Legacy }
import ./packer
import ./random_art { any_art, as_far_as_it_fits }
import ./sketches {
  Art, blank_square, expect_rules_kept, map_entries, marks, numbered_shape, painted_shape,
}

// A high pin leaves a gap, which could hide extra tiles from the count in the header.
fn numbers_used(file: [u8], art: Art) -> Set<Int> {
  Set.of(map_entries(file, art).map(entry => entry % 0x400))
}

fn expect_no_worse(art: Art, limit: PaletteCount) {
  drawing = art.drawing()
  old_file = legacy.pack(drawing, limit)
  new_file = packer.pack(drawing, limit, blank_zero: false).encode()
  expect_rules_kept(new_file, art, limit)
  (old_counts, new_counts) = (Legacy.unpack(old_file), Legacy.unpack(new_file))
  expect new_counts.tile_count <= old_counts.tile_count

  // More of a gap is only filled to save a palette.
  expect numbers_used(new_file, art).size <= numbers_used(old_file, art).size
    or new_counts.palette_count < old_counts.palette_count
}

// Takes up every number that the old packer has to spare, with new shapes and with pins. These
// squares add no color, so they leave its palettes as they were.
fn filled_up(edit rng: random.Rng, art: Art, limit: PaletteCount) -> Art {
  used = numbers_used(legacy.pack(art.drawing(), limit), art)
  color = art.squares.flat_map(square => handheld.colors_in(square)).first() else 1
  share_pinned = rng.float()

  var full = copy art
  for number in 0..max_tiles {
    if used.has(number) { continue }
    if rng.chance(share_pinned) { full.pins.push((full.squares.size, number)) }
    shape = numbered_shape(0x8000 + number)
    full.squares.push(handheld.pixels_by(at => shape[at] * color))
  }

  expect numbers_used(legacy.pack(full.drawing(), limit), full).size == max_tiles
  full
}

test "it takes no more tiles than the old packer, with any colors and pins" (
  seed: u64,
  limit: PaletteCount,
) {
  set_time_limit(120s)
  var rng = random.new(seed)
  expect_no_worse(as_far_as_it_fits(any_art(edit rng, limit), limit), limit)
}

test "frames that add no color leave the background as it was" (seed: u64, limit: PaletteCount) {
  set_time_limit(120s)
  var rng = random.new(seed)
  still = as_far_as_it_fits(any_art(edit rng, limit), limit)
  frames = still.pins.map(((square, tile)) => (tile, marks(still.squares[square].reversed())))
  expect packer.pack(Art { ..still, frames }.drawing(), limit, blank_zero: false).encode()
    == packer.pack(still.drawing(), limit, blank_zero: false).encode()
}

test "it packs what leaves the old packer no tile to spare" {
  set_time_limit(120s)
  var rng = random.new(each(0..3))
  limit = each(1, 3, 6, 8)
  art = as_far_as_it_fits(any_art(edit rng, limit), limit)
  expect_no_worse(filled_up(edit rng, art, limit), limit)
}

// From the new packer's own grouping of these colors, the slot search ends up a tile worse.
test "it packs a full drawing that needs the old packer's palettes" {
  var rng = random.new(0)
  colors: List<List<u8>> = [[4, 8, 6], [8, 6, 7], [4, 7, 2], [8], [7], [6]]
  art = Art { columns: 1, squares: colors.map(own => marks(own)), pins: [] }
  expect_no_worse(filled_up(edit rng, art, 3), 3)
}

test "it fills more of a gap than the old packer does, to save a palette" {
  squares = List.filled_by(3, at => painted_shape(at + 1, [u8(at + 1)]))
    + [marks([4, 5, 1]), marks([6, 2, 3]), painted_shape(1, [4]), blank_square]
  art = Art { columns: 1, squares, pins: [(6, 100)] }
  (old_file, new_file) =
    (legacy.pack(art.drawing(), 8), packer.pack(art.drawing(), 8, blank_zero: false).encode())
  expect (numbers_used(old_file, art).size, Legacy.unpack(old_file).palette_count) == (5, 3)
  expect (numbers_used(new_file, art).size, Legacy.unpack(new_file).palette_count) == (6, 2)
  expect_no_worse(art, 8)
}
