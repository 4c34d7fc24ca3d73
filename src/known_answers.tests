// These drawings are painted from tiles and palettes that the packer isn't shown, so it's known how
// few tiles will do.

import random
import ./handheld { PaletteCount, Pixels }
import ./packer
import ./random_art { maybe_flipped, painted }
import ./sketches { drawing_of, flips_of, painted_shape }

test "if the palettes share no color, it finds the slot orders that give each shape one tile" (
  seed: u64,
  limit: PaletteCount,
) {
  set_time_limit(120s)
  var rng = random.new(seed)
  inks = rng.sample(List.filled_by(255, at => u8(at + 1)), 3 * limit)
  palettes = inks.chunks(3).map(colors => colors.list())
  shape_count = rng.between(0, 39)

  // One more shape shows which colors go together.
  squares = painted(edit rng, shape_count, palettes, fewest_colors: 2)
    + palettes.map(colors => painted_shape(shape_count, colors))
  expect packer.pack(drawing_of(squares), limit, blank_zero: false).tile_count() == shape_count + 1
}

// The model gives the shared colors the first slots and any other the last, and counts the tiles
// that differ under every flip.
fn tiles_with_shared_first(squares: [Pixels], shared: [u8]) -> Int {
  tiles = squares.map(square => {
    tile = handheld.pixels_by(at => {
      if square[at] == 0 { 0 } else { u8(1 + (shared.find(square[at]) else 2)) }
    })

    flips_of(tile).sorted()[0]
  })

  Set.of(tiles).size
}

test "it takes no more tiles than a palette for each color beside the shared ones would" (
  seed: u64,
  limit: PaletteCount,
) {
  set_time_limit(120s)
  var rng = random.new(seed)
  shared_count = [2, 2, 2, 1, 0][rng.below(5)]
  other_count = if rng.chance(0.7) { limit } else { rng.between(1, limit) }
  inks = rng.sample(List.filled_by(255, at => u8(at + 1)), shared_count + other_count)
  (shared, others) = (inks[..shared_count], inks[shared_count..])

  // Most shapes have an outline and a fill. Some are painted again with their colors in other
  // places, and some are flips of themselves, apart from their colors.
  all_slots = List.filled_by(shared_count + 1, at => at)
  var squares = List<Pixels>()
  for _ in 0..rng.between(1, 12) {
    (shape, is_symmetric) = (rng.below(20), rng.chance(0.1))
    slots: List<Int> = if shared_count > 0 and rng.chance(0.8) {
      [rng.below(shared_count), shared_count]
    } else {
      rng.sample(all_slots, rng.between(1, all_slots.size))
    }

    fill_count = if rng.chance(0.7) { others.size } else { rng.between(1, others.size) }
    for other in rng.sample(others, fill_count) {
      colors = slots.map(slot => shared.get(slot) else other)
      square = if is_symmetric {
        handheld.pixels_by(at => if at < 32 { colors[0] } else { colors[colors.size - 1] })
      } else {
        painted_shape(shape, colors)
      }

      squares.push(maybe_flipped(edit rng, square))
    }
  }

  if rng.chance(0.5) { rng.shuffle(edit squares) }
  expect packer.pack(drawing_of(squares), limit, blank_zero: false).tile_count()
    <= tiles_with_shared_first(squares, shared)
}
