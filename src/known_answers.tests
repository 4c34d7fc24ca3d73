// These drawings are painted from tiles and palettes that the packer isn't shown, so it's known how
// few tiles will do.

import random
import ./handheld { PaletteCount, Pixels, max_palettes }
import ./packer
import ./sketches { drawing_of, mirrored, painted_shape, upside_down }

// Paints each shape through a few of the palettes. The shapes come in runs that have the same ones,
// as the scenery of one place does, so some palettes share many shapes and others few or none.
fn painted(
  edit rng: random.Rng,
  shape_count: Int,
  palettes: [List<u8>],
  fewest_colors: Int,
) -> List<Pixels> {
  var squares = List<Pixels>(), theme = List<List<u8>>()
  for shape in 0..shape_count {
    if theme.is_empty() or rng.chance(0.3) {
      theme = rng.sample(palettes, min(rng.between(1, 3), palettes.size))
    }

    slots = rng.sample([0, 1, 2], rng.between(fewest_colors, 3))
    for colors in theme {
      square = painted_shape(shape, slots.map(slot => colors[slot]))
      squares.push([square, mirrored(square), upside_down(square)][rng.below(3)])
    }
  }

  rng.shuffle(edit squares)
  squares
}

test "if the palettes share no color, it finds the slot orders that give each shape one tile" (
  seed: u64,
  limit: PaletteCount,
) {
  set_time_limit(120s)
  var rng = random.new(seed)
  inks = rng.sample(List.filled_by(255, at => u8(at + 1)), 3 * limit)
  palettes = inks.chunks(3).map(colors => colors.list())
  shape_count = rng.between(0, 39)

  // One more shape shows which colors go together.
  squares = painted(edit rng, shape_count, palettes, fewest_colors: 2)
    + palettes.map(colors => painted_shape(shape_count, colors))
  expect packer.pack(drawing_of(squares), limit).tile_count() == shape_count + 1
}

test "allowing more palettes never costs a tile, and more are only used to save one" (seed: u64) {
  set_time_limit(120s)
  var rng = random.new(seed)
  inks = List.filled_by(rng.between(4, 10), at => u8(at + 1))
  var palettes = List<List<u8>>()
  for _ in 0..rng.between(2, 6) { palettes.push(rng.sample(inks, 3)) }
  shape_count = rng.between(3, 30)
  drawing = drawing_of(painted(edit rng, shape_count, palettes, fewest_colors: 1))

  var counts = List<(Int, Int)>()
  for limit in palettes.size..=max_palettes {
    background = packer.pack(drawing, limit)
    counts.push((background.tile_count(), background.palettes.size))
  }

  expect counts == counts.sorted().reversed()
}
