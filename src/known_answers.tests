// These drawings are painted from tiles and palettes that the packer isn't shown, so it's known how
// few tiles will do.

import random
import ./handheld { PaletteCount, Pixels }
import ./packer
import ./sketches { drawing_of, mirrored, painted_shape, upside_down }

// Paints each shape through a few of the palettes. The shapes come in runs that have the same ones,
// as the scenery of one place does, so some palettes share many shapes and others few or none.
fn painted(edit rng: random.Rng, shape_count: Int, palettes: [List<u8>]) -> List<Pixels> {
  // The first shape shows which colors go together.
  var squares = palettes.map(colors => painted_shape(0, colors)), theme = List<List<u8>>()
  for shape in 1..shape_count {
    if theme.is_empty() or rng.chance(0.3) {
      theme = rng.sample(palettes, min(rng.between(1, 3), palettes.size))
    }

    slots = rng.sample([0, 1, 2], rng.between(2, 3))
    for colors in theme {
      square = painted_shape(shape, slots.map(slot => colors[slot]))
      squares.push([square, mirrored(square), upside_down(square)][rng.below(3)])
    }
  }

  rng.shuffle(edit squares)
  squares
}

test "if the palettes share no color, it finds the slot orders that give each shape one tile" (
  seed: u64,
  limit: PaletteCount,
) {
  set_time_limit(120s)
  var rng = random.new(seed)
  inks = rng.sample(List.filled_by(255, at => u8(at + 1)), 3 * limit)
  shape_count = rng.between(1, 40)
  squares = painted(edit rng, shape_count, inks.chunks(3).map(colors => colors.list()))
  expect packer.pack(drawing_of(squares), limit).tile_count() == shape_count
}
