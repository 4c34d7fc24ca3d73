// These drawings are painted from tiles and palettes that the packer isn't shown, so it's known how
// few tiles will do.

import random
import ./handheld { PaletteCount, Pixels, max_palettes }
import ./packer
import ./sketches { Art, drawing_of, marks, mirrored, painted_shape, upside_down }

// Paints each shape through a few of the palettes. The shapes come in runs that have the same ones,
// as the scenery of one place does, so some palettes share many shapes and others few or none.
fn painted(
  edit rng: random.Rng,
  shape_count: Int,
  palettes: [List<u8>],
  fewest_colors: Int,
) -> List<Pixels> {
  var squares = List<Pixels>(), theme = List<List<u8>>()
  for shape in 0..shape_count {
    if theme.is_empty() or rng.chance(0.3) {
      theme = rng.sample(palettes, min(rng.between(1, 3), palettes.size))
    }

    slots = rng.sample([0, 1, 2], rng.between(fewest_colors, 3))
    for colors in theme {
      square = painted_shape(shape, slots.map(slot => colors[slot]))
      squares.push([square, mirrored(square), upside_down(square)][rng.below(3)])
    }
  }

  rng.shuffle(edit squares)
  squares
}

test "if the palettes share no color, it finds the slot orders that give each shape one tile" (
  seed: u64,
  limit: PaletteCount,
) {
  set_time_limit(120s)
  var rng = random.new(seed)
  inks = rng.sample(List.filled_by(255, at => u8(at + 1)), 3 * limit)
  palettes = inks.chunks(3).map(colors => colors.list())
  shape_count = rng.between(0, 39)

  // One more shape shows which colors go together.
  squares = painted(edit rng, shape_count, palettes, fewest_colors: 2)
    + palettes.map(colors => painted_shape(shape_count, colors))
  expect packer.pack(drawing_of(squares), limit).tile_count() == shape_count + 1
}

// The model gives the shared colors the first slots and any other the last, and counts the tiles
// that differ under every flip.
fn tiles_with_shared_first(squares: [Pixels], shared: [u8]) -> Int {
  tiles = squares.map(square => {
    tile = handheld.pixels_by(at => {
      if square[at] == 0 { 0 } else { u8(1 + (shared.find(square[at]) else 2)) }
    })

    [tile, mirrored(tile), upside_down(tile), mirrored(upside_down(tile))].sorted()[0]
  })

  Set.of(tiles).size
}

test "it takes no more tiles than a palette for each color beside the shared ones would" (
  seed: u64,
  limit: PaletteCount,
) {
  set_time_limit(120s)
  var rng = random.new(seed)
  shared_count = [2, 2, 2, 1, 0][rng.below(5)]
  other_count = if rng.chance(0.7) { limit } else { rng.between(1, limit) }
  inks = rng.sample(List.filled_by(255, at => u8(at + 1)), shared_count + other_count)
  (shared, others) = (inks[..shared_count], inks[shared_count..])

  // Most shapes have an outline and a fill. Some are painted again with their colors in other
  // places, and some are flips of themselves, apart from their colors.
  all_slots = List.filled_by(shared_count + 1, at => at)
  var squares = List<Pixels>()
  for _ in 0..rng.between(1, 12) {
    (shape, is_symmetric) = (rng.below(20), rng.chance(0.1))
    slots: List<Int> = if shared_count > 0 and rng.chance(0.8) {
      [rng.below(shared_count), shared_count]
    } else {
      rng.sample(all_slots, rng.between(1, all_slots.size))
    }

    fill_count = if rng.chance(0.7) { others.size } else { rng.between(1, others.size) }
    for other in rng.sample(others, fill_count) {
      colors = slots.map(slot => shared.get(slot) else other)
      square = if is_symmetric {
        handheld.pixels_by(at => if at < 32 { colors[0] } else { colors[colors.size - 1] })
      } else {
        painted_shape(shape, colors)
      }

      squares.push([square, mirrored(square), upside_down(square)][rng.below(3)])
    }
  }

  if rng.chance(0.5) { rng.shuffle(edit squares) }
  expect packer.pack(drawing_of(squares), limit).tile_count()
    <= tiles_with_shared_first(squares, shared)
}

// Paints shapes through palettes that share colors, and returns how many of those there are too.
// The pins may leave a gap for all of the other tiles, or some, or none.
fn tangled_art(edit rng: random.Rng) -> (Art, Int) {
  inks = List.filled_by(rng.between(4, 10), at => u8(at + 1))
  var palettes = List<List<u8>>()
  for _ in 0..rng.between(2, 6) { palettes.push(rng.sample(inks, 3)) }
  shape_count = rng.between(3, 30)
  var squares = painted(edit rng, shape_count, palettes, fewest_colors: 1)
  if rng.chance(0.5) { squares.push(marks([])) }

  var pins = List<(Int, Int)>()
  for tile in rng.sample(List.filled_by(2 * squares.size, number => number), rng.below(4)) {
    pins.push((squares.size, tile))
    squares.push(if tile == 0 { marks([]) } else { squares[rng.below(squares.size)] })
  }

  (Art { columns: 1, squares, pins }, palettes.size)
}

test "allowing more palettes never costs a tile, and more are only used to save one" (
  seed: u64,
  blank_zero: Bool,
) {
  set_time_limit(120s)
  var rng = random.new(seed)
  (art, enough) = tangled_art(edit rng)
  drawing = art.drawing()
  var counts = List<(Int, Int)>()
  for limit in 1..=max_palettes {
    background = packer.pack(drawing, limit, blank_zero) catch packer.DoesNotFit(_) {
      expect limit < enough and counts.is_empty()
      continue
    }

    counts.push((background.tile_count(), background.palettes.size))
  }

  expect counts == counts.sorted().reversed()
}

test "the palettes that a gap saves never cost a tile" (seed: u64, blank_zero: Bool) {
  set_time_limit(120s)
  var rng = random.new(seed)
  (art, _) = tangled_art(edit rng)

  // The same squares, with their pins moved down so that they leave no gap above tile 0.
  tiles = art.pins.map(((_, tile)) => tile).filter(tile => tile > 0)
  lowered = art.pins.map(((square, tile)) => (square, tiles.count(other => other <= tile)))
  fewest = packer.pack(Art { ..art, pins: lowered }.drawing(), 8, blank_zero).tile_count()
  expect packer.pack(art.drawing(), 8, blank_zero).tile_count()
    == max(fewest, (tiles.max() else 0) + 1)
}
