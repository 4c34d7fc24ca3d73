// Drawings that tests make from a seed. Changing how one is made changes the answers in
// recorded_answers.tests.

import random
import ./handheld { PaletteCount, Pixels, max_tiles }
import ./legacy
import ./sketches { Art, blank_square, marks, mirrored, painted_shape, upside_down }

// A tile of one to three slots, which it uses in any order. Some are flips of themselves, apart
// from their slots.
fn any_tile(edit rng: random.Rng) -> Pixels {
  slots = rng.sample<u8>([1, 2, 3], rng.between(1, 3))
  var tile: Pixels = [0; 64]
  for at in 0..16 { tile[at] = slots.get(rng.below(slots.size + 1)) else 0 }
  if rng.chance(0.2) {
    for at in 0..16 {
      if at % 8 >= 4 {
        tile[at] = [0, slots[slots.size - 1], slots[0], 3][tile[at / 8 * 8 + 7 - at % 8]]
      }
    }
  }

  tile
}

// Draws tiles through hidden palettes, which often share colors.
pub fn any_art(edit rng: random.Rng, limit: PaletteCount) -> Art {
  inks = rng.sample(List.filled_by(255, at => u8(at + 1)), rng.between(3, 4 * limit))
  var palettes = List<List<u8>>()
  for _ in 0..limit { palettes.push(concat([[0], rng.sample(inks, 3)])) }

  // These lead the old packer to the hidden palettes.
  var squares = List<Pixels>()
  if rng.chance(0.8) {
    for palette in palettes { squares.push(marks(palette)) }
  }

  for _ in 0..rng.between(1, 16) {
    tile = any_tile(edit rng)
    for palette in rng.sample(palettes, rng.between(1, limit)) {
      square = handheld.pixels_by(at => palette[tile[at]])
      squares.push(if rng.chance(0.03) { mirrored(square) } else { square })
    }
  }

  var pins = List<(Int, Int)>()
  for tile in rng.sample(
    List.filled_by(rng.between(4, max_tiles), number => number),
    rng.below(4),
  ) {
    square = squares[rng.below(squares.size)]
    for _ in 0..rng.between(1, 2) {
      pins.push((squares.size, tile))
      squares.push(square)
    }
  }

  Art { columns: 1, squares, pins }
}

// Leaves off the squares from the first that the old packer can't fit.
pub fn as_far_as_it_fits(art: Art, limit: PaletteCount) -> Art {
  _ = legacy.pack(art.drawing(), limit) catch legacy.GaveUp(e) {
    pins = art.pins.filter(((square, _)) => square < e.square)
    return Art { columns: 1, squares: art.squares[..e.square], pins }
  }

  art
}

pub fn maybe_flipped(edit rng: random.Rng, square: Pixels) -> Pixels {
  [square, mirrored(square), upside_down(square)][rng.below(3)]
}

// Paints each shape through a few of the palettes. The shapes come in runs that have the same ones,
// as the scenery of one place does, so some palettes share many shapes and others few or none.
pub fn painted(
  edit rng: random.Rng,
  shape_count: Int,
  palettes: [List<u8>],
  fewest_colors: Int,
) -> List<Pixels> {
  var squares = List<Pixels>(), theme = List<List<u8>>()
  for shape in 0..shape_count {
    if theme.is_empty() or rng.chance(0.3) {
      theme = rng.sample(palettes, min(rng.between(1, 3), palettes.size))
    }

    slots = rng.sample([0, 1, 2], rng.between(fewest_colors, 3))
    for colors in theme {
      square = painted_shape(shape, slots.map(slot => colors[slot]))
      squares.push(maybe_flipped(edit rng, square))
    }
  }

  rng.shuffle(edit squares)
  squares
}

// Paints shapes through palettes that share colors, and returns how many of those there are too.
// The pins may leave a gap for all of the other tiles, or some, or none.
pub fn tangled_art(edit rng: random.Rng) -> (Art, Int) {
  inks = List.filled_by(rng.between(4, 10), at => u8(at + 1))
  var palettes = List<List<u8>>()
  for _ in 0..rng.between(2, 6) { palettes.push(rng.sample(inks, 3)) }
  shape_count = rng.between(3, 30)
  var squares = painted(edit rng, shape_count, palettes, fewest_colors: 1)
  if rng.chance(0.5) { squares.push(blank_square) }

  var pins = List<(Int, Int)>()
  for tile in rng.sample(List.filled_by(2 * squares.size, number => number), rng.below(4)) {
    pins.push((squares.size, tile))
    squares.push(if tile == 0 { blank_square } else { squares[rng.below(squares.size)] })
  }

  (Art { columns: 1, squares, pins }, palettes.size)
}
