// Turns squares into numbered tiles, once each square's palette has been chosen.

import ./background { Background, PaletteNumber, Placement }
import ./drawing { Drawing }
import ./handheld { Flip, Palette, Tile, TileNumber, flipped, max_tiles, tile_of }

// The palettes, and the one that each square is drawn through.
pub data Plan { palettes: List<Palette>, choices: List<PaletteNumber> }

// `squares` are the ones to give up so that the rest fit.
pub data OutOfTiles { squares: List<Size> }

// A square as a tile that has no number yet.
data Cut { tile: Tile, flip: Flip }

// Tiles that are flips of each other all come out as the same one, the least of the four.
fn shareable(tile: Tile) -> Cut {
  var least = Cut { tile, flip: :as_is }
  for flip in Flip.all {
    turned = flipped(tile, flip)
    if turned < least.tile { least = Cut { tile: turned, flip } }
  }

  least
}

// A pinned tile is stored as it was drawn, so that an animation's frames can be too.
fn cut(drawing: Drawing, plan: Plan, square: Size) -> Cut {
  tile = tile_of(drawing.square(square), plan.palettes[plan.choices[square]])
  if drawing.pins.has(square) { Cut { tile, flip: :as_is } } else { shareable(tile) }
}

fn free_numbers(pins: Map<Size, TileNumber>) -> List<TileNumber> {
  pinned = Set.of(pins.values())
  var free = List<TileNumber>()
  for number in 0..max_tiles {
    if not pinned.has(number) { free.push(number) }
  }

  free
}

// Blames the tiles that the fewest squares use, and of those the last to appear.
fn out_of_tiles(cuts: [Cut], pins: Map<Size, TileNumber>, room: Size) -> OutOfTiles {
  var users = Map<Tile, List<Size>>()
  for square, each_cut in cuts {
    if not pins.has(square) { users.get_or_insert(each_cut.tile, []).push(square) }
  }

  by_use = users.values().sorted_by(squares => -squares.size)
  OutOfTiles { squares: by_use[room..].flatten().sorted() }
}

// Returns each square's tile number.
fn number_tiles(cuts: [Cut], pins: Map<Size, TileNumber>) -> List<TileNumber> {
  free = free_numbers(pins)
  var shared = Map<Tile, TileNumber>(), numbers = List<TileNumber>()
  for square, each_cut in cuts {
    if pins.get(square) is some(pin) {
      numbers.push(pin)
    } else if shared.get(each_cut.tile) is some(number) {
      numbers.push(number)
    } else {
      number = free.get(shared.size) else fail out_of_tiles(cuts, pins, free.size)
      shared[each_cut.tile] = number
      numbers.push(number)
    }
  }

  numbers
}

// Squares that are pinned to one number have to be alike, and have the same palette in the plan.
pub fn assemble(drawing: Drawing, plan: Plan) -> Background {
  cuts = List.filled_by(drawing.square_count(), square => cut(drawing, plan, square))
  numbers = number_tiles(cuts, drawing.pins)

  var tiles = Map<TileNumber, Tile>(), map = List<Placement>()
  for square, number in numbers {
    tiles[number] = cuts[square].tile
    map.push(Placement { tile: number, flip: cuts[square].flip, palette: plan.choices[square] })
  }

  Background { columns: drawing.columns, rows: drawing.rows, palettes: plan.palettes, tiles, map }
}
