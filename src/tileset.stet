// Turns squares into numbered tiles, once each square's palette has been chosen.

import ./background { Background, PaletteNumber, Placement }
import ./color_groups { is_within }
import ./drawing { Drawing }
import ./file_spec
import ./handheld {
  Flip, Palette, Tile, TileNumber, area, blank_tile, flipped, max_palettes, tile_of,
}
import ./refusals
import ./rules
import ./tile_numbers { free_numbers, reserves_zero, room_for }

// The palettes, and the one that each square is drawn through.
pub data Plan { palettes: List<Palette>, choices: List<PaletteNumber> }

// The chosen palette has all of the square's colors, and its frames'.
pub spec fn is_suited(drawing: Drawing, square: Int, palettes: [Palette], choice: Int) -> Bool {
  0 <= square < drawing.square_count()
    and 0 <= choice < palettes.size
    and is_within(drawing.colors_of(square), palettes[choice])
}

pub spec fn are_suited(drawing: Drawing, palettes: [Palette], choices: [PaletteNumber]) -> Bool {
  choices.size == drawing.square_count()
    and every square, choice in choices { is_suited(drawing, square, palettes, choice) }
}

// `squares` are the ones to give up so that the rest fit.
pub data OutOfTiles { squares: List<Size> }

// A square as a tile that has no number yet.
data Cut { tile: Tile, flip: Flip }

// The slot that the handheld finds for a pixel.
spec fn Cut.slot(self, at: Int) -> Int { @tile[file_spec.source(Int(@flip), at)] }

spec fn Cut.shows(self, palette: Palette, drawing: Drawing, square: Int) -> Bool {
  every at in 0..area {
    color = rules.drawn(drawing, square, at)
    palette[@slot(at)] == color and (@slot(at) == 0) == (color == 0)
  }
}

// Tiles that are flips of each other all come out as the same one, the least of the four.
fn shareable(tile: Tile) -> Cut {
  claim every at in 0..area { result.slot(at) == tile[at] }
  claim (result.tile == blank_tile) == (tile == blank_tile)
  claim if tile == blank_tile { result.flip == :as_is }

  var least = Cut { tile, flip: :as_is }
  for flip in Flip.all {
    turned = flipped(tile, flip)
    if turned < least.tile { least = Cut { tile: turned, flip } }
  }

  least
}

// A pinned tile is stored as it was drawn, so that an animation's frames can be too.
fn cut(drawing: Drawing, plan: Plan, square: Size) -> Cut {
  proved require square < drawing.square_count()
    and are_suited(drawing, plan.palettes, plan.choices)
  claim never panics
  claim result.shows(plan.palettes[plan.choices[square]], drawing, square)
  claim if drawing.pins.has(square) or result.tile == blank_tile { result.flip == :as_is }
  claim (result.tile == blank_tile) == rules.is_transparent(drawing, square)

  tile = tile_of(drawing.square(square), plan.palettes[plan.choices[square]])
  if drawing.pins.has(square) { Cut { tile, flip: :as_is } } else { shareable(tile) }
}

// None of these squares is pinned, and no two have the same tile.
spec fn have_different_tiles(squares: [Size], cuts: [Cut], pins: Map<Size, TileNumber>) -> Bool {
  every square in squares { square < cuts.size and not pins.has(square) }
    and squares.all_distinct(square => cuts[square].tile)
}

spec fn tiles_needed(
  squares: [Size],
  cuts: [Cut],
  pins: Map<Size, TileNumber>,
  blank_zero: Bool,
) -> Int {
  needs_one_more = blank_zero
    and not refusals.is_pinned(0, pins)
    and every square in squares { square < cuts.size and cuts[square].tile != blank_tile }
  if needs_one_more { squares.size + 1 } else { squares.size }
}

spec fn need_more_tiles(cuts: [Cut], pins: Map<Size, TileNumber>, blank_zero: Bool) -> Bool {
  any squares: List<Size> {
    tiles_needed(squares, cuts, pins, blank_zero) > refusals.unpinned_numbers(pins)
      and have_different_tiles(squares, cuts, pins)
  }
}

spec fn may_lose(
  squares: [Size],
  cuts: [Cut],
  pins: Map<Size, TileNumber>,
  blank_zero: Bool,
) -> Bool {
  spares_blank = blank_zero and refusals.unpinned_numbers(pins) > 0
  squares.size > 0 and every square in squares {
    square < cuts.size
      and not pins.has(square)
      and if spares_blank { cuts[square].tile != blank_tile }
  }
}

// Blames the tiles that the fewest squares use, and of those the last to appear.
fn out_of_tiles(cuts: [Cut], pins: Map<Size, TileNumber>, blank_zero: Bool) -> OutOfTiles {
  proved require need_more_tiles(cuts, pins, blank_zero)
  claim may_lose(result.squares, cuts, pins, blank_zero)
  claim never panics

  var users = Map<Tile, List<Size>>()
  for square, each_cut in cuts {
    invariant every done in 0..square { pins.has(done) or users.has(cuts[done].tile) }
    invariant every tile, squares in users {
      squares.size > 0 and every user in squares {
        user < cuts.size and not pins.has(user) and cuts[user].tile == tile
      }
    }

    if not pins.has(square) { users.get_or_insert(each_cut.tile, []).push(square) }
  }

  var left = room_for(pins, blank_zero, shows_blank: users.has(blank_tile)).in_all

  // With `blank_zero`, transparent squares are the first to be given a tile.
  if blank_zero and left > 0 and users.has(blank_tile) {
    users.retain((tile, _) => tile != blank_tile)
    left -= 1
  }

  prove every squares: List<Size> {
    if have_different_tiles(squares, cuts, pins) {
      tiles_needed(squares, cuts, pins, blank_zero)
        <= users.size + refusals.unpinned_numbers(pins) - left
    }
  } by {
    if users.has(blank_tile) or every square in squares { cuts[square].tile != blank_tile } {
      pigeonhole(squares, square => cuts[square].tile, users.keys())
    } else {
      pigeonhole(squares, square => cuts[square].tile, users.keys() + [blank_tile])
    }
  }

  prove every _, squares in users { may_lose(squares, cuts, pins, blank_zero) }
  by_use = users.values().sorted_by(squares => -squares.size)
  prove every squares in by_use { may_lose(squares, cuts, pins, blank_zero) }
  prove by_use[left].size > 0
  OutOfTiles { squares: by_use[left..].flatten().sorted() }
}

// Pinned squares have their own numbers, and the others only share a number if they share a tile.
spec fn are_numbered(cuts: [Cut], pins: Map<Size, TileNumber>, numbers: [TileNumber]) -> Bool {
  numbers.size <= cuts.size and every square, number in numbers {
    if pins.get(square) is some(own) {
      number == own
    } else {
      every _, pin in pins { number != pin } and every other in 0..numbers.size {
        if numbers[other] == number { cuts[other].tile == cuts[square].tile }
      }
    }
  }
}

// Returns each square's tile number.
fn number_tiles(cuts: [Cut], pins: Map<Size, TileNumber>, blank_zero: Bool) -> List<TileNumber> {
  claim if succeeds {
    are_numbered(cuts, pins, result) and result.size == cuts.size
  }

  claim if succeeds and blank_zero and not refusals.is_pinned(0, pins) {
    every square, number in result {
      if not pins.has(square) { (number == 0) == (cuts[square].tile == blank_tile) }
    }
  }

  claim if fails OutOfTiles(lost) {
    need_more_tiles(cuts, pins, blank_zero) and may_lose(lost.squares, cuts, pins, blank_zero)
  }

  claim never panics

  free = free_numbers(pins)
  spec var firsts = List<Size>()
  var shared = Map<Tile, TileNumber>(), numbers = List<TileNumber>()
  if reserves_zero(pins, blank_zero) { shared[blank_tile] = 0 }
  for square, each_cut in cuts {
    invariant numbers.size == square and shared.size <= free.size
    invariant every at in 0..shared.size { shared.value_at(at) == free[at] }
    invariant tiles_needed(firsts, cuts, pins, blank_zero) == shared.size
      and have_different_tiles(firsts, cuts, pins)
    invariant if blank_zero and not refusals.is_pinned(0, pins) {
      shared.get(blank_tile) == 0 and every first in firsts { cuts[first].tile != blank_tile }
    }

    invariant every first in firsts { shared.has(cuts[first].tile) }
    invariant every done, number in numbers {
      if pins.has(done) { number == pins[done] } else { shared.get(cuts[done].tile) == number }
    }

    if pins.get(square) is some(pin) {
      numbers.push(pin)
    } else if shared.get(each_cut.tile) is some(number) {
      numbers.push(number)
    } else {
      spec firsts = firsts + [square]
      prove have_different_tiles(firsts, cuts, pins)
      prove tiles_needed(firsts, cuts, pins, blank_zero) == shared.size + 1
      number = free.get(shared.size) else fail out_of_tiles(cuts, pins, blank_zero)
      shared[each_cut.tile] = number
      numbers.push(number)
    }
  }

  numbers
}

// Squares that are pinned to one number are alike, and have the same palette.
pub spec fn pins_agree(drawing: Drawing, plan: Plan) -> Bool {
  plan.choices.size == drawing.square_count() and every first, pin in drawing.pins {
    every second, other_pin in drawing.pins {
      if pin == other_pin {
        plan.choices[first] == plan.choices[second] and every at in 0..area {
          rules.drawn(drawing, first, at) == rules.drawn(drawing, second, at)
        }
      }
    }
  }
}

// Squares that aren't pinned have the same palette if they're drawn alike.
pub spec fn treats_alike(drawing: Drawing, choices: [PaletteNumber]) -> Bool {
  choices.size == drawing.square_count() and every first in 0..choices.size {
    every second in 0..choices.size {
      if not drawing.pins.has(first)
          and not drawing.pins.has(second)
          and drawing.square(first) == drawing.square(second) {
        choices[first] == choices[second]
      }
    }
  }
}

pub proof fn needs_no_color(drawing: Drawing, square: Size) {
  require square < drawing.square_count()
  claim drawing.colors_of(square).is_empty() == refusals.is_colorless(drawing, square)

  if drawing.colors_of(square).first() is some(color) {
    prove drawing.colors_of(square).has(color)
  } else {
    prove every at in 0..area { drawing.square(square)[at] == 0 } by {
      prove not drawing.colors_of(square).has(drawing.square(square)[at])
    }

    prove every frame in rules.added_frames(drawing, square) {
      every color in frame { color == 0 }
    } by {
      prove not drawing.colors_of(square).has(color)
    }
  }
}

// A square that needs no color has palette 0.
pub spec fn gives_colorless_zero(drawing: Drawing, choices: [PaletteNumber]) -> Bool {
  choices.size == drawing.square_count() and every square, choice in choices {
    if drawing.colors_of(square).is_empty() { choice == 0 }
  }
}

// This is what the rules ask of a background before it's written as bytes.
pub spec fn is_faithful(background: Background, drawing: Drawing) -> Bool {
  background.is_complete()
    and background.columns == drawing.columns
    and background.rows == drawing.rows
    and every palette in background.palettes { handheld.has_no_repeats(palette) }
    and every square, placement in background.map {
      placed = Cut { tile: background.tiles[placement.tile], flip: placement.flip }
      placed.shows(background.palettes[placement.palette], drawing, square)
        and is_suited(drawing, square, background.palettes, placement.palette)
        and if drawing.pins.get(square) is some(own) {
          placement.tile == own and placement.flip == :as_is and every other, pin in drawing.pins {
            if pin == own { background.map[other].palette == placement.palette }
          }
        } else {
          every _, pin in drawing.pins { placement.tile != pin }
        }
    }
}

// This is what `--blank-zero` asks of it too. If there's no tile 0, a blank one fills the gap.
pub spec fn keeps_zero_blank(background: Background, drawing: Drawing) -> Bool {
  (background.tiles.get(0) else blank_tile) == blank_tile
    and refusals.pins_no_color_to_zero(drawing, [])
    and every square, placement in background.map {
      if rules.gets_zeros(drawing, square) {
        placement == Placement { tile: 0, flip: :as_is, palette: 0 }
      }
    }
}

pub fn assemble(drawing: Drawing, plan: Plan, blank_zero: Bool) -> Background {
  proved require pins_agree(drawing, plan) and are_suited(drawing, plan.palettes, plan.choices)
  proved require treats_alike(drawing, plan.choices) and gives_colorless_zero(drawing, plan.choices)
  proved require if blank_zero { refusals.pins_no_color_to_zero(drawing, []) }
  proved require plan.palettes.size <= max_palettes
  proved require every palette in plan.palettes { handheld.has_no_repeats(palette) }
  claim if succeeds {
    is_faithful(result, drawing) and result.palettes == plan.palettes
  }

  claim if succeeds and blank_zero { keeps_zero_blank(result, drawing) }
  claim if fails OutOfTiles(lost) {
    refusals.has_too_many_squares(drawing, blank_zero)
      and lost.squares.size > 0
      and every square in lost.squares {
        square < drawing.square_count() and refusals.may_lack_a_tile(drawing, square, blank_zero)
      }
  }

  claim never panics

  cuts = List.filled_by(drawing.square_count(), square => cut(drawing, plan, square))
  prove every first in 0..cuts.size {
    every second in 0..cuts.size {
      if not drawing.pins.has(first)
          and not drawing.pins.has(second)
          and drawing.square(first) == drawing.square(second) {
        cuts[first].tile == cuts[second].tile
      }
    }
  }

  prove every squares: List<Size> {
    if have_different_tiles(squares, cuts, drawing.pins) {
      refusals.are_all_different(squares, drawing)
        and refusals.numbers_needed(squares, drawing, blank_zero)
          == tiles_needed(squares, cuts, drawing.pins, blank_zero)
    }
  }

  numbers = number_tiles(cuts, drawing.pins, blank_zero)
  prove every first, number in numbers {
    every second in 0..numbers.size {
      if numbers[second] == number { cuts[first].tile == cuts[second].tile }
    }
  }

  prove every square, choice in plan.choices {
    if blank_zero and rules.gets_zeros(drawing, square) { choice == 0 }
  } by {
    needs_no_color(drawing, square)
  }

  var tiles = Map<TileNumber, Tile>(), map = List<Placement>()
  for square, number in numbers {
    invariant map.size == square
    invariant every done, placement in map {
      placement
          == Placement { tile: numbers[done], flip: cuts[done].flip, palette: plan.choices[done] }
        and tiles.get(numbers[done]) == cuts[done].tile
    }

    tiles[number] = cuts[square].tile
    map.push(Placement { tile: number, flip: cuts[square].flip, palette: plan.choices[square] })
  }

  Background { columns: drawing.columns, rows: drawing.rows, palettes: plan.palettes, tiles, map }
}
