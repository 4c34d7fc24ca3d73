// Chooses the palettes, and each square's, so that recolored squares share tiles.

import ./background { PaletteNumber }
import ./color_groups { Colors, has_group, has_palette, holds, is_within }
import ./drawing { Drawing }
import ./handheld { Palette, PaletteCount, Tile, blank_tile, max_palettes }
import ./shapes {
  Coloring, arrangements_in, arrangements_in_any, fewest_arrangements, is_coloring_of,
}
import ./slot_search { Demand }
import ./tile_numbers
import ./tileset { Plan, gives_colorless_zero, is_suited, treats_alike }

// The squares of one shape, by their coloring.
type Colorings = Map<Coloring, List<Size>>

// The squares that aren't pinned, by their shape.
type Survey = Map<Tile, Colorings>

spec fn are_colorings_of(colorings: Colorings, drawing: Drawing) -> Bool {
  colorings.size > 0 and every coloring, squares in colorings {
    squares.size > 0 and every square in squares {
      square < drawing.square_count() and is_coloring_of(coloring, drawing.colors_of(square))
    }
  }
}

spec fn is_survey_of(survey: Survey, drawing: Drawing) -> Bool {
  every _, colorings in survey { are_colorings_of(colorings, drawing) }
}

// With each of its squares, the list has all those like it that aren't pinned.
spec fn is_whole(squares: [Size], drawing: Drawing) -> Bool {
  every square in squares {
    square < drawing.square_count() and every other in 0..drawing.square_count() {
      if not drawing.pins.has(other) and drawing.square(other) == drawing.square(square) {
        squares.has(other)
      }
    }
  }
}

spec fn lists(survey: Survey, square: Int) -> Bool {
  any _, colorings in survey {
    any _, squares in colorings {
      any each_square in squares { each_square == square }
    }
  }
}

spec fn has_few_colors(drawing: Drawing) -> Bool {
  every square in 0..drawing.square_count() { drawing.colors_of(square).size <= 3 }
}

spec fn suit(palettes: [Palette], drawing: Drawing) -> Bool {
  every square in 0..drawing.square_count() { has_palette(drawing.colors_of(square), palettes) }
}

fn survey_of(drawing: Drawing) -> Survey {
  proved require has_few_colors(drawing)
  claim is_survey_of(result, drawing)
  claim every _, colorings in result {
    every _, squares in colorings { is_whole(squares, drawing) }
  }

  claim every square in 0..drawing.square_count() {
    drawing.pins.has(square) or lists(result, square)
  }

  claim result.values().sum(colorings => colorings.size) <= drawing.square_count()
  claim never panics

  var survey: Survey = Map()
  for square in 0..drawing.square_count() {
    invariant is_survey_of(survey, drawing)
    invariant every done in 0..square { drawing.pins.has(done) or lists(survey, done) }
    invariant every shape, colorings in survey {
      every coloring, squares in colorings {
        every listed in squares { shapes.shape_of(drawing.square(listed)) == (shape, coloring) }
      }
    }

    invariant survey.values().sum(colorings => colorings.size) <= square

    if drawing.pins.has(square) { continue }
    (shape, coloring) = shapes.shape_of(drawing.square(square))
    survey.get_or_insert(shape, Map()).get_or_insert(coloring, []).push(square)
  }

  survey
}

fn first_palette(palettes: [Palette], suits: fn(Palette) -> Bool) -> PaletteNumber {
  claim result < palettes.size and suits(palettes[result])
  claim if suits(palettes[0]) { result == 0 }

  palettes.find_where(suits) else panic("some palette suits each square")
}

// This depends only on the colors, so all the squares of one pin get the same palette.
fn pinned_choice(colors: [u8], palettes: [Palette]) -> PaletteNumber {
  proved require palettes.size <= max_palettes and has_palette(colors, palettes)
  claim result < palettes.size and is_within(colors, palettes[result])
  claim if colors.is_empty() { result == 0 }
  claim never panics

  first_palette(palettes, palette => holds(palette, colors))
}

fn assign(squares: [Size], choice: PaletteNumber, edit choices: [PaletteNumber]) {
  proved require every square in squares { square < choices.size }
  claim every square in 0..choices.size {
    choices[square] == if squares.has(square) { choice } else { (old choices)[square] }
  }

  claim never panics

  for square in squares { choices[square] = choice }
}

// Gives the squares of one shape the palettes with which they take the fewest tiles.
fn choose_for_shape(
  drawing: ProofOnly<Drawing>,
  colorings: Colorings,
  palettes: [Palette],
  edit choices: [PaletteNumber],
) {
  proved require are_colorings_of(colorings, drawing) and suit(palettes, drawing)
  proved require palettes.size <= max_palettes and choices.size == drawing.square_count()
  proved require treats_alike(drawing, choices)
    and every _, squares in colorings { is_whole(squares, drawing) }
  proved require gives_colorless_zero(drawing, choices)
  claim treats_alike(drawing, choices) and gives_colorless_zero(drawing, choices)
  claim every square, choice in choices {
    choice == (old choices)[square] or is_suited(drawing, square, palettes, choice)
  }

  claim every _, squares in colorings {
    every square in squares { is_suited(drawing, square, palettes, choices[square]) }
  }

  claim never panics

  prove every coloring, squares in colorings { arrangements_in_any(palettes, coloring) != 0 } by {
    spec need = drawing.colors_of(squares[0])
    shapes.has_an_arrangement(coloring, need, palettes)
  }

  kept = fewest_arrangements(colorings.map((own, _) => arrangements_in_any(palettes, own)))
  for coloring, squares in colorings {
    invariant gives_colorless_zero(drawing, choices)

    // The colorings that are done keep palettes that suit them.
    invariant every own, done in colorings {
      _rest.has(own)
        or every square in done { is_suited(drawing, square, palettes, choices[square]) }
    }

    choice = first_palette(palettes, palette => (arrangements_in(palette, coloring) & kept) != 0)
    prove every square in squares { is_suited(drawing, square, palettes, choice) } by {
      shapes.has_every_color(coloring, drawing.colors_of(square), palettes[choice])
    }

    // Every palette suits a square with no colors, so it gets the first.
    prove every square in squares {
      if drawing.colors_of(square).is_empty() { choice == 0 }
    } by {
      prove is_coloring_of(coloring, drawing.colors_of(square))
    }

    assign(squares, choice, edit choices)
  }
}

// No other choices would take fewer tiles with these palettes.
fn choose_palettes(drawing: Drawing, survey: Survey, palettes: [Palette]) -> List<PaletteNumber> {
  proved require is_survey_of(survey, drawing)
    and suit(palettes, drawing)
    and palettes.size <= max_palettes
  proved require every square in 0..drawing.square_count() {
    drawing.pins.has(square) or lists(survey, square)
  }

  proved require every _, colorings in survey {
    every _, squares in colorings { is_whole(squares, drawing) }
  }

  claim tileset.are_suited(drawing, palettes, result) and treats_alike(drawing, result)
  claim gives_colorless_zero(drawing, result)
  claim if pins_are_alike(drawing) {
    every first, pin in drawing.pins {
      every second, other_pin in drawing.pins {
        if pin == other_pin { result[first] == result[second] }
      }
    }
  }

  claim never panics

  var choices: List<PaletteNumber> = List.filled(drawing.square_count(), 0)
  for _, colorings in survey {
    invariant treats_alike(drawing, choices) and gives_colorless_zero(drawing, choices)
    invariant every shape, done in survey {
      _rest.has(shape) or every _, squares in done {
        every square in squares { is_suited(drawing, square, palettes, choices[square]) }
      }
    }

    choose_for_shape(proof_only(drawing), colorings, palettes, edit choices)
  }

  List.filled_by(choices.size, square => {
    if drawing.pins.has(square) {
      pinned_choice(drawing.colors_of(square), palettes)
    } else {
      choices[square]
    }
  })
}

spec fn are_needs_of(needs: [Colors], drawing: Drawing) -> Bool {
  every need in needs {
    any square in 0..drawing.square_count() { need == drawing.colors_of(square) }
  }
    and every square in 0..drawing.square_count() {
      any need in needs { need == drawing.colors_of(square) }
    }
}

fn needs_of(drawing: Drawing) -> List<Colors> {
  proved require has_few_colors(drawing)
  claim are_needs_of(result, drawing)
  claim never panics

  var needs = Set<Colors>()
  for square in 0..drawing.square_count() { needs.add(drawing.colors_of(square)) }
  needs.keys()
}

// Returns the places of one shape's colorings, giving the next place to each that's new.
fn family_of(colorings: Colorings, edit places: Map<Coloring, Size>) -> List<Size> {
  proved require every _, place in places { place < places.size }
  claim every _, place in places { place < places.size }
  claim every coloring, _ in places { (old places).has(coloring) or colorings.has(coloring) }
  claim places.size >= old places.size
  claim result.size == colorings.size and every place in result { place < places.size }
  claim never panics

  var family = List<Size>()
  for coloring, _ in colorings { family.push(places.get_or_insert(coloring, places.size)) }
  family.sorted()
}

fn demand_of(drawing: Drawing, survey: Survey, blank_zero: Bool) -> Demand {
  proved require is_survey_of(survey, drawing) and has_few_colors(drawing)
  proved require survey.values().sum(colorings => colorings.size) <= drawing.square_count()
  claim result.is_consistent() and are_needs_of(result.needs, drawing)
  claim never panics

  needs = needs_of(drawing)
  var places = Map<Coloring, Size>(), families = Map<List<Size>, Int>()
  for _, colorings in survey {
    invariant every coloring, place in places {
      place < places.size and any need in needs { is_coloring_of(coloring, need) }
    }

    invariant every family, count in families {
      count > 0 and family.size > 0 and every place in family { place < places.size }
    }

    invariant families.entry_list().sum(entry => entry.value * entry.key.size)
        + _rest.entry_list().sum(entry => entry.value.size)
      <= drawing.square_count()

    prove every coloring, _ in colorings {
      any need in needs { is_coloring_of(coloring, need) }
    } by {
      prove is_coloring_of(coloring, drawing.colors_of(colorings[coloring][0]))
    }

    families.increment(family_of(colorings, edit places))
  }

  room = tile_numbers.room_for(drawing.pins, blank_zero, shows_blank: survey.has(blank_tile))
  Demand { needs, colorings: places.keys(), families, room }
}

pub spec fn pins_are_alike(drawing: Drawing) -> Bool {
  every first, pin in drawing.pins {
    every second, other_pin in drawing.pins {
      if pin == other_pin { drawing.square(first) == drawing.square(second) }
    }
  }
}

pub fn plan(drawing: Drawing, groups: [Colors], limit: PaletteCount, blank_zero: Bool) -> Plan {
  proved require every square in 0..drawing.square_count() {
    has_group(drawing.colors_of(square), groups)
  }

  proved require groups.size <= limit
  claim tileset.are_suited(drawing, result.palettes, result.choices)
  claim treats_alike(drawing, result.choices) and gives_colorless_zero(drawing, result.choices)
  claim never panics
  claim result.palettes.size <= limit
  claim every palette in result.palettes { handheld.has_no_repeats(palette) }
  claim if pins_are_alike(drawing) { tileset.pins_agree(drawing, result) }

  prove every square in 0..drawing.square_count() { drawing.colors_of(square).size <= 3 } by {
    if groups.first_where(group => is_within(drawing.colors_of(square), group)) is some(group) {
      pigeonhole(drawing.colors_of(square), color => color, group)
    }
  }

  survey = survey_of(drawing)
  palettes = slot_search.arrange(demand_of(drawing, survey, blank_zero), groups, limit)
  Plan { palettes, choices: choose_palettes(drawing, survey, palettes) }
}
