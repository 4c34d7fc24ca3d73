// Chooses the palettes, and each square's, so that recolored squares share tiles.

import ./background { PaletteNumber }
import ./color_groups { Colors, has_group, has_palette, holds, is_within }
import ./drawing { Drawing }
import ./handheld { Palette, PaletteCount, Pixels, Tile, colors_in }
import ./shapes { Coloring, arrangements_in, arrangements_in_any, fewest_arrangements }
import ./slot_search { Demand }
import ./tileset { Plan }

// The squares that aren't pinned, by their shape and then by their coloring.
type Survey = Map<Tile, Map<Coloring, List<Size>>>

fn survey_of(drawing: Drawing) -> Survey {
  var survey: Survey = Map()
  for square in 0..drawing.square_count() {
    if drawing.pins.has(square) { continue }
    (shape, coloring) = shapes.shape_of(drawing.square(square))
    survey.get_or_insert(shape, Map()).get_or_insert(coloring, []).push(square)
  }

  survey
}

fn first_palette(palettes: [Palette], suits: fn(Palette) -> Bool) -> PaletteNumber {
  palettes.find_where(suits) else panic("some palette suits each square")
}

// This depends only on the pixels, so all the squares of one pin get the same palette.
fn pinned_choice(pixels: Pixels, palettes: [Palette]) -> PaletteNumber {
  colors = colors_in(pixels)
  first_palette(palettes, palette => holds(palette, colors))
}

// No other choices would take fewer tiles with these palettes.
fn choose_palettes(drawing: Drawing, survey: Survey, palettes: [Palette]) -> List<PaletteNumber> {
  var choices: List<PaletteNumber> = List.filled(drawing.square_count(), 0)
  for _, colorings in survey {
    kept = fewest_arrangements(colorings.map((own, _) => arrangements_in_any(palettes, own)))
    for coloring, squares in colorings {
      choice = first_palette(palettes, palette => (arrangements_in(palette, coloring) & kept) != 0)
      for square in squares { choices[square] = choice }
    }
  }

  List.filled_by(choices.size, square => {
    if drawing.pins.has(square) {
      pinned_choice(drawing.square(square), palettes)
    } else {
      choices[square]
    }
  })
}

fn demand_of(drawing: Drawing, survey: Survey) -> Demand {
  claim every need in result.needs {
    any square in 0..drawing.square_count() { need == colors_in(drawing.square(square)) }
  }

  claim every square in 0..drawing.square_count() {
    any need in result.needs { need == colors_in(drawing.square(square)) }
  }

  var needs = Set<Colors>()
  for square in 0..drawing.square_count() { needs.add(colors_in(drawing.square(square))) }

  var places = Map<Coloring, Size>(), families = Map<List<Size>, Int>()
  for _, colorings in survey {
    family = colorings.map((coloring, _) => Size(places.get_or_insert(coloring, places.size)))
    families.increment(family.sorted())
  }

  Demand { needs: needs.keys(), colorings: places.keys(), families }
}

pub spec fn pins_are_alike(drawing: Drawing) -> Bool {
  every first, pin in drawing.pins {
    every second, other_pin in drawing.pins {
      if pin == other_pin { drawing.square(first) == drawing.square(second) }
    }
  }
}

pub fn plan(drawing: Drawing, groups: [Colors], limit: PaletteCount) -> Plan {
  proved require every square in 0..drawing.square_count() {
    has_group(colors_in(drawing.square(square)), groups)
  }

  claim every square in 0..drawing.square_count() {
    has_palette(colors_in(drawing.square(square)), result.palettes)
  }

  claim result.palettes.size <= max(groups.size, limit)
  claim every palette in result.palettes { handheld.has_no_repeats(palette) }
  claim if pins_are_alike(drawing) { tileset.pins_agree(drawing, result) }

  survey = survey_of(drawing)
  palettes = slot_search.arrange(demand_of(drawing, survey), groups, limit)
  Plan { palettes, choices: choose_palettes(drawing, survey, palettes) }
}
