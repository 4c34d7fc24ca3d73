// Chooses the palettes, and each square's, so that recolored squares share tiles.

import ./background { PaletteNumber }
import ./color_groups { Colors, holds }
import ./drawing { Drawing }
import ./handheld { Palette, PaletteCount, Tile, colors_in }
import ./shapes { Coloring, arrangements_in, arrangements_in_any, fewest_arrangements }
import ./slot_search { Demand }
import ./tileset { Plan }

// The squares that aren't pinned, by their shape and then by their coloring.
type Survey = Map<Tile, Map<Coloring, List<Size>>>

fn survey_of(drawing: Drawing) -> Survey {
  var survey: Survey = Map()
  for square in 0..drawing.square_count() {
    if drawing.pins.has(square) { continue }
    (shape, coloring) = shapes.shape_of(drawing.square(square))
    survey.get_or_insert(shape, Map()).get_or_insert(coloring, []).push(square)
  }

  survey
}

fn first_palette(palettes: [Palette], suits: fn(Palette) -> Bool) -> PaletteNumber {
  palettes.find_where(suits) else panic("some palette suits each square")
}

// No other choices would take fewer tiles with these palettes. A pinned square takes the first one
// that holds its colors, so all the squares of one pin get the same.
fn choose_palettes(drawing: Drawing, survey: Survey, palettes: [Palette]) -> List<PaletteNumber> {
  var choices: List<PaletteNumber> = List.filled(drawing.square_count(), 0)
  for square, _ in drawing.pins {
    colors = colors_in(drawing.square(square))
    choices[square] = first_palette(palettes, palette => holds(palette, colors))
  }

  for _, colorings in survey {
    kept = fewest_arrangements(colorings.map((own, _) => arrangements_in_any(palettes, own)))
    for coloring, squares in colorings {
      choice = first_palette(palettes, palette => (arrangements_in(palette, coloring) & kept) != 0)
      for square in squares { choices[square] = choice }
    }
  }

  choices
}

fn demand_of(drawing: Drawing, survey: Survey) -> Demand {
  var needs = Set<Colors>()
  for square in 0..drawing.square_count() { needs.add(colors_in(drawing.square(square))) }

  var places = Map<Coloring, Size>(), families = Map<List<Size>, Int>()
  for _, colorings in survey {
    family = colorings.map((coloring, _) => Size(places.get_or_insert(coloring, places.size)))
    families.increment(family.sorted())
  }

  Demand { needs: needs.keys(), colorings: places.keys(), families }
}

// Some group has to hold each square's colors.
pub fn plan(drawing: Drawing, groups: [Colors], limit: PaletteCount) -> Plan {
  survey = survey_of(drawing)
  palettes = slot_search.arrange(demand_of(drawing, survey), groups, limit)
  Plan { palettes, choices: choose_palettes(drawing, survey, palettes) }
}
