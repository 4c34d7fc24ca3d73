import ./sketches { Sketch, drawing_of, flips_of, marks }
import ./handheld { Pixels, colors_in }

// The model tries every palette for every square, and counts the tiles that differ under any flip.
fn fewest_tiles(squares: [Pixels], palettes: [Palette], tiles: [Pixels] = []) -> Int? {
  square = squares.first() else return tiles.size
  palettes
    .filter_map(palette => {
      var slots = List<u8>()
      for color in square { slots.push(u8(try palette.find(color))) }
      tile = marks(slots)
      is_known = flips_of(tile).any(flip => tiles.has(flip))
      fewest_tiles(squares[1..], palettes, if is_known { tiles.list() } else { tiles + [tile] })
    })
    .min()
}

type FewSketches = List<Sketch> where 1 <= it.size <= 6

test "with the palettes that it has, no choices take fewer tiles" (sketches: FewSketches) {
  squares = sketches.map(sketch => sketch.pixels())
  drawing = drawing_of(squares)
  groups = color_groups.choose(squares.map(square => colors_in(square)), 8)
  chosen = plan(drawing, groups, 8, blank_zero: false)
  expect tileset.assemble(drawing, chosen, blank_zero: false).tile_count()
    == fewest_tiles(squares, chosen.palettes)
}

test "a square passes over its first palette to share a tile" {
  drawing = drawing_of([marks([2, 3, 3]), marks([4, 5, 5])])
  palettes: List<Palette> = [[0, 1, 2, 3], [0, 2, 3, 6], [0, 4, 5, 7]]
  expect choose_palettes(drawing, survey_of(drawing), palettes) == [1, 2]
}
