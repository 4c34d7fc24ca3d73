// Works out how few tiles some squares take with given palettes, if tiles are shared between
// squares that match after a flip or a change of colors.
//
// A *shape* is a square with its colors numbered 1, 2 and 3 as they first appear, and flipped in a
// standard way. Only squares of one shape can share a tile. They do if their palettes put the
// shape's colors in the same slots, which is called an *arrangement*. There are only six of those.

import ./color_groups { Colors }
import ./handheld { Flip, Palette, Pixels, Tile, colors_in, palette_of, tile_of }

// The colors that a square gives to its shape's 1, 2 and 3. A shape that's a flip of itself may
// be read in several ways, so this lists them all.
pub type Coloring = List<Colors>

pub fn shape_of(pixels: Pixels) -> (Tile, Coloring) {
  readings = Flip.all
    .map(flip => {
      turned = handheld.pixels_by(at => pixels[flip.source(at)])
      colors: Colors = colors_in(turned)
      (tile_of(turned, palette_of(colors)), colors)
    })
    .sorted()

  shape = readings[0].0
  var coloring = readings.filter(((tile, _)) => tile == shape).map(((_, colors)) => colors)
  coloring.dedup()
  (shape, coloring)
}

// A set of arrangements, with a bit for each.
pub type Arrangements = u8 where it < 64

pub const arrangement_count = 6

// Returns the empty set if the palette lacks a color.
fn arrangement(colors: Colors, palette: Palette) -> Arrangements {
  var slots = [1, 0, 0]
  for at, color in colors { slots[at] = palette.find(color) else return 0 }

  // The first color has three slots to choose from, the second two, and the third takes what's
  // left.
  second_follows_first = slots[1] == slots[0] % 3 + 1
  1 << ((slots[0] - 1) * 2 + if second_follows_first { 1 } else { 0 })
}

pub fn arrangements_in(palette: Palette, coloring: Coloring) -> Arrangements {
  var found: Arrangements = 0
  for colors in coloring { found |= arrangement(colors, palette) }
  found
}

pub fn arrangements_in_any(palettes: [Palette], coloring: Coloring) -> Arrangements {
  var found: Arrangements = 0
  for palette in palettes { found |= arrangements_in(palette, coloring) }
  found
}

const sets_by_size: List<u8> = List.filled_by(64, set => u8(set)).sorted_by(set => set.count_ones())

// Takes what each coloring of one shape can use, and returns the fewest arrangements that serve
// them all. Each of those is one tile.
pub fn fewest_arrangements(usable: [Arrangements]) -> Arrangements {
  sets_by_size.first_where(set => usable.all(own => (own & set) != 0))
    else panic("some palette holds each square's colors")
}
