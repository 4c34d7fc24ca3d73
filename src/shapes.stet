// Works out how few tiles some squares take with given palettes, if tiles are shared between
// squares that match after a flip or a change of colors.
//
// A *shape* is a square with its colors numbered 1, 2 and 3 as they first appear, and flipped in a
// standard way. Only squares of one shape can share a tile. They do if their palettes put the
// shape's colors in the same slots, which is called an *arrangement*. There are only six of those.

import ./color_groups { Colors, has_palette, is_within }
import ./handheld {
  Flip, Palette, Pixels, Tile, area, colors_in, colors_per_palette, palette_of, tile_of,
}

// The colors that a square gives to its shape's 1, 2 and 3. A shape that's a flip of itself may
// be read in several ways, so this lists them all.
pub type Coloring = List<Colors>

// Every way to read the shape has these colors, and no others.
pub spec fn is_coloring_of(coloring: Coloring, colors: [u8]) -> Bool {
  coloring.size > 0 and every own in coloring { is_within(own, colors) and is_within(colors, own) }
}

fn turn(pixels: Pixels, flip: Flip) -> Pixels {
  claim is_within(result, pixels) and is_within(pixels, result)

  turned = handheld.pixels_by(at => pixels[flip.source(at)])
  prove every at in 0..area { turned[flip.source(at)] == pixels[at] }
  turned
}

// Numbers a flipped square's colors as they first appear.
fn reading(pixels: Pixels, flip: Flip) -> (Tile, Colors) {
  proved require colors_in(pixels).size <= colors_per_palette
  claim is_within(result.1, colors_in(pixels)) and is_within(colors_in(pixels), result.1)
  claim never panics

  turned = turn(pixels, flip)
  prove is_within(colors_in(turned), colors_in(pixels))
  prove every color in colors_in(pixels) { colors_in(turned).has(color) } by {
    prove pixels.has(color)
  }

  proof pigeonhole(colors_in(turned), color => color, colors_in(pixels))
  colors: Colors = colors_in(turned)
  (tile_of(turned, palette_of(colors)), colors)
}

pub fn shape_of(pixels: Pixels) -> (Tile, Coloring) {
  proved require colors_in(pixels).size <= colors_per_palette
  claim is_coloring_of(result.1, colors_in(pixels))
  claim never panics

  readings = Flip.all.map(flip => reading(pixels, flip)).sorted()
  shape = readings[0].0
  var coloring = readings.filter(((tile, _)) => tile == shape).map(((_, colors)) => colors)
  coloring.dedup()
  (shape, coloring)
}

// A set of arrangements, with a bit for each.
pub type Arrangements = u8 where it < 64

pub const arrangement_count = 6

// Returns the empty set if the palette lacks a color.
fn arrangement(colors: Colors, palette: Palette) -> Arrangements {
  claim (result != 0) == is_within(colors, palette)
  claim if colors.is_empty() { result == 1 }
  claim never panics

  var slots = [1, 0, 0]
  for at, color in colors { slots[at] = palette.find(color) else return 0 }

  // The first color has three slots to choose from, the second two, and the third takes what's
  // left.
  second_follows_first = slots[1] == slots[0] % 3 + 1
  1 << ((slots[0] - 1) * 2 + if second_follows_first { 1 } else { 0 })
}

pub fn arrangements_in(palette: Palette, coloring: Coloring) -> Arrangements {
  claim (result != 0) == any colors in coloring { is_within(colors, palette) }
  claim if is_coloring_of(coloring, []) { result == 1 }
  claim never panics

  var found: Arrangements = 0
  for colors in coloring { found |= arrangement(colors, palette) }
  found
}

pub fn arrangements_in_any(palettes: [Palette], coloring: Coloring) -> Arrangements {
  claim every set: Arrangements {
    ((result & set) != 0)
      == any palette in palettes { (arrangements_in(palette, coloring) & set) != 0 }
  }

  claim (result != 0) == any palette in palettes { arrangements_in(palette, coloring) != 0 }
  claim never panics

  var found: Arrangements = 0
  for palette in palettes { found |= arrangements_in(palette, coloring) }
  found
}

pub proof fn has_an_arrangement(coloring: Coloring, need: [u8], palettes: [Palette]) {
  require is_coloring_of(coloring, need) and has_palette(need, palettes)
  claim arrangements_in_any(palettes, coloring) != 0
}

pub proof fn has_every_color(coloring: Coloring, need: [u8], palette: Palette) {
  require is_coloring_of(coloring, need) and arrangements_in(palette, coloring) != 0
  claim is_within(need, palette)
}

const sets_by_size: List<Arrangements> =
  List.filled_by(64, set => Arrangements(u8(set))).sorted_by(set => set.count_ones())

// Takes what each coloring of one shape can use, and returns the fewest arrangements that serve
// them all. Each of those is one tile.
pub fn fewest_arrangements(usable: [Arrangements]) -> Arrangements {
  proved require every own in usable { own != 0 }
  claim every own in usable { (own & result) != 0 }
  claim never panics

  sets_by_size.first_where(set => usable.all(own => (own & set) != 0))
    else panic("some palette holds each square's colors")
}
