// What the handheld can load. FORMAT.md describes it.

import ./file_spec

pub const side = 8  // Squares and tiles are this many pixels wide and high.
pub const area = side * side
pub const max_tiles = 1024
pub const max_palettes = 8
pub const max_frames = 255        // This is for one tile, and counts frame 0.
pub const colors_per_palette = 3  // The fourth slot is kept for transparency.
pub const transparent: u8 = 0

pub type TileNumber = Int where 0 <= it < max_tiles
pub type PaletteCount = Int where 1 <= it <= max_palettes

// A background's width or height, in squares.
pub type Extent = Int where 1 <= it <= 0xffff

// A square's color numbers, row by row.
pub type Pixels = [u8; area]

pub fn pixels_by(color_at: fn(Int) -> u8) -> Pixels {
  var pixels: Pixels = [transparent; area]
  for at in 0..area { pixels[at] = color_at(at) }
  pixels
}

// Lists colors in the order that they first appear, leaving out transparency.
pub fn colors_in(pixels: [u8]) -> List<u8> {
  claim every color: u8 {
    result.has(color) == (color != transparent and pixels.has(color))
  }

  claim result.all_distinct(color => color) and result.size <= pixels.size

  var colors = List<u8>()
  for color in pixels {
    if color != transparent { colors.push_unique(color) }
  }

  colors
}

pub type Slot = u8 where it <= colors_per_palette

// A tile's slots, row by row.
pub type Tile = [Slot; area]

pub const blank_tile: Tile = [0; area]

// The color in each slot. An unused slot is transparent too.
pub type Palette = [u8; colors_per_palette + 1] where it[0] == transparent

pub spec fn has_no_repeats(palette: Palette) -> Bool {
  every slot in 0..4 {
    palette[slot] == transparent or every earlier in 0..slot { palette[earlier] != palette[slot] }
  }
}

// Puts the colors in the slots after the transparent one.
pub fn palette_of(colors: [u8]) -> Palette {
  require colors.size <= colors_per_palette
  claim every color in colors { result.has(color) }
  claim if colors.all_distinct(color => color) { has_no_repeats(result) }
  claim every at in 0..colors_per_palette { result[at + 1] == (colors.get(at) else transparent) }

  var palette: Palette = [transparent; colors_per_palette + 1]
  for at, color in colors { palette[at + 1] = color }
  palette
}

pub fn tile_of(pixels: Pixels, palette: Palette) -> Tile {
  proved require every color in colors_in(pixels) { palette.has(color) }
  claim never panics
  claim every at in 0..area {
    palette[result[at]] == pixels[at] and (result[at] == 0) == (pixels[at] == transparent)
  }

  var tile = blank_tile
  for at, color in pixels {
    prove color == palette[0] or colors_in(pixels).has(color)
    tile[at] = Slot(palette.find(color) else panic("a square's palette holds all of its colors"))
  }

  tile
}

// A flip mirrors a pixel's column, its row or both, by inverting those bits of its position. The
// cases are in the order of their numbers in the file.
pub table Flip | mask: Int {
  as_is        | 0b000_000
  left_right   | 0b000_111
  top_bottom   | 0b111_000
  both_ways    | 0b111_111
}

// Returns the position whose pixel a flip brings to this one.
pub fn Flip.source(self, at: Int) -> Int {
  require 0 <= at < area
  claim 0 <= result < area and result == file_spec.source(Int(self), at)

  at ^ @mask
}

pub fn flipped(tile: Tile, flip: Flip) -> Tile {
  // When the handheld flips it in the same way, it shows the original.
  claim every at in 0..area { result[file_spec.source(Int(flip), at)] == tile[at] }

  var turned = blank_tile
  for at in 0..area { turned[at] = tile[flip.source(at)] }
  turned
}
