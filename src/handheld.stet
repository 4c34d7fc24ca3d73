// What the handheld can load. FORMAT.md describes it.

pub const side = 8  // Squares and tiles are this many pixels wide and high.
pub const area = side * side
pub const max_tiles = 1024
pub const max_palettes = 8
pub const colors_per_palette = 3  // The fourth slot is kept for transparency.
pub const transparent: u8 = 0

pub type TileNumber = Int where 0 <= it < max_tiles
pub type PaletteCount = Int where 1 <= it <= max_palettes

// A background's width or height, in squares.
pub type Extent = Int where 1 <= it <= 0xffff

// A square's color numbers, row by row.
pub type Pixels = [u8; area]
