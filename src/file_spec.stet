// How the handheld reads a file, written from FORMAT.md. Only claims use this, so it shares nothing
// with the code that writes one. A pixel is named by its square and its position in that, from 0 to
// 63, both counted row by row.

// Past the end of the file this is -1, which no claim would accept as a color.
pub spec fn byte(file: [u8], at: Int) -> Int {
  if 0 <= at < file.size { Int(file[at]) } else { -1 }
}

pub spec fn word(file: [u8], at: Int) -> Int { byte(file, at) + 256 * byte(file, at + 1) }

pub spec fn columns(file: [u8]) -> Int { word(file, 4) }
pub spec fn rows(file: [u8]) -> Int { word(file, 6) }
pub spec fn tile_count(file: [u8]) -> Int { word(file, 8) }
pub spec fn palette_count(file: [u8]) -> Int { word(file, 10) }

pub spec fn tiles_start(file: [u8]) -> Int { 12 + 4 * palette_count(file) }
pub spec fn map_start(file: [u8]) -> Int { tiles_start(file) + 16 * tile_count(file) }

pub spec fn entry(file: [u8], square: Int) -> Int { word(file, map_start(file) + 2 * square) }
pub spec fn tile_number(file: [u8], square: Int) -> Int { entry(file, square) % 0x400 }
pub spec fn flip_bits(file: [u8], square: Int) -> Int { entry(file, square) / 0x400 % 4 }
pub spec fn palette_number(file: [u8], square: Int) -> Int { entry(file, square) / 0x1000 }

pub spec fn palette_color(file: [u8], palette: Int, slot: Int) -> Int {
  byte(file, 12 + 4 * palette + slot)
}

pub spec fn two_bits(bits: Int, place: Int) -> Int {
  match place {
    0 => bits % 4
    1 => bits / 4 % 4
    2 => bits / 16 % 4
    else => bits / 64
  }
}

pub spec fn tile_slot(file: [u8], tile: Int, at: Int) -> Int {
  two_bits(byte(file, tiles_start(file) + 16 * tile + at / 4), at % 4)
}

// The position in a tile that a flip brings to this one.
pub spec fn source(flip: Int, at: Int) -> Int {
  x = if flip % 2 == 1 { 7 - at % 8 } else { at % 8 }
  y = if flip / 2 == 1 { 7 - at / 8 } else { at / 8 }
  y * 8 + x
}

pub spec fn slot(file: [u8], square: Int, at: Int) -> Int {
  tile_slot(file, tile_number(file, square), source(flip_bits(file, square), at))
}

pub spec fn color(file: [u8], square: Int, at: Int) -> Int {
  palette_color(file, palette_number(file, square), slot(file, square, at))
}

// The header is in range and matches the file's size, and the map names only what the file has.
pub spec fn is_well_formed(file: [u8]) -> Bool {
  file.starts_with("HBG1")
    and 1 <= tile_count(file) <= 1024
    and 1 <= palette_count(file) <= 8
    and file.size == map_start(file) + 2 * columns(file) * rows(file)
    and every square in 0..columns(file) * rows(file) {
      0 <= tile_number(file, square) < tile_count(file)
        and 0 <= palette_number(file, square) < palette_count(file)
    }
}
