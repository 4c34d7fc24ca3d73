// The community's older tools, which are written in C and kept in legacy/. legacy.c calls them.

// What the old unpacker makes of a file.
pub data Unpacked {
  columns: u16,  // The size is in squares.
  rows: u16,
  tile_count: u16,
  palette_count: u16,
  pixels: List<u8>,  // These are color numbers, row by row.
}

// Why the old unpacker refused a file.
pub data BadFile { reason: Text }

pub port Legacy {
  unpack(file: [u8]) readonly -> Unpacked fails BadFile
}
