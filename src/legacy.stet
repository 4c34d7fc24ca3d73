// The community's older tools, which are written in C and kept in legacy/. legacy.c calls them.

import ./drawing { Drawing }
import ./handheld { PaletteCount, area, max_tiles }

// What the old unpacker makes of a file.
pub data Unpacked {
  columns: u16,  // The size is in squares.
  rows: u16,
  tile_count: u16,
  palette_count: u16,
  pixels: List<u8>,  // These are color numbers, row by row.
}

pub fn Unpacked.matches(self, drawing: Drawing) -> Bool {
  @columns == drawing.columns and @rows == drawing.rows and @pixels == drawing.pixels
}

// Why the old unpacker refused a file.
pub data BadFile { reason: Text }

// The old packer stops at the first square that it can't fit.
pub data GaveUp { square: Size, reason: Text }

const not_pinned = -1
pub type Pin = i16 where not_pinned <= it < max_tiles

pub port Legacy {
  unpack(file: [u8]) readonly -> Unpacked fails BadFile

  // C reads these lists without looking at their sizes.
  pack(columns: u16, rows: u16, pixels: [u8], pins: [Pin], palette_limit: PaletteCount) readonly
    -> List<u8> fails GaveUp
    require pins.size == Int(columns) * rows and pixels.size == pins.size * area
}

// Returns the file that the old packer makes of a drawing.
pub fn pack(drawing: Drawing, palette_limit: PaletteCount) -> List<u8> {
  pins: List<Pin> =
    List.filled_by(drawing.square_count(), at => i16(drawing.pins.get(at) else not_pinned))
  Legacy.pack(u16(drawing.columns), u16(drawing.rows), drawing.pixels, pins, palette_limit)
}
