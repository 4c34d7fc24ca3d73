// A packed background, and the bytes of its file. FORMAT.md describes them.

import ./file_spec
import ./handheld { Extent, Flip, Palette, Tile, TileNumber, area, max_palettes, max_tiles }

pub type PaletteNumber = Int where 0 <= it < max_palettes

// What the map says about one square.
pub data Placement { tile: TileNumber, flip: Flip, palette: PaletteNumber }

pub data Background {
  columns: Extent,
  rows: Extent,
  palettes: List<Palette>,
  tiles: Map<TileNumber, Tile>,  // A high pin leaves a gap, which is written as blank tiles.
  map: List<Placement>,
}

pub const bytes_per_tile = 16

// The number of tiles in the file, including those that fill gaps.
pub fn Background.tile_count(self) -> Int {
  claim 0 <= result <= max_tiles
  claim every number, _ in @tiles { number < result }
  claim result == 0 or any number, _ in @tiles { number == result - 1 }

  var count = 0
  for number, _ in @tiles { count = max(count, number + 1) }
  count
}

// Every square is placed, with a tile and a palette that exist.
pub spec fn Background.is_complete(self) -> Bool {
  @palettes.size <= max_palettes and @map.size == @columns * @rows and every placement in @map {
    @tiles.has(placement.tile) and placement.palette < @palettes.size
  }
}

pub fn tile_byte(tile: Tile, place: Size) -> u8 {
  require place < bytes_per_tile
  claim every pixel in 0..4 { file_spec.two_bits(result, pixel) == tile[place * 4 + pixel] }

  at = place * 4
  tile[at] + tile[at + 1] * 4 + tile[at + 2] * 16 + tile[at + 3] * 64
}

fn Placement.bits(self) -> u16 { u16(@tile + Int(@flip) * 0x400 + @palette * 0x1000) }

pub fn Background.encode(self) -> List<u8> {
  proved require @is_complete()
  claim file_spec.is_well_formed(result)
  claim file_spec.columns(result) == @columns and file_spec.rows(result) == @rows
  claim file_spec.palette_count(result) == @palettes.size
  claim every number, palette in @palettes {
    every slot in 0..4 {
      file_spec.palette_color(result, number, slot) == palette[slot]
    }
  }

  claim every number, tile in @tiles {
    every at in 0..area { file_spec.tile_slot(result, number, at) == tile[at] }
  }

  claim if (@tiles.get(0) else handheld.blank_tile) == handheld.blank_tile {
    every at in 0..bytes_per_tile {
      file_spec.byte(result, file_spec.tiles_start(result) + at) == 0
    }
  }

  claim every square, placement in @map {
    file_spec.tile_number(result, square) == placement.tile
      and file_spec.flip_bits(result, square) == Int(placement.flip)
      and file_spec.palette_number(result, square) == placement.palette
  }

  tile_count = @tile_count()
  var file = copy "HBG1".bytes
  file.put_le16(u16(@columns))
  file.put_le16(u16(@rows))
  file.put_le16(u16(tile_count))
  file.put_le16(u16(@palettes.size))
  file.append(List.filled_by(@palettes.size * 4, at => @palettes[at / 4][at % 4]))
  file.append(List.filled_by(tile_count * bytes_per_tile, at => {
    tile_byte(@tiles.get(at / bytes_per_tile) else handheld.blank_tile, at % bytes_per_tile)
  }))

  file.append(List.filled_by(@map.size * 2, at => @map[at / 2].bits().le_bytes()[at % 2]))
  file
}

// Returns where a file's tiles begin, and how many it has. The old unpacker must have accepted it.
pub fn tiles_in(file: [u8]) -> (Int, Int) {
  claim result == (file_spec.tiles_start(file), file_spec.tile_count(file))

  (some(tile_count), some(palette_count)) =
    (file.le16(8), file.le16(10)) else panic("a background has a header")
  (12 + 4 * Int(palette_count), tile_count)
}
