// A packed background, and the bytes of its file. FORMAT.md describes them.

import ./handheld { Extent, Flip, Palette, Tile, TileNumber, area, max_palettes }

pub type PaletteNumber = Int where 0 <= it < max_palettes

// What the map says about one square.
pub data Placement { tile: TileNumber, flip: Flip, palette: PaletteNumber }

pub data Background {
  columns: Extent,
  rows: Extent,
  palettes: List<Palette>,
  tiles: Map<TileNumber, Tile>,  // A high pin leaves a gap, which is written as blank tiles.
  map: List<Placement>,
}

const blank: Tile = [0; area]

// The number of tiles in the file, including those that fill gaps.
pub fn Background.tile_count(self) -> Int {
  var count = 0
  for number, _ in @tiles { count = max(count, number + 1) }
  count
}

fn tile_bytes(tile: Tile) -> List<u8> {
  List.filled_by(area / 4, byte => {
    at = byte * 4
    tile[at] + tile[at + 1] * 4 + tile[at + 2] * 16 + tile[at + 3] * 64
  })
}

fn Placement.bits(self) -> u16 { u16(@tile + Int(@flip) * 0x400 + @palette * 0x1000) }

pub fn Background.encode(self) -> List<u8> {
  tile_count = @tile_count()
  var file = copy "HBG1".bytes
  file.put_le16(u16(@columns))
  file.put_le16(u16(@rows))
  file.put_le16(u16(tile_count))
  file.put_le16(u16(@palettes.size))
  for palette in @palettes { file.extend(palette) }
  for number in 0..tile_count { file.append(tile_bytes(@tiles.get(number) else blank)) }
  for placement in @map { file.put_le16(placement.bits()) }
  file
}
