import ./handheld { flipped }
import ./legacy { Legacy }

test "each part of the file is where FORMAT.md puts it" {
  var tile = handheld.blank_tile
  tile[0] = 1
  tile[63] = 2
  background = Background {
    columns: 2,
    rows: 1,
    palettes: [[0, 7, 0, 0], [0, 4, 5, 6]],
    tiles: Map.of_pairs([(1, tile)]),
    map: [
      Placement { tile: 1, flip: :left_right, palette: 0 },
      Placement { tile: 1, flip: :top_bottom, palette: 1 },
    ],
  }

  expect background.encode() == concat([
    "HBG1",
    [2, 0, 1, 0, 2, 0, 2, 0],
    [0, 7, 0, 0, 0, 4, 5, 6],
    List.filled(16, u8(0)),
    [0x01],
    List.filled(14, u8(0)),
    [0x80],
    [0x01, 0x04, 0x01, 0x18],
  ])
}

test "the old unpacker draws any tile as it was placed" (
  tile: Tile,
  placement: Placement,
  colors: [u8; 3],
) {
  palette: Palette = [0, colors[0], colors[1], colors[2]]
  var palettes: List<Palette> = List.filled(placement.palette, [0; 4])
  palettes.push(palette)
  background = Background {
    columns: 1,
    rows: 1,
    palettes,
    tiles: Map.of_pairs([(placement.tile, tile)]),
    map: [placement],
  }

  expect Legacy.unpack(background.encode()).pixels
    == flipped(tile, placement.flip).map(slot => palette[slot])
}
