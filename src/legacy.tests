// These tests call the real C code, in its sandbox.

import ./sketches { drawing_of, marks, numbered_shape }

// A file of one square, written by hand from FORMAT.md. Its tile begins with slots 1, 2 and 3, and
// the rest is transparent.
fn one_square(entry: u16) -> List<u8> {
  concat([
    "HBG1",
    [1, 0, 1, 0, 1, 0, 2, 0],
    [0, 10, 20, 30],
    [0, 40, 50, 60],
    [0b00_11_10_01],
    List.filled(15, u8(0)),
    entry.le_bytes(),
  ])
}

fn refusal_of(file: [u8]) -> Text? {
  _ = Legacy.unpack(file) catch e { return e.reason }
  none
}

test "the unpacker draws a tile through its palette" {
  expect Legacy.unpack(one_square(0)) == Unpacked {
    columns: 1,
    rows: 1,
    tile_count: 1,
    palette_count: 2,
    pixels: concat([[10, 20, 30], List.filled(61, u8(0))]),
  }

  expect Legacy.unpack(one_square(0x1000)).pixels[..4] == [40, 50, 60, 0]
}

test "the unpacker flips a tile either way, or both" {
  expect Legacy.unpack(one_square(0x400)).pixels[4..8] == [0, 30, 20, 10]
  expect Legacy.unpack(one_square(0x800)).pixels[56..60] == [10, 20, 30, 0]
  expect Legacy.unpack(one_square(0xc00)).pixels[60..] == [0, 30, 20, 10]
}

test "the unpacker says what's wrong with a file" {
  expect refusal_of("") == "it isn't a background file"
  expect refusal_of(one_square(0)[..37]) == "its size doesn't match its header"
  expect refusal_of(one_square(each(1, 0x2000)))
    == "its map names a tile or a palette that it lacks"

  var file = one_square(0)
  file[16] = 5
  expect refusal_of(file) == "a palette has a color in the transparent slot"
  file[10] = 9
  expect refusal_of(file) == "its header has a count that's out of range"
}

test "a damaged file is refused or drawn whole" (position: u8, byte: u8) {
  var file = one_square(0)
  file[Int(position) % file.size] = byte
  unpacked = Legacy.unpack(file) catch BadFile(_) { return }
  expect unpacked.pixels.size == 64
}

test "the packer writes the file that FORMAT.md describes" {
  expect pack(drawing_of([marks([10, 20, 30]), marks([40, 50, 60])]), 8)
    == concat(["HBG1", [2, 0, 1, 0, 1, 0, 2, 0], one_square(0)[12..], [0, 0x10]])
}

test "the packer reuses a tile, but not a flipped one" {
  drawing = drawing_of([marks([1]), marks([0, 0, 0, 0, 0, 0, 0, 1]), marks([1])])
  unpacked = Legacy.unpack(pack(drawing, 8))
  expect unpacked.pixels == drawing.pixels and unpacked.tile_count == 2
}

test "the packer keeps a pinned tile's number to itself" {
  file = pack(drawing_of(List.filled(4, marks([1])), [(1, 0), (2, 5), (3, 0)]), 8)
  expect file.last_items(8) == [1, 0, 0, 0, 5, 0, 0, 0]
  expect Legacy.unpack(file).tile_count == 6
}

test "the packer stops at the first square that it can't fit" {
  expect pack(drawing_of([marks([1]), marks([1, 2, 3, 4])]), 8) fails GaveUp {
    square: 1,
    reason: "too many colors",
  }

  expect pack(drawing_of([marks([1, 2]), marks([3, 4])]), 1) fails GaveUp {
    square: 1,
    reason: "out of palettes",
  }

  expect pack(drawing_of([marks([1]), marks([2])], [(0, 7), (1, 7)]), 8) fails GaveUp {
    square: 1,
    reason: "pinned squares differ",
  }

  expect pack(drawing_of(List.filled_by(1025, numbered_shape)), 8) fails GaveUp {
    square: 1024,
    reason: "out of tiles",
  }
}
