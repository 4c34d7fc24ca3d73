// These tests call the real C code, in its sandbox.

// A file of one square, written by hand from FORMAT.md. Its tile begins with slots 1, 2 and 3, and
// the rest is transparent.
fn one_square(entry: u16) -> List<u8> {
  concat([
    "HBG1",
    [1, 0, 1, 0, 1, 0, 2, 0],
    [0, 10, 20, 30],
    [0, 40, 50, 60],
    [0b00_11_10_01],
    List.filled(15, u8(0)),
    entry.le_bytes(),
  ])
}

fn refusal_of(file: [u8]) -> Text? {
  _ = Legacy.unpack(file) catch e { return e.reason }
  none
}

test "the unpacker draws a tile through its palette" {
  expect Legacy.unpack(one_square(0)) == Unpacked {
    columns: 1,
    rows: 1,
    tile_count: 1,
    palette_count: 2,
    pixels: concat([[10, 20, 30], List.filled(61, u8(0))]),
  }

  expect Legacy.unpack(one_square(0x1000)).pixels[..4] == [40, 50, 60, 0]
}

test "the unpacker flips a tile either way, or both" {
  expect Legacy.unpack(one_square(0x400)).pixels[4..8] == [0, 30, 20, 10]
  expect Legacy.unpack(one_square(0x800)).pixels[56..60] == [10, 20, 30, 0]
  expect Legacy.unpack(one_square(0xc00)).pixels[60..] == [0, 30, 20, 10]
}

test "the unpacker says what's wrong with a file" {
  expect refusal_of("") == "it isn't a background file"
  expect refusal_of(one_square(0)[..37]) == "its size doesn't match its header"
  expect refusal_of(one_square(each(1, 0x2000)))
    == "its map names a tile or a palette that it lacks"

  var file = one_square(0)
  file[16] = 5
  expect refusal_of(file) == "a palette has a color in the transparent slot"
  file[10] = 9
  expect refusal_of(file) == "its header has a count that's out of range"
}

test "a damaged file is refused or drawn whole" (position: u8, byte: u8) {
  var file = one_square(0)
  file[Int(position) % file.size] = byte
  unpacked = Legacy.unpack(file) catch BadFile(_) { return }
  expect unpacked.pixels.size == 64
}
