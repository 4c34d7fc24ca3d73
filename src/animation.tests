import ./handheld { PaletteCount }
import ./legacy { Legacy }
import ./packer
import ./sketches { Art, FewRows, FrameSketches, Sketches, art_from, marks }

// Returns the background's file and the frames'.
fn files_for(art: Art, limit: PaletteCount = 8) -> (List<u8>, List<u8>) {
  drawing = art.drawing()
  background = packer.pack(drawing, limit)
  file = background.encode()
  (file, file_for(background, drawing, file))
}

fn tile_beginning(byte: u8) -> List<u8> { concat([[byte], List.filled(15, u8(0))]) }

test "each part of the frames file is where FORMAT.md puts it" {
  (file, frames) = files_for(Art {
    columns: 3,
    squares: [marks([7]), marks([7, 8]), marks([8])],
    pins: [(0, 0x102), (1, 3), (2, 4)],
    frames: [(0x102, marks([9])), (3, marks([])), (0x102, marks([0, 8]))],
  })

  expect file[12..16] == [0, 7, 8, 9]
  expect frames == concat([
    "HFR1",
    crc.crc32(0, file).le_bytes(),
    [2, 0],
    [3, 0, 2],
    tile_beginning(0b10_01),
    tile_beginning(0),
    [2, 1, 3],
    tile_beginning(0b01),
    tile_beginning(0b11),
    tile_beginning(0b10_00),
  ])
}

// Overwrites each animated tile as a game would, by FORMAT.md.
fn played_by_hand(file: [u8], frames: [u8], step: Int) -> List<u8> {
  var played = file.list(), at = 10
  for _ in 0..frames[8] + 256 * Int(frames[9]) {
    (tile, count) = (frames[at] + 256 * Int(frames[at + 1]), Int(frames[at + 2]))
    for place in 0..16 {
      played[12 + 4 * Int(file[10]) + 16 * tile + place] =
        frames[at + 3 + 16 * (step % count) + place]
    }

    at += 3 + 16 * count
  }

  expect at == frames.size
  played
}

test "at every step, the old unpacker shows what was drawn" (
  sketches: Sketches,
  rows: FewRows,
  added: FrameSketches,
  limit: PaletteCount,
) {
  art = art_from(sketches, rows).with_frames(added).within_three_colors()
  (file, frames) = files_for(art, limit) catch packer.DoesNotFit(_) { return }
  for step in 0..art.frames.size + 3 {
    expect Legacy.unpack(played_by_hand(file, frames, step)).pixels == art.at_step(step).pixels()
  }
}
