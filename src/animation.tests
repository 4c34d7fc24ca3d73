import ./handheld { PaletteCount }
import ./legacy { Legacy }
import ./packer
import ./sketches { Art, FewRows, FrameSketches, Sketches, art_from, blank_square, marks }

// Returns the background's file and the frames'.
fn files_for(art: Art, limit: PaletteCount = 8) -> (List<u8>, List<u8>) {
  drawing = art.drawing()
  background = packer.pack(drawing, limit, blank_zero: false)
  file = background.encode()
  (file, file_for(background, drawing, file))
}

fn tile_beginning(byte: u8) -> List<u8> { concat([[byte], List.filled(15, u8(0))]) }

test "each part of the frames file is where FORMAT.md puts it" {
  (file, frames) = files_for(Art {
    columns: 3,
    squares: [marks([7]), marks([7, 8]), marks([8])],
    pins: [(0, 0x102), (1, 3), (2, 4)],
    frames: [(0x102, marks([9])), (3, blank_square), (0x102, marks([0, 8]))],
  })

  expect file[12..16] == [0, 7, 8, 9]
  expect frames == concat([
    "HFR1",
    crc.crc32(0, file).le_bytes(),
    [2, 0],
    [3, 0, 2],
    tile_beginning(0b10_01),
    tile_beginning(0),
    [2, 1, 3],
    tile_beginning(0b01),
    tile_beginning(0b11),
    tile_beginning(0b10_00),
  ])
}

// Overwrites each animated tile as a game would, by FORMAT.md.
fn played_by_hand(file: [u8], frames: [u8], step: Int) -> List<u8> {
  var played = file.list(), at = 10
  for _ in 0..frames[8] + 256 * Int(frames[9]) {
    (tile, count) = (frames[at] + 256 * Int(frames[at + 1]), Int(frames[at + 2]))
    for place in 0..16 {
      played[12 + 4 * Int(file[10]) + 16 * tile + place] =
        frames[at + 3 + 16 * (step % count) + place]
    }

    at += 3 + 16 * count
  }

  expect at == frames.size
  played
}

test "at every step, the old unpacker shows what was drawn" (
  sketches: Sketches,
  rows: FewRows,
  added: FrameSketches,
  limit: PaletteCount,
) {
  art = art_from(sketches, rows).with_frames(added).within_three_colors()
  (file, frames) = files_for(art, limit) catch packer.DoesNotFit(_) { return }
  for step in 0..art.frames.size + 3 {
    played = played_by_hand(file, frames, step)
    expect Legacy.unpack(played).pixels == art.at_step(step).pixels()
    expect play(file, frames, step) == played
  }
}

test "each tile wraps around at its own count, up to 255 frames" {
  long = List.filled_by(254, frame => (1023, sketches.painted_shape(frame + 1, [1, 2])))
  art = Art {
    columns: 3,
    squares: [blank_square, marks([5]), marks([5])],
    pins: [(0, 1023), (1, 0)],
    frames: long + [(0, marks([0, 6]))],
  }

  (file, frames) = files_for(art)
  for step in [0, 1, 254, 255, 256, -1, Int.max_value(), Int.min_value()] {
    expect Legacy.unpack(play(file, frames, step)).pixels == art.at_step(step).pixels()
  }
}

// A frames file with this background's checksum. Each record is a tile and its count of frames.
fn written_for(file: [u8], records: [(u16, u8)]) -> List<u8> {
  var frames = concat(["HFR1", crc.crc32(0, file).le_bytes(), u16(records.size).le_bytes()])
  for (tile, count) in records {
    frames.append(concat([tile.le_bytes(), [count], List.filled(16 * Int(count), u8(0))]))
  }

  frames
}

fn three_tiles() -> List<u8> {
  files_for(Art { columns: 1, squares: [marks([1])], pins: [(0, 2)] }).0
}

test "frames that aren't laid out as they should be are refused" {
  file = three_tiles()
  good = written_for(file, [(0, 2), (2, 3)])
  expect play(file, written_for(file, []), 1) == file and play(file, good, 0) != file

  var bad = List.filled_by(good.size, size => good[..size].list())
  bad.append([concat([good, [0]]), concat(["HBG1", good[4..]])])
  for count in [1, 3] { bad.push(concat([good[..8], [u8(count)], good[9..]])) }
  wrong: List<List<(u16, u8)>> = [[(0, 0)], [(0, 1)], [(2, 2), (0, 2)], [(1, 2), (1, 2)]]
  for records in wrong { bad.push(written_for(file, records)) }
  for frames in bad { expect play(file, frames, 0) fails BadFrames.not_frames }
}

test "frames for a missing tile or another background are refused" {
  file = three_tiles()
  tile: u16 = each(3, 1024, 65_535)
  expect play(file, written_for(file, [(0, 2), (tile, 2)]), 0) fails BadFrames.missing_tile(tile)
  expect play(file, written_for("other", [(each(0, 3), 2)]), 0) fails BadFrames.another_background
}

test "damaged frames are refused or played, and never panic" (position: u8, byte: u8) {
  file = three_tiles()
  var frames = written_for(file, [(0, 2), (2, 3)])
  frames[Int(position) % frames.size] = byte
  played = play(file, frames, 1) catch BadFrames(_) { return }
  expect Legacy.unpack(played).pixels.size == 64
}
