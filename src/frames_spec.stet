// How a game reads a frames file and plays it, written from FORMAT.md. Only claims use this. In
// here, `frames` is that file, `file` is the background's, and a *record* is one animated tile.

import crc
import ./file_spec { byte, word }

pub spec fn checksum(frames: [u8]) -> Int { word(frames, 4) + 0x10000 * word(frames, 6) }

pub spec fn record_count(frames: [u8]) -> Int { word(frames, 8) }

// Each record begins where the one before it ends.
pub spec fn start(frames: [u8], record: Int) -> Int {
  if record <= 0 { return 10 }
  before = start(frames, record - 1)
  before + 3 + 16 * byte(frames, before + 2)
}

pub spec fn tile_number(frames: [u8], record: Int) -> Int { word(frames, start(frames, record)) }

pub spec fn frame_count(frames: [u8], record: Int) -> Int {
  byte(frames, start(frames, record) + 2)
}

pub spec fn frame_byte(frames: [u8], record: Int, frame: Int, place: Int) -> Int {
  byte(frames, start(frames, record) + 3 + 16 * frame + place)
}

pub spec fn frame_slot(frames: [u8], record: Int, frame: Int, at: Int) -> Int {
  file_spec.two_bits(frame_byte(frames, record, frame, at / 4), at % 4)
}

// The records fill the file, are in rising order, and each have an added frame.
pub spec fn is_well_formed(frames: [u8]) -> Bool {
  frames.starts_with("HFR1")
    and frames.size >= 10
    and frames.size == start(frames, record_count(frames))
    and every record in 0..record_count(frames) {
      frame_count(frames, record) >= 2
        and start(frames, record + 1) <= frames.size
        and every earlier in 0..record {
          tile_number(frames, earlier) < tile_number(frames, record)
        }
    }
}

// The frames have this background's checksum, and are only for tiles that it has.
pub spec fn belong_to(frames: [u8], file: [u8]) -> Bool {
  is_well_formed(frames)
    and checksum(frames) == crc.crc32_of(0, file)
    and every record in 0..record_count(frames) {
      tile_number(frames, record) < file_spec.tile_count(file)
    }
}

pub spec fn frame_at_step(step: Int, count: Int) -> Int { step.floor_mod(max(count, 1)) }

pub spec fn tile_start(file: [u8], tile: Int) -> Int { file_spec.tiles_start(file) + 16 * tile }

// `played` is the background with each animated tile overwritten by its frame for this step.
pub spec fn is_at_step(played: [u8], file: [u8], frames: [u8], step: Int) -> Bool {
  played.size == file.size
    and every record in 0..record_count(frames) {
      every place in 0..16 {
        byte(played, tile_start(file, tile_number(frames, record)) + place)
          == frame_byte(frames, record, frame_at_step(step, frame_count(frames, record)), place)
      }
    }
    and every at in 0..file.size {
      played[at] == file[at] or any record in 0..record_count(frames) {
        0 <= at - tile_start(file, tile_number(frames, record)) < 16
      }
    }
}
