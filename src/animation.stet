// The frames of a background's animated tiles, and the bytes of their file. FORMAT.md describes it.

import crc
import ./background { Background, bytes_per_tile, tile_byte }
import ./drawing { Drawing }
import ./frames_spec
import ./handheld { Palette, Tile, TileNumber, area, max_frames, max_tiles, tile_of }
import ./rules
import ./tileset

const signature = "HFR1"
const header_size = 10

// A tile's frames, from frame 0.
data Animation { tile: TileNumber, frames: List<Tile> } where 2 <= frames.size <= max_frames

// Returns the animations in rising order of their tiles.
fn animations_of(background: Background, drawing: Drawing) -> List<Animation> {
  proved require tileset.is_faithful(background, drawing)
  claim never panics

  var palettes = Map<TileNumber, Palette>()
  for square, tile in drawing.pins {
    palettes[tile] = background.palettes[background.map[square].palette]
  }

  var animations = List<Animation>()
  for tile in 0..max_tiles {
    added = drawing.frames.get(tile) else continue
    frames = [background.tiles[tile]] + added.map(frame => tile_of(frame, palettes[tile]))
    animations.push(Animation { tile, frames })
  }

  animations
}

fn Animation.encode(self) -> List<u8> {
  var record = List<u8>()
  record.put_le16(u16(@tile))
  record.push(u8(@frames.size))
  record.append(List.filled_by(@frames.size * bytes_per_tile, at => {
    tile_byte(@frames[at / bytes_per_tile], at % bytes_per_tile)
  }))

  record
}

fn encode(animations: [Animation], checksum: u32) -> List<u8> {
  var frames = copy signature.bytes
  frames.put_le32(checksum)
  frames.put_le16(u16(animations.size))
  for animation in animations { frames.append(animation.encode()) }
  frames
}

// Returns the frames file that goes with a packed background, whose own file is `file`.
pub fn file_for(background: Background, drawing: Drawing, file: [u8]) -> List<u8> {
  proved require tileset.is_faithful(background, drawing)
  claim rules.plays_every_step(result, file, drawing)
  claim never panics

  encode(animations_of(background, drawing), crc.crc32(0, file))
}

pub type BadFrames = not_frames | another_background | missing_tile(Int)

pub fn BadFrames.message(self) -> Text {
  match self {
    :not_frames => "it isn't laid out as a frames file"
    :another_background => "these frames are for another background"
    :missing_tile(tile) => "it has frames for tile {tile}, which the background lacks"
  }
}

// An animation as it's stored. `first` is where its frame 0 begins in the file.
data Record { tile: u16, count: u8, first: Size }

spec fn are_records_of(records: [Record], frames: [u8]) -> Bool {
  every at, record in records {
    record.tile == frames_spec.tile_number(frames, at)
      and record.count == frames_spec.frame_count(frames, at)
      and record.first == frames_spec.start(frames, at) + 3
  }
}

// Returns none unless the file is laid out as FORMAT.md says.
fn records_in(frames: [u8]) -> List<Record>? {
  claim (result is not none) == frames_spec.is_well_formed(frames)
  claim if result is some(records) {
    records.size == frames_spec.record_count(frames) and are_records_of(records, frames)
  }

  claim never panics

  if not frames.starts_with(signature) { return none }
  var records = List<Record>(), at = header_size
  for _ in 0..try frames.le16(8) {
    record = Record { tile: try frames.le16(at), count: try frames.get(at + 2), first: at + 3 }
    at = record.first + Int(record.count) * bytes_per_tile
    if record.count < 2 or at > frames.size { return none }
    if records.last() is some(previous) and previous.tile >= record.tile { return none }
    records.push(record)
  }

  if at == frames.size { records } else { none }
}

// Returns a background's file with each animated tile overwritten by its frame for this step. The
// old unpacker must have accepted `file`.
pub fn play(file: [u8], frames: [u8], step: Int) -> List<u8> {
  claim succeeds == frames_spec.belong_to(frames, file)
  claim if succeeds { frames_spec.is_at_step(result, file, frames, step) }

  records = records_in(frames) else fail BadFrames.not_frames
  if frames.le32(4) != crc.crc32(0, file) { fail BadFrames.another_background }

  (tiles_start, tile_count) = background.tiles_in(file)
  var played = file.list()
  for record in records {
    if record.tile >= tile_count { fail BadFrames.missing_tile(record.tile) }
    from = record.first + step.floor_mod(record.count) * bytes_per_tile
    to = tiles_start + Int(record.tile) * bytes_per_tile
    for place in 0..bytes_per_tile { played[to + place] = frames[from + place] }
  }

  played
}
