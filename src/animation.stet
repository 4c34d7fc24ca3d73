// The frames of a background's animated tiles, and the bytes of their file. FORMAT.md describes it.
part proofs/animation

import crc
import ./background { Background, bytes_per_tile, tile_byte }
import ./drawing { Drawing }
import ./file_spec
import ./frames_spec
import ./handheld { Palette, Pixels, Tile, TileNumber, area, max_frames, max_tiles, tile_of }
import ./refusals
import ./rules
import ./tileset

const signature = "HFR1"
const header_size = 10

// A tile's frames, from frame 0.
data Animation { tile: TileNumber, frames: List<Tile> } where 2 <= frames.size <= max_frames

spec fn are_rising(animations: [Animation]) -> Bool {
  every at, animation in animations {
    every earlier in 0..at { animations[earlier].tile < animation.tile }
  }
}

// Through this palette, the frames after frame 0 show the ones that were added.
spec fn Animation.shows(self, added: [Pixels], palette: Palette) -> Bool {
  @frames.size == 1 + added.size and every frame, pixels in added {
    every at in 0..area {
      slot = @frames[frame + 1][at]
      palette[slot] == pixels[at] and (slot == 0) == (pixels[at] == 0)
    }
  }
}

spec fn Animation.is_faithful(self, background: Background, drawing: Drawing) -> Bool {
  background.tiles.get(@tile) == @frames[0]
    and drawing.frames.get(@tile) is some(added)
    and every square, pin in drawing.pins {
      if pin == @tile {
        background.map.get(square) is some(placement)
          and background.palettes.get(placement.palette) is some(palette)
          and @shows(added, palette)
      }
    }
}

fn animation_of(
  background: Background,
  drawing: Drawing,
  tile: TileNumber,
  square: Size,
) -> Animation {
  proved require tileset.is_faithful(background, drawing)
  proved require drawing.pins.get(square) == tile and drawing.frames.has(tile)
  claim result.tile == tile and result.is_faithful(background, drawing)
  claim never panics

  palette = background.palettes[background.map[square].palette]
  prove every frame in drawing.frames[tile] {
    every color in handheld.colors_in(frame) { palette.has(color) }
  } by {
    prove drawing.colors_of(square).has(color)
  }

  added = drawing.frames[tile].map(frame => tile_of(frame, palette))
  animation = Animation { tile, frames: [background.tiles[tile]] + added }
  prove animation.shows(drawing.frames[tile], palette)
  animation
}

fn animations_of(background: Background, drawing: Drawing) -> List<Animation> {
  proved require tileset.is_faithful(background, drawing)
  claim result.size <= max_tiles and are_rising(result)
  claim every animation in result { animation.is_faithful(background, drawing) }
  claim every tile, _ in drawing.frames {
    any animation in result { animation.tile == tile }
  }

  claim never panics

  // A pin's squares all have one palette, so any of them will do.
  var squares = Map<TileNumber, Size>()
  for square, tile in drawing.pins { squares[tile] = square }
  prove every tile, square in squares { drawing.pins.get(square) == tile }
  prove every _, tile in drawing.pins { squares.has(tile) }

  var animations = List<Animation>()
  for tile in 0..max_tiles {
    invariant every done in animations {
      done.tile < tile and done.is_faithful(background, drawing)
    }

    invariant every own, _ in drawing.frames {
      own >= tile or any done in animations { done.tile == own }
    }

    if drawing.frames.has(tile) {
      animations.push(animation_of(background, drawing, tile, squares[tile]))
    }
  }

  animations
}

fn Animation.encode(self) -> List<u8> {
  claim result.size == 3 + 16 * @frames.size and is_stored_at(self, result, 0)
  claim never panics

  var record = List<u8>()
  record.put_le16(u16(@tile))
  record.push(u8(@frames.size))
  record.append(List.filled_by(@frames.size * bytes_per_tile, at => {
    tile_byte(@frames[at / bytes_per_tile], at % bytes_per_tile)
  }))

  record
}

fn encode(animations: [Animation], checksum: u32) -> List<u8> {
  proved require animations.size <= max_tiles and are_rising(animations)
  claim frames_spec.is_well_formed(result) and frames_spec.checksum(result) == checksum
  claim frames_spec.record_count(result) == animations.size
  claim every record, animation in animations {
    is_stored_at(animation, result, frames_spec.start(result, record))
  }

  claim never panics

  var frames = copy signature.bytes
  frames.put_le32(checksum)
  frames.put_le16(u16(animations.size))
  spec header = frames
  spec var starts: List<Int> = [header_size]
  for at, animation in animations {
    invariant starts.size == at + 1
      and starts[at] == frames.size
      and are_starts(starts, animations, frames)

    // Adding records leaves the header alone.
    invariant header_size <= frames.size <= header_size + at * 4096
      and frames[..header_size] == header

    spec before = frames
    record = animation.encode()
    frames.extend(record)
    prove every done in 0..at { is_stored_at(animations[done], frames, starts[done]) } by {
      stays_stored(animations[done], [], before, record, starts[done])
    }

    // The new record is stored where the earlier ones end.
    proof stays_stored(animation, before, record, [], 0)
    spec starts = starts + [frames.size]
  }

  prove every record in 0..starts.size { frames_spec.start(frames, record) == starts[record] }

  frames
}

// Returns the frames file that goes with a packed background, whose own file is `file`.
pub fn file_for(background: Background, drawing: Drawing, file: [u8]) -> List<u8> {
  proved require tileset.is_faithful(background, drawing)
  proved require file == background.encode() and rules.all_hold(file, drawing, 8)
  claim rules.plays_every_step(result, file, drawing)
  claim if rules.keeps_zero_blank(file, drawing) and refusals.pins_no_color_to_zero(drawing, []) {
    rules.zeros_show_nothing_at_any_step(result, file)
  }

  claim never panics

  animations = animations_of(background, drawing)
  frames = encode(animations, crc.crc32(0, file))
  prove every record, animation in animations {
    frames_spec.tile_number(frames, record) == animation.tile
  }

  prove every animation in animations {
    any _, pin in drawing.pins { pin == animation.tile }
  }

  prove every record, animation in animations {
    is_drawn_record(frames, record, file, drawing)
  } by {
    is_drawn(animation, frames, record, background, file, drawing)
  }

  prove every animation in animations { animation.tile < file_spec.tile_count(file) }
  proof plays_as_drawn(frames, file, drawing)
  proof zero_stays_blank(frames, file, drawing)
  frames
}

pub type BadFrames = not_frames | another_background | missing_tile(Int)

pub fn BadFrames.message(self) -> Text {
  match self {
    :not_frames => "it isn't laid out as a frames file"
    :another_background => "these frames are for another background"
    :missing_tile(tile) => "it has frames for tile {tile}, which the background lacks"
  }
}

// An animation as it's stored. `first` is where its frame 0 begins in the file.
data Record { tile: u16, count: u8, first: Size }

spec fn are_records_of(records: [Record], frames: [u8]) -> Bool {
  every at, record in records {
    record.tile == frames_spec.tile_number(frames, at)
      and record.count == frames_spec.frame_count(frames, at)
      and record.first == frames_spec.start(frames, at) + 3
  }
}

// Returns none unless the file is laid out as FORMAT.md says.
fn records_in(frames: [u8]) -> List<Record>? {
  claim (result is not none) == frames_spec.is_well_formed(frames)
  claim if result is some(records) {
    records.size == frames_spec.record_count(frames) and are_records_of(records, frames)
  }

  claim never panics

  if not frames.starts_with(signature) { return none }
  var records = List<Record>(), at = header_size
  for _ in 0..try frames.le16(8) {
    record = Record { tile: try frames.le16(at), count: try frames.get(at + 2), first: at + 3 }
    at = record.first + Int(record.count) * bytes_per_tile
    if record.count < 2 or at > frames.size { return none }
    if records.last() is some(previous) and previous.tile >= record.tile { return none }
    records.push(record)
  }

  if at == frames.size { records } else { none }
}

// Returns a background's file with each animated tile overwritten by its frame for this step. The
// old unpacker must have accepted `file`.
pub fn play(file: [u8], frames: [u8], step: Int) -> List<u8> {
  claim succeeds == frames_spec.belong_to(frames, file)
  claim if succeeds { frames_spec.is_at_step(result, file, frames, step) }

  records = records_in(frames) else fail BadFrames.not_frames
  if frames.le32(4) != crc.crc32(0, file) { fail BadFrames.another_background }

  (tiles_start, tile_count) = background.tiles_in(file)
  var played = file.list()
  for record in records {
    if record.tile >= tile_count { fail BadFrames.missing_tile(record.tile) }
    from = record.first + step.floor_mod(record.count) * bytes_per_tile
    to = tiles_start + Int(record.tile) * bytes_per_tile
    for place in 0..bytes_per_tile { played[to + place] = frames[from + place] }
  }

  played
}
