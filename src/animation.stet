// The frames of a background's animated tiles, and the bytes of their file. FORMAT.md describes it.

import crc
import ./background { Background, bytes_per_tile, tile_byte }
import ./drawing { Drawing }
import ./handheld { Palette, Tile, TileNumber, area, max_frames, max_tiles, tile_of }
import ./rules
import ./tileset

const signature = "HFR1"

// A tile's frames, from frame 0.
data Animation { tile: TileNumber, frames: List<Tile> } where 2 <= frames.size <= max_frames

// Returns the animations in rising order of their tiles.
fn animations_of(background: Background, drawing: Drawing) -> List<Animation> {
  proved require tileset.is_faithful(background, drawing)
  claim never panics

  var palettes = Map<TileNumber, Palette>()
  for square, tile in drawing.pins {
    palettes[tile] = background.palettes[background.map[square].palette]
  }

  var animations = List<Animation>()
  for tile in 0..max_tiles {
    added = drawing.frames.get(tile) else continue
    frames = [background.tiles[tile]] + added.map(frame => tile_of(frame, palettes[tile]))
    animations.push(Animation { tile, frames })
  }

  animations
}

fn Animation.encode(self) -> List<u8> {
  var record = List<u8>()
  record.put_le16(u16(@tile))
  record.push(u8(@frames.size))
  record.append(List.filled_by(@frames.size * bytes_per_tile, at => {
    tile_byte(@frames[at / bytes_per_tile], at % bytes_per_tile)
  }))

  record
}

fn encode(animations: [Animation], checksum: u32) -> List<u8> {
  var frames = copy signature.bytes
  frames.put_le32(checksum)
  frames.put_le16(u16(animations.size))
  for animation in animations { frames.append(animation.encode()) }
  frames
}

// Returns the frames file that goes with a packed background, whose own file is `file`.
pub fn file_for(background: Background, drawing: Drawing, file: [u8]) -> List<u8> {
  proved require tileset.is_faithful(background, drawing)
  claim rules.plays_every_step(result, file, drawing)
  claim never panics

  encode(animations_of(background, drawing), crc.crc32(0, file))
}
