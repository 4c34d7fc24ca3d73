// Short ways for tests to draw squares and backgrounds.

import ./drawing { Drawing }
import ./handheld { PaletteCount, Pixels }
import ./legacy { Legacy }

// A square that begins with these colors, and is otherwise transparent.
pub fn marks(colors: [u8]) -> Pixels { handheld.pixels_by(at => colors.get(at) else 0) }

// A square that's wholly transparent.
pub const blank_square: Pixels = [0; 64]

pub fn mirrored(pixels: Pixels) -> Pixels {
  handheld.pixels_by(at => pixels[at / 8 * 8 + 7 - at % 8])
}

pub fn upside_down(pixels: Pixels) -> Pixels {
  handheld.pixels_by(at => pixels[(7 - at / 8) * 8 + at % 8])
}

// The square as it is, and flipped in each of the three ways.
pub fn flips_of(pixels: Pixels) -> List<Pixels> {
  [pixels, mirrored(pixels), upside_down(pixels), mirrored(upside_down(pixels))]
}

// A different shape for each number below 65,536, in color 1. None is a flip of another, since only
// the top left corner is filled.
pub fn numbered_shape(number: Int) -> Pixels {
  var pixels = marks([1])
  for bit in 0..16 { pixels[8 + bit] = u8((number >> bit) & 1) }
  pixels
}

// A different shape for each number below 65,536, in these colors, of which there are one to three.
pub fn painted_shape(number: Int, colors: [u8]) -> Pixels {
  shape = numbered_shape(number)
  handheld.pixels_by(at => colors.get(at) else (shape[at] * colors[0]))
}

// A drawing as a test means it, which is what results are compared with. The squares are row by
// row, each pin is a square and its tile number, and each frame is added to the tile that it names.
pub data Art {
  columns: Int,
  squares: List<Pixels>,
  pins: List<(Int, Int)>,
  frames: List<(Int, Pixels)> = [],
}

fn Art.pixel_rows(self) -> List<List<u8>> {
  var rows = List<List<u8>>()
  for band in @squares.chunks(@columns) {
    for y in 0..8 {
      rows.push(band.flat_map(square => square[y * 8..y * 8 + 8].list()))
    }
  }

  rows
}

pub fn Art.pixels(self) -> List<u8> { @pixel_rows().flatten() }

pub fn Art.text(self) -> Text {
  var text = ""
  for row in @pixel_rows() {
    for color in row { text.add("{color} ") }
    text.add("\n")
  }

  for (square, tile) in @pins {
    text.add("pin {tile} at {square % @columns},{square / @columns}\n")
  }

  for frames in @frames.chunks(3) { text.add(strip_of(frames)) }
  text
}

// A `frame` line and its eight rows.
pub fn strip_of(frames: [(Int, Pixels)]) -> Text {
  tiles = frames.map(((tile, _)) => "{tile}").join(" ")
  "frame {tiles}\n" + text_of(frames.map(((_, pixels)) => pixels))
}

pub fn Art.frames_added_to(self, tile: Int) -> List<Pixels> {
  @frames.filter(((own, _)) => own == tile).map(((_, pixels)) => pixels)
}

pub fn Art.drawing(self) -> Drawing { drawing.parse(@text()) }

// The text of a drawing with these squares in one row.
pub fn text_of(squares: [Pixels], pins: [(Int, Int)] = []) -> Text {
  Art { columns: squares.size, squares, pins }.text()
}

pub fn drawing_of(squares: [Pixels], pins: [(Int, Int)] = []) -> Drawing {
  drawing.parse(text_of(squares, pins))
}

// Generated squares have few shapes and colors, so that they often match after a flip or a change
// of colors. The last two shapes are flips of themselves, apart from their colors.
pub type Shape = solid | corner | hook | stripes | ends
pub type Ink = u8 where it <= 6
pub type FewPins = Int where 0 <= it <= 3

pub data Sketch { shape: Shape, inks: [Ink; 3], is_mirrored: Bool, is_upside_down: Bool }

pub fn Sketch.pixels(self) -> Pixels {
  a: u8 = @inks[0]
  b: u8 = @inks[1]
  c: u8 = @inks[2]
  var pixels: Pixels = match @shape {
    :solid => [a; 64]
    :corner => marks([a, a, b])
    :hook => marks([a, b, b, c])
    :stripes => handheld.pixels_by(at => if at < 32 { a } else { b })
    :ends => marks([a, 0, 0, b, b, 0, 0, c])
  }

  if @is_mirrored { pixels = mirrored(pixels) }
  if @is_upside_down { pixels = upside_down(pixels) }
  pixels
}

pub type Sketches = List<(Sketch, FewPins?)> where it.size > 0
pub type FewRows = Int where 1 <= it <= 5

// The sketches are repeated to fill the last row. A square whose pin has been used before is drawn
// like the earlier one, as pins require.
pub fn art_from(sketches: Sketches, rows: FewRows) -> Art {
  columns = sketches.size.ceil_div(rows)
  var squares = List<Pixels>(), pins = List<(Int, Int)>(), pinned = Map<Int, Pixels>()
  for square in 0..columns * rows {
    (sketch, pin) = sketches[square % sketches.size]
    if pin is some(tile) {
      pins.push((square, tile))
      squares.push(pinned.get_or_insert(tile, sketch.pixels()))
    } else {
      squares.push(sketch.pixels())
    }
  }

  Art { columns, squares, pins }
}

pub type FrameSketches = List<(Sketch, FewPins)>

// Adds the frames whose tiles are pinned.
pub fn Art.with_frames(self, sketches: FrameSketches) -> Art {
  frames = sketches
    .filter(((_, tile)) => @pins.any(((_, pin)) => pin == tile))
    .map(((sketch, tile)) => (Int(tile), sketch.pixels()))
  Art { ..self, frames }
}

// What a square shows at each step, from frame 0.
pub fn Art.frames_of(self, square: Int) -> List<Pixels> {
  var frames: List<Pixels> = [@squares[square]]
  for (pinned, tile) in @pins {
    if pinned == square { frames.append(@frames_added_to(tile)) }
  }

  frames
}

// Leaves out each frame that would give its tile a fourth color.
pub fn Art.within_three_colors(self) -> Art {
  var art = Art { ..self, frames: [] }
  for (tile, frame) in @frames {
    (square, _) = @pins.first_where(((_, pin)) => pin == tile) else panic("frames have pins")
    pixels = (art.frames_of(square) + [frame]).flat_map(own => own.list())
    if handheld.colors_in(pixels).size <= 3 { art.frames.push((tile, frame)) }
  }

  art
}

pub fn Art.at_step(self, step: Int) -> Art {
  squares = List.filled_by(@squares.size, square => {
    frames = @frames_of(square)
    frames[step.floor_mod(frames.size)]
  })

  Art { columns: @columns, squares, pins: [] }
}

pub fn map_entries(file: [u8], art: Art) -> List<Int> {
  file.last_items(2 * art.squares.size).chunks(2).map(pair => pair[0] + 256 * Int(pair[1]))
}

// Checks a file against what was meant, and not against the drawing as it was read.
pub fn expect_rules_kept(file: [u8], art: Art, limit: PaletteCount) {
  // The old unpacker refuses a file that has a color in a transparent slot.
  unpacked = Legacy.unpack(file)
  expect unpacked.columns == art.columns and unpacked.pixels == art.pixels()
  expect unpacked.palette_count <= limit

  for palette in file[12..12 + 4 * Int(unpacked.palette_count)].chunks(4) {
    expect palette.all(color => color == 0 or palette.count(other => other == color) == 1)
  }

  entries = map_entries(file, art)
  pins = Map.of_pairs(art.pins)
  pinned = Map.of(art.pins, ((square, tile)) => (tile, entries[square]))
  for square, entry in entries {
    if pins.get(square) is some(tile) {
      // It has its number, no flip, and the same palette as the others with that pin.
      expect entry % 0x1000 == tile and pinned.get(tile) == entry
    } else {
      expect not pinned.has(entry % 0x400)
    }
  }
}
