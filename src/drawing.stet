// A background as its artist drew it, and the text that it's kept in.

import ./handheld { Extent, Pixels, TileNumber, area, colors_in, max_frames, side, transparent }
import ./rules
import ./text_spec

// Squares are numbered from 0, row by row.
pub type Drawing {
  pub readonly columns: Extent,
  pub readonly rows: Extent,
  pub readonly pixels: List<u8>,  // These are color numbers, row by row.
  pub readonly pins: Map<Size, TileNumber>,  // The keys are squares.
  pub readonly frames: Map<TileNumber, List<Pixels>>,  // These were added, so they follow frame 0.
  frame_colors: Map<TileNumber, List<u8>>,  // These are found once, since many squares share a pin.
  top_lines: List<Int>,  // This is the line of the text on which each row of squares begins.
} where pixels.size == columns * rows * side * side
  // Every pin is on a square that the drawing has, so none can be passed over.
  claim every square, _ in @pins { square < @columns * @rows }
  claim @top_lines.size == @rows
  claim every tile, added in @frames { 0 < added.size < max_frames and @pins.values().has(tile) }
  claim every tile, _ in @frame_colors { @frames.has(tile) }
  claim every tile, added in @frames {
    @frame_colors.get(tile) is some(colors) and are_colors_of(colors, added)
  }

spec fn are_colors_of(colors: [u8], frames: [Pixels]) -> Bool {
  colors.size <= 256 and colors.all_distinct(color => color) and every color: u8 {
    colors.has(color) == (color != transparent and any frame in frames { frame.has(color) })
  }
}

pub fn Drawing.square_count(self) -> Size { @columns * @rows }

pub fn Drawing.width(self) -> Size { @columns * side }

pub fn Drawing.square(self, square: Size) -> Pixels {
  require square < @square_count()
  claim every at in 0..area { result[at] == rules.drawn(self, square, at) }
  claim never panics

  left = square % @columns * side
  top = square / @columns * side
  handheld.pixels_by(at => @pixels[(top + at / side) * @width() + left + at % side])
}

pub fn Drawing.is_animated(self, square: Size) -> Bool {
  @pins.get(square) is some(tile) and @frames.has(tile)
}

// The colors that a square's palette has to hold: its own, and then any that its frames add.
pub fn Drawing.colors_of(self, square: Size) -> List<u8> {
  require square < @square_count()
  claim result.all_distinct(color => color)
  claim every color: u8 {
    result.has(color)
      == (color != transparent
        and (@square(square).has(color)
          or any frame in rules.added_frames(self, square) { frame.has(color) }))
  }

  claim if not @pins.has(square) { result == colors_in(@square(square)) }
  claim never panics
  claim terminates

  own = colors_in(@square(square))
  tile = @pins.get(square) else return own
  added = @frame_colors.get(tile) else return own
  own + added.filter(color => not own.has(color))
}

// Names a square by its column and row, as a pin does.
pub fn Drawing.name_of(self, square: Size) -> Text { "{square % @columns},{square / @columns}" }

pub fn Drawing.line_of(self, square: Size) -> Int { @top_lines[square / @columns] }

pub type Mistake =
  | bad_color(position: Int)
  | uneven_row(found: Int, expected: Int)
  | bad_pin
  | pin_outside
  | pinned_twice
  | bad_frame
  | uneven_strip(found: Int, expected: Int)
  | short_strip(height: Int)
  | not_pinned(TileNumber)
  | too_many_frames(TileNumber)
  | no_pixels
  | bad_size(width: Int, height: Int)

pub data BadDrawing { line: Int?, mistake: Mistake }

pub fn Mistake.message(self) -> Text {
  match self {
    :bad_color(position) => "item {position} isn't a color number from 0 to 255, or a dot"
    :uneven_row(found, expected) =>
      "this row has {found.with_noun("pixel", "pixels")}, but the first has {expected}"
    :bad_pin => "expected `pin TILE at COLUMN,ROW`, with a tile number from 0 to 1023"
    :pin_outside => "this pin is outside the drawing"
    :pinned_twice => "this square is already pinned"
    :bad_frame => "expected `frame TILE`, with one or more tile numbers from 0 to 1023"
    :uneven_strip(found, expected) =>
      "this row has {found.with_noun("pixel", "pixels")}, but its strip of frames needs {expected}"
    :short_strip(height) => "this strip of frames has only {height} of its {side} rows"
    :not_pinned(tile) => "tile {tile} isn't pinned, so it can't have frames"
    :too_many_frames(tile) => "tile {tile} has more than {max_frames} frames, counting frame 0"
    :no_pixels => "there are no pixels"
    :bad_size(width, height) =>
      "it's {width} by {height} pixels, but each side must be 1 to 65,535 whole squares of 8"
  }
}

type Index = Int where it >= 0

// A pin as it's written, before the drawing's size is known.
type Pin { line: Int, tile: TileNumber, column: Index, row: Index }

spec fn Pin.written(self) -> text_spec.Pin {
  text_spec.Pin { tile: @tile, column: @column, row: @row }
}

// Reads what follows the word `pin`, as in "5 at 2,1 3,1".
fn parse_pins(text: [u8], line: Int) -> List<Pin>? {
  claim (result is not none) == text_spec.are_pins(text.word_list())
  claim if result is some(pins) {
    pins.map(pin => pin.written()) == text_spec.pins_in(text.word_list())
  }

  words = text.words().list()
  if words.size < 3 or words[1] != "at" { return none }
  tile = try TileNumber.of(try words[0].parse_digits(10))

  var pins = List<Pin>()
  for word in words[2..] {
    (before, after) = word.cut(',')
    column = try before.parse_digits(10)
    row = try (try after).parse_digits(10)
    pins.push(Pin { line, tile, column, row })
  }

  pins
}

// A `frame` line, and those of its rows that have been read.
type Strip { line: Int, tiles: List<TileNumber>, rows: List<List<u8>> }

spec fn Strip.written(self) -> text_spec.Strip { text_spec.Strip { tiles: @tiles, rows: @rows } }

fn Strip.width(self) -> Int { @tiles.size * side }

spec fn Strip.is_even(self) -> Bool {
  @rows.size <= side and every row in @rows { row.size == @tiles.size * side }
}

// Reads what follows the word `frame`, as in "5 5 6".
fn parse_tiles(text: [u8]) -> List<TileNumber>? {
  claim (result is not none) == text_spec.are_tiles(text.word_list())
  claim if result is some(tiles) {
    tiles == text.word_list().map(word => text_spec.number(word))
  }

  var tiles = List<TileNumber>()
  for word in text.words() { tiles.push(try TileNumber.of(try word.parse_digits(10))) }
  if tiles.is_empty() { none } else { tiles }
}

// A strip has to have all of its rows before the next one, and before the end.
fn end_strip(strips: [Strip]) {
  claim succeeds == (strips.is_empty() or strips[strips.size - 1].rows.size >= side)

  if strips.last() is some(strip) and strip.rows.size < side {
    fail BadDrawing { line: strip.line, mistake: :short_strip(strip.rows.size) }
  }
}

fn parse_color(word: [u8]) -> u8? {
  claim (result is not none) == text_spec.is_color(word)
  claim if result is some(color) { color == text_spec.color(word) }

  if word == "." { transparent } else { u8.of(try word.parse_digits(10)) }
}

fn parse_row(text: [u8], line: Int) -> List<u8> {
  claim succeeds == every word in text.word_list() { text_spec.is_color(word) }
  claim if succeeds {
    result.size == text.word_list().size
      and every x, word in text.word_list() { result[x] == text_spec.color(word) }
  }

  var row = List<u8>()
  for word in text.words() {
    color = parse_color(word) else fail BadDrawing { line, mistake: :bad_color(row.size + 1) }
    row.push(color)
  }

  row
}

fn extent_of(pixel_count: Size) -> Extent? {
  if pixel_count % side == 0 { Extent.of(pixel_count / side) } else { none }
}

fn place_pins(pins: [Pin], columns: Extent, rows: Extent) -> Map<Size, TileNumber> {
  claim succeeds == text_spec.have_room(pins.map(pin => pin.written()), columns, rows)
  claim if succeeds {
    every square, _ in result { square < columns * rows }
  }

  claim if succeeds {
    result.size == pins.size and every at, pin in pins {
      pin.column < columns
        and pin.row < rows
        and result.key_at(at) == pin.row * columns + pin.column
        and result.value_at(at) == pin.tile
    }
  }

  var placed = Map<Size, TileNumber>()
  for pin in pins {
    if pin.column >= columns or pin.row >= rows {
      fail BadDrawing { line: pin.line, mistake: :pin_outside }
    }

    square = pin.row * columns + pin.column
    if placed.has(square) { fail BadDrawing { line: pin.line, mistake: :pinned_twice } }
    placed[square] = pin.tile
  }

  placed
}

// One square of a strip.
type Frame { line: Int, tile: TileNumber, pixels: Pixels }

spec fn Frame.written(self) -> text_spec.Frame { text_spec.Frame { tile: @tile, pixels: @pixels } }

fn Strip.frames(self) -> List<Frame> {
  proved require @is_even() and @rows.size == side
  claim result.map(frame => frame.written()) == text_spec.frames_in(@written())
  claim never panics

  List.filled_by(@tiles.size, place => Frame {
    line: @line,
    tile: @tiles[place],
    pixels: handheld.pixels_by(at => @rows[at / side][place * side + at % side]),
  })
}

fn frames_in(strips: [Strip]) -> List<Frame> {
  proved require every strip in strips { strip.is_even() and strip.rows.size == side }
  spec written = strips.map(strip => strip.written())
  claim result.map(frame => frame.written()) == text_spec.frames(written)
  claim never panics

  var frames = List<Frame>()
  for strip in strips { frames.append(strip.frames()) }

  frames
}

fn place_frames(frames: [Frame], pins: Map<Size, TileNumber>) -> Map<TileNumber, List<Pixels>> {
  spec written = frames.map(frame => frame.written())
  claim succeeds == text_spec.have_tiles(written, pins.values())
  claim if succeeds {
    text_spec.holds_frames(result, written)
      and every tile, added in result { 0 < added.size < max_frames and pins.values().has(tile) }
  }

  pinned = Set.of(pins.values())
  var placed = Map<TileNumber, List<Pixels>>()
  for at, frame in frames {
    invariant text_spec.holds_frames(placed, written[..at])
    invariant every tile, added in placed { 0 < added.size < max_frames and pinned.has(tile) }
    invariant every done in written[..at] { pins.values().has(done.tile) }

    prove written[..at + 1] == written[..at] + [frame.written()]
    prove written == written[..at + 1] + written[at + 1..]
    prove text_spec.frames_for(frame.tile, written).size
      > text_spec.frames_for(frame.tile, written[..at]).size
    if not pinned.has(frame.tile) {
      fail BadDrawing { line: frame.line, mistake: :not_pinned(frame.tile) }
    }

    edit added = placed.get_or_insert(frame.tile, [])
    added.push(frame.pixels)
    if 1 + added.size > max_frames {
      fail BadDrawing { line: frame.line, mistake: :too_many_frames(frame.tile) }
    }
  }

  placed
}

fn colors_by_tile(frames: Map<TileNumber, List<Pixels>>) -> Map<TileNumber, List<u8>> {
  claim every tile, _ in result { frames.has(tile) }
  claim every tile, added in frames {
    result.get(tile) is some(colors) and are_colors_of(colors, added)
  }

  var colors = Map<TileNumber, List<u8>>()
  for tile, added in frames {
    found = colors_in(added.flat_map(frame => colors_in(frame)))
    proof pigeonhole_in_range(found, color => Int(color), 0, 256)
    colors[tile] = found
  }

  colors
}

const byte_order_mark = "\u{feff}"

pub fn parse(text: [u8]) -> Drawing {
  claim succeeds == text_spec.is_valid(text)
  claim never panics
  claim if succeeds { text_spec.describes(text, result) }

  spec lines = text_spec.lines(text)
  var pixels = List<u8>(), pins = List<Pin>(), strips = List<Strip>(), top_lines = List<Int>()
  var width = 0, height = 0, line = 0
  for written in (text.strip_prefix(byte_order_mark) else text).split('\n') {
    invariant 0 <= line <= lines.size and _rest.remaining() == lines[line..]
    invariant pins.map(pin => pin.written()) == text_spec.pins(lines[..line])
    invariant every done in 0..line { text_spec.may_follow(lines[..done], lines[done]) }
    invariant strips.map(strip => strip.written()) == text_spec.strips(lines[..line])
    invariant every at, strip in strips {
      strip.is_even() and (strip.rows.size == side or at == strips.size - 1)
    }

    invariant height == text_spec.rows(lines[..line]).size
    invariant text_spec.holds_rows(pixels, width, text_spec.rows(lines[..line]))
    invariant top_lines.size == height.ceil_div(side)

    prove if text_spec.is_valid(text) { text_spec.may_follow(lines[..line], lines[line]) }
    line += 1
    content = written.cut('#').0.trim()
    if content.is_empty() { continue }
    if content.strip_prefix("pin") is some(rest) {
      pins.append(parse_pins(rest, line) else fail BadDrawing { line, mistake: :bad_pin })
      continue
    }

    if content.strip_prefix("frame") is some(rest) {
      end_strip(strips)
      tiles = parse_tiles(rest) else fail BadDrawing { line, mistake: :bad_frame }
      strips.push(Strip { line, tiles, rows: [] })
      continue
    }

    row = parse_row(content, line)
    if edit strips.last() is some(strip) and strip.rows.size < side {
      prove text_spec.open_strip(text_spec.strips(lines[..line - 1])) is some(open)
        and open.tiles.size == strip.tiles.size
      if row.size != strip.width() {
        fail BadDrawing { line, mistake: :uneven_strip(row.size, strip.width()) }
      }

      strip.rows.push(row)
      continue
    }

    if height == 0 { width = row.size }
    if row.size != width {
      fail BadDrawing { line, mistake: :uneven_row(row.size, width) }
    }

    if height % side == 0 { top_lines.push(line) }
    pixels.append(row)
    height += 1
  }

  prove lines[..line] == lines
  end_strip(strips)
  if height == 0 { fail BadDrawing { line: none, mistake: :no_pixels } }
  (some(columns), some(rows)) = (extent_of(width), extent_of(height))
    else fail BadDrawing { line: none, mistake: :bad_size(width, height) }

  placed = place_pins(pins, columns, rows)
  prove placed.values() == text_spec.pins(lines).map(pin => pin.tile)
  frames = place_frames(frames_in(strips), placed)
  Drawing {
    columns,
    rows,
    pixels,
    pins: placed,
    frames,
    frame_colors: colors_by_tile(frames),
    top_lines,
  }
}
