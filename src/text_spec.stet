// What a drawing's text means, written from README.md. Only claims use this, and it calls none of
// the code in drawing.stet.

import ./drawing { Drawing }
import ./handheld { Pixels, TileNumber }

pub spec fn lines(text: [u8]) -> List<List<u8>> {
  (text.strip_prefix("\u{feff}") else text).parts('\n')
}

// A line without its comment, or the spaces at its ends.
pub spec fn content(line: [u8]) -> [u8] { line.cut('#').0.trim() }

pub spec fn is_pin_line(line: [u8]) -> Bool { content(line).starts_with("pin") }

pub spec fn is_frame_line(line: [u8]) -> Bool { content(line).starts_with("frame") }

pub spec fn is_row(line: [u8]) -> Bool {
  content(line).size > 0 and not is_pin_line(line) and not is_frame_line(line)
}

// For anything but a number this is -1, which is no color, tile, column or row.
pub spec fn number(word: [u8]) -> Int { word.parse_digits(10) else -1 }

pub spec fn color(word: [u8]) -> Int {
  if word == "." { 0 } else { number(word) }
}

// The numbers on a `frame` line, and the colors in its rows.
pub spec data Strip { tiles: List<Int>, rows: List<List<Int>> }

pub spec fn frame_words(line: [u8]) -> List<List<u8>> {
  (content(line).strip_prefix("frame") else []).word_list()
}

// The last strip, if it doesn't have its eight rows yet.
pub spec fn open_strip(written: [Strip]) -> Strip? {
  if written.last() is some(strip) and strip.rows.size < 8 { strip } else { none }
}

// A `frame` line begins a strip, which takes the next eight rows.
pub spec fn strips(lines: [List<u8>]) -> List<Strip> {
  line = lines.last() else return []
  earlier = strips(lines[..lines.size - 1])
  if is_frame_line(line) {
    earlier + [Strip { tiles: frame_words(line).map(word => number(word)), rows: [] }]
  } else if is_row(line) and open_strip(earlier) is some(strip) {
    row = content(line).word_list().map(word => color(word))
    earlier.with_item_at(earlier.size - 1, Strip { tiles: strip.tiles, rows: strip.rows + [row] })
  } else {
    earlier
  }
}

// Each row of pixels that no strip takes, as a list of its words.
pub spec fn rows(lines: [List<u8>]) -> List<List<List<u8>>> {
  line = lines.last() else return []
  before = lines[..lines.size - 1]
  if is_row(line) and open_strip(strips(before)) is none {
    rows(before) + [content(line).word_list()]
  } else {
    rows(before)
  }
}

pub spec data Frame { tile: Int, pixels: List<Int> }

// Outside the strip this is -1, which is no color.
pub spec fn strip_color(strip: Strip, x: Int, y: Int) -> Int {
  (strip.rows.get(y) else []).get(x) else -1
}

pub spec fn frames_in(strip: Strip) -> List<Frame> {
  range_list(0, strip.tiles.size).map(place => Frame {
    tile: strip.tiles.get(place) else -1,
    pixels: range_list(0, 64).map(at => strip_color(strip, place * 8 + at % 8, at / 8)),
  })
}

pub spec fn frames(written: [Strip]) -> List<Frame> { written.flat_map(strip => frames_in(strip)) }

pub spec fn frames_for(tile: Int, written: [Frame]) -> List<List<Int>> {
  written.filter(frame => frame.tile == tile).map(frame => frame.pixels)
}

// Each tile has the frames that were written for it, in that order, and no others.
pub spec fn holds_frames(held: Map<TileNumber, List<Pixels>>, written: [Frame]) -> Bool {
  every tile: TileNumber { (held.get(tile) else []) == frames_for(tile, written) }
}

pub spec data Pin { tile: Int, column: Int, row: Int }

// The words that follow `pin` are the tile, `at`, and then one or more places.
pub spec fn is_pin_list(words: [List<u8>]) -> Bool { words.size >= 3 and words[1] == "at" }

pub spec fn pin_at(tile: [u8], place: [u8]) -> Pin {
  (column, row) = place.cut(',')
  Pin { tile: number(tile), column: number(column), row: number(row else []) }
}

pub spec fn pins_in(words: [List<u8>]) -> List<Pin> {
  if is_pin_list(words) { words[2..].map(place => pin_at(words[0], place)) } else { [] }
}

pub spec fn pin_words(line: [u8]) -> List<List<u8>> {
  (content(line).strip_prefix("pin") else []).word_list()
}

pub spec fn pins(lines: [List<u8>]) -> List<Pin> {
  lines.flat_map(line => pins_in(pin_words(line)))
}

pub spec fn holds_rows(pixels: [u8], width: Int, written: [List<List<u8>>]) -> Bool {
  pixels.size == written.size * width and every y, row in written {
    row.size == width and every x, word in row { pixels[y * width + x] == color(word) }
  }
}

// The drawing has each pin that was written, on a square of its own, and no others.
pub spec fn has_pins(drawing: Drawing, written: [Pin]) -> Bool {
  drawing.pins.size == written.size and every at, pin in written {
    0 <= pin.column < drawing.columns
      and 0 <= pin.row < drawing.rows
      and drawing.pins.key_at(at) == pin.row * drawing.columns + pin.column
      and drawing.pins.value_at(at) == pin.tile
  }
}

pub spec fn describes(text: [u8], drawing: Drawing) -> Bool {
  holds_rows(drawing.pixels, drawing.columns * 8, rows(lines(text)))
    and has_pins(drawing, pins(lines(text)))
    and holds_frames(drawing.frames, frames(strips(lines(text))))
}

pub spec fn is_color(word: [u8]) -> Bool { 0 <= color(word) <= 255 }

pub spec fn is_side(pixel_count: Int) -> Bool {
  pixel_count % 8 == 0 and 1 <= pixel_count / 8 <= 65_535
}

pub spec fn is_readable(pin: Pin) -> Bool {
  0 <= pin.tile < 1024 and pin.column >= 0 and pin.row >= 0
}

pub spec fn are_pins(words: [List<u8>]) -> Bool {
  is_pin_list(words) and every pin in pins_in(words) { is_readable(pin) }
}

// Each pin is inside the drawing, and no square has two.
pub spec fn have_room(written: [Pin], columns: Int, rows: Int) -> Bool {
  every pin in written { pin.column < columns and pin.row < rows }
    and written.all_distinct(pin => (pin.column, pin.row))
}

pub spec fn are_tiles(words: [List<u8>]) -> Bool {
  words.size > 0 and every word in words { 0 <= number(word) < 1024 }
}

// Each frame is for a pinned tile, and no tile has more than 255 with its frame 0.
pub spec fn have_tiles(written: [Frame], pinned: [Int]) -> Bool {
  every frame in written {
    pinned.has(frame.tile) and frames_for(frame.tile, written).size <= 254
  }
}

// A row is as wide as its strip's squares, or else as the background's first row.
pub spec fn is_next_width(before: [List<u8>], width: Int) -> Bool {
  if open_strip(strips(before)) is some(strip) {
    width == 8 * strip.tiles.size
  } else {
    rows(before).size == 0 or width == rows(before)[0].size
  }
}

// The line has no mistake, when it comes after those others.
pub spec fn may_follow(before: [List<u8>], line: [u8]) -> Bool {
  words = content(line).word_list()
  if is_pin_line(line) {
    are_pins(pin_words(line))
  } else if is_frame_line(line) {
    are_tiles(frame_words(line)) and open_strip(strips(before)) is none
  } else {
    not is_row(line)
      or (is_next_width(before, words.size) and every word in words { is_color(word) })
  }
}

// The text has no mistakes.
pub spec fn is_valid(text: [u8]) -> Bool {
  all = lines(text)
  written = rows(all)
  every at in 0..all.size { may_follow(all[..at], all[at]) }
    and open_strip(strips(all)) is none
    and is_side(written.size)
    and is_side(written[0].size)
    and have_room(pins(all), written[0].size / 8, written.size / 8)
    and have_tiles(frames(strips(all)), pins(all).map(pin => pin.tile))
}
