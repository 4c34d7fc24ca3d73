// What a drawing's text means, written from README.md. Only claims use this, and it calls none of
// the code in drawing.stet.

import ./drawing { Drawing }

pub spec fn lines(text: [u8]) -> List<List<u8>> {
  (text.strip_prefix("\u{feff}") else text).parts('\n')
}

// A line without its comment, or the spaces at its ends.
pub spec fn content(line: [u8]) -> [u8] { line.cut('#').0.trim() }

pub spec fn is_pin_line(line: [u8]) -> Bool { content(line).starts_with("pin") }

pub spec fn is_row(line: [u8]) -> Bool { content(line).size > 0 and not is_pin_line(line) }

// For anything but a number this is -1, which is no color, tile, column or row.
pub spec fn number(word: [u8]) -> Int { word.parse_digits(10) else -1 }

pub spec fn color(word: [u8]) -> Int {
  if word == "." { 0 } else { number(word) }
}

// Each row of pixels, as a list of its words.
pub spec fn rows(lines: [List<u8>]) -> List<List<List<u8>>> {
  lines.filter(line => is_row(line)).map(line => content(line).word_list())
}

pub spec data Pin { tile: Int, column: Int, row: Int }

// The words that follow `pin` are the tile, `at`, and then one or more places.
pub spec fn is_pin_list(words: [List<u8>]) -> Bool { words.size >= 3 and words[1] == "at" }

pub spec fn pin_at(tile: [u8], place: [u8]) -> Pin {
  (column, row) = place.cut(',')
  Pin { tile: number(tile), column: number(column), row: number(row else []) }
}

pub spec fn pins_in(words: [List<u8>]) -> List<Pin> {
  if is_pin_list(words) { words[2..].map(place => pin_at(words[0], place)) } else { [] }
}

pub spec fn pin_words(line: [u8]) -> List<List<u8>> {
  (content(line).strip_prefix("pin") else []).word_list()
}

pub spec fn pins(lines: [List<u8>]) -> List<Pin> {
  lines.flat_map(line => pins_in(pin_words(line)))
}

pub spec fn holds_rows(pixels: [u8], width: Int, written: [List<List<u8>>]) -> Bool {
  pixels.size == written.size * width and every y, row in written {
    row.size == width and every x, word in row { pixels[y * width + x] == color(word) }
  }
}

// The drawing has each pin that was written, on a square of its own, and no others.
pub spec fn has_pins(drawing: Drawing, written: [Pin]) -> Bool {
  drawing.pins.size == written.size and every at, pin in written {
    0 <= pin.column < drawing.columns
      and 0 <= pin.row < drawing.rows
      and drawing.pins.key_at(at) == pin.row * drawing.columns + pin.column
      and drawing.pins.value_at(at) == pin.tile
  }
}

pub spec fn describes(text: [u8], drawing: Drawing) -> Bool {
  holds_rows(drawing.pixels, drawing.columns * 8, rows(lines(text)))
    and has_pins(drawing, pins(lines(text)))
}

pub spec fn is_color(word: [u8]) -> Bool { 0 <= color(word) <= 255 }

pub spec fn is_side(pixel_count: Int) -> Bool {
  pixel_count % 8 == 0 and 1 <= pixel_count / 8 <= 65_535
}

pub spec fn is_readable(pin: Pin) -> Bool {
  0 <= pin.tile < 1024 and pin.column >= 0 and pin.row >= 0
}

pub spec fn are_pins(words: [List<u8>]) -> Bool {
  is_pin_list(words) and every pin in pins_in(words) { is_readable(pin) }
}

// Each pin is inside the drawing, and no square has two.
pub spec fn have_room(written: [Pin], columns: Int, rows: Int) -> Bool {
  every pin in written { pin.column < columns and pin.row < rows }
    and written.all_distinct(pin => (pin.column, pin.row))
}

// The text has no mistakes.
pub spec fn is_valid(text: [u8]) -> Bool {
  written = rows(lines(text))
  is_side(written.size)
    and is_side(written[0].size)
    and every row in written {
      row.size == written[0].size and every word in row { is_color(word) }
    }
    and every line in lines(text) {
      if is_pin_line(line) { are_pins(pin_words(line)) }
    }
    and have_room(pins(lines(text)), written[0].size / 8, written.size / 8)
}
