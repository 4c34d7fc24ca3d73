import random
import ./sketches { Art, marks, strip_of }

// Returns the text of a drawing whose pixels are numbered in reading order.
fn numbered(width: Int, height: Int) -> Text {
  var text = ""
  for y in 0..height {
    text.add(List.filled_by(width, x => "{(y * width + x) % 256}").join(" ") + "\n")
  }

  text
}

test "a drawing is cut into squares, row by row" {
  drawing = parse(numbered(16, 16))
  expect drawing.columns == 2 and drawing.rows == 2
  expect drawing.square(1)[..9] == [8, 9, 10, 11, 12, 13, 14, 15, 24]
  expect drawing.square(2)[0] == 128 and drawing.square(3)[63] == 255
  expect drawing.name_of(2) == "0,1" and drawing.line_of(2) == 9
}

test "dots, comments, blank lines and Windows' text files are read" {
  drawing = parse("\u{feff}# sky\r\n\r\n" + " . 0\t7 007 . . . 255  # row\r\n".repeat(8))
  expect drawing.pixels[56..] == [0, 0, 7, 7, 0, 0, 0, 255]
  expect drawing.line_of(0) == 3
}

test "a square's line counts the comments, pins and blank lines above it" {
  band = numbered(8, 4) + "# halfway\n" + numbered(8, 4)
  drawing = parse(band + "\npin 1 at 0,0\n" + band + band)
  expect List.filled_by(3, square => drawing.line_of(square)) == [1, 12, 21]
}

test "pins may come anywhere, and name several squares" {
  drawing = parse("pin 1023 at 2,0 0,1\n" + numbered(24, 16) + "pin 0 at 2,1")
  expect drawing.pins.into_list() == [(2, 1023), (3, 1023), (5, 0)]
}

// Any colors, with about half of the squares pinned. Pins often share a number, and about half
// of them bring a frame.
fn scribble(edit rng: random.Rng, columns: Int, rows: Int) -> Art {
  var art = Art { columns, squares: [], pins: [] }
  for square in 0..columns * rows {
    colors = rng.bytes(64).map(color => if color % 7 == 1 { 0 } else { color })
    art.squares.push(sketches.marks(colors))
    if rng.chance(0.5) {
      tile = [0, 1023, rng.below(1024)][rng.below(3)]
      art.pins.push((square, tile))
      if rng.chance(0.5) { art.frames.push((tile, marks(rng.bytes(64)))) }
    }
  }

  art
}

fn pick(edit rng: random.Rng, choices: [Str]) -> Text { choices[rng.below(choices.size)] }

fn untidy_rows(edit rng: random.Rng, art: Art) -> List<List<Text>> {
  var lines = List<List<Text>>()
  for row in art.pixels().chunks(art.columns * 8) {
    lines.push(row.map(color => {
      if color == 0 and rng.chance(0.5) { "." } else { color.zero_pad(rng.below(5)) }
    }))
  }

  lines
}

// Writes a drawing in any of the ways that README.md allows.
fn untidy_text(edit rng: random.Rng, art: Art) -> Text {
  var lines = untidy_rows(edit rng, art), next = 0
  for frames in art.frames.chunks(rng.between(1, 5)) {
    strip = Art { columns: frames.size, squares: frames.map(((_, pixels)) => pixels), pins: [] }
    var words: List<Text> = ["frame"]
    for (tile, _) in frames { words.push("{tile}") }
    next = rng.between(next, min(next + 12, lines.size))
    for line in [words].list() + untidy_rows(edit rng, strip) {
      lines.insert(next, line)
      next += 1
    }
  }

  for tile, pins in art.pins.group_by(((_, tile)) => tile) {
    for some_pins in pins.chunks(rng.between(1, 3)) {
      var words: List<Text> = ["pin", "{tile}", "at"]
      for (square, _) in some_pins { words.push("{square % art.columns},{square / art.columns}") }
      lines.insert(rng.between(0, lines.size), words)
    }
  }

  var text = pick(edit rng, ["", "\u{feff}"])
  for at, words in lines {
    if at > 0 {
      text.add(pick(edit rng, ["\n", "\r\n", "\n\n", "\n \t\n", "\n# 1 2 3\n"]))
    }

    text.add(pick(edit rng, ["", "  "]) + words.join(pick(edit rng, [" ", "   ", "\t"])))
    text.add(pick(edit rng, ["", " ", "#7", " # pin 9 at 0,0"]))
  }

  text
}

type FewSquares = Int where 1 <= it <= 12

test "a drawing reads back, however it's written" (
  seed: u64,
  columns: FewSquares,
  rows: FewSquares,
) {
  var rng = random.new(seed)
  art = scribble(edit rng, columns, rows)
  drawing = parse(untidy_text(edit rng, art))
  expect drawing.columns == columns and drawing.rows == rows
  expect drawing.pixels == art.pixels()
  expect List.filled_by(columns * rows, square => drawing.square(square)) == art.squares
  expect drawing.pins.map((square, tile) => (Int(square), Int(tile))).sorted() == art.pins
  expect drawing.frames.values().sum(added => added.size) == art.frames.size
  for tile, added in drawing.frames { expect added == art.frames_added_to(tile) }
}

test "a mistake in the pixels is reported with its line" {
  expect parse(
    "\n1 2 " + each("256", "-1", "+1", "x", "..", "99999999999999999999")
  ) fails BadDrawing { line: some(2), mistake: :bad_color(3) }
  expect parse("1 2\n1 2 3") fails BadDrawing { line: some(2), mistake: :uneven_row(3, 2) }
}

test "a drawing has to be made of whole squares" {
  expect parse("# nothing") fails BadDrawing { line: none, mistake: :no_pixels }
  expect parse(numbered(9, 8)) fails BadDrawing { line: none, mistake: :bad_size(9, 8) }
  expect parse(numbered(8, 7)) fails BadDrawing { line: none, mistake: :bad_size(8, 7) }
  expect extent_of(8 * 65_535) == 65_535 and extent_of(8 * 65_536) is none
}

test "a mistake in a pin is reported with its line" {
  square = numbered(8, 8)
  expect parse(
    square + each("pin", "pin 1 at", "pin 1 on 0,0", "pin 1024 at 0,0", "pin 1 at 0")
  ) fails BadDrawing { line: some(9), mistake: :bad_pin }
  expect parse(
    square + "pin 1 at " + each("1,0", "0,1", "9223372036854775807,0")
  ) fails BadDrawing { line: some(9), mistake: :pin_outside }
  expect parse(square + "pin 1 at 0,0\npin 2 at 0,0") fails BadDrawing {
    line: some(10),
    mistake: :pinned_twice,
  }
}

test "each square of a strip is its tile's next frame, and isn't background" {
  (a, b, c, d) = (marks([1]), marks([2]), marks([3]), marks([4]))
  drawing = parse(
    strip_of([(5, a), (6, b), (5, c)])
      + numbered(16, 3)
      + strip_of([(5, d)])
      + numbered(16, 13)
      + "pin 5 at 0,0\npin 6 at 1,1\npin 7 at 1,0"
  )

  expect drawing.frames.into_list() == [(5, [a, c, d]), (6, [b])]
  expect drawing.pixels == parse(numbered(16, 3) + numbered(16, 13)).pixels
  expect drawing.line_of(0) == 10 and drawing.line_of(2) == 27
}

// This takes up nine lines.
fn pinned_square() -> Text { numbered(8, 8) + "pin 1 at 0,0\n" }

test "a mistake in a strip is reported at its frame line" {
  expect parse(
    pinned_square() + each("frame", "frame x", "frame 1 1024", "frame -1", "frame 1,1", "frames 1")
  ) fails BadDrawing { line: some(10), mistake: :bad_frame }
  expect parse(pinned_square() + "frame 1 2\n" + numbered(16, 8)) fails BadDrawing {
    line: some(10),
    mistake: :not_pinned(2),
  }

  height = each(0, 7)
  after = each("", "frame 1\n" + numbered(8, 8), "frame")
  expect parse(pinned_square() + "frame 1\n" + numbered(8, height) + after) fails BadDrawing {
    line: some(10),
    mistake: :short_strip(height),
  }
}

test "a mistake in a strip's row is reported at that row" {
  begun = pinned_square() + "frame 1 1\n" + numbered(16, 2)
  width = each(8, 15, 17)
  expect parse(begun + numbered(width, 6)) fails BadDrawing {
    line: some(13),
    mistake: :uneven_strip(width, 16),
  }

  expect parse(begun + "1 x") fails BadDrawing { line: some(13), mistake: :bad_color(2) }

  // A ninth row is background again.
  expect parse(begun + numbered(16, 7)) fails BadDrawing {
    line: some(19),
    mistake: :uneven_row(16, 8),
  }
}

test "a tile has at most 255 frames, counting frame 0" {
  full = pinned_square() + strip_of(List.filled(254, (1, marks([1]))))
  expect parse(full).frames[1].size == 254
  expect parse(full + strip_of([(1, marks([1]))])) fails BadDrawing {
    line: some(19),
    mistake: :too_many_frames(1),
  }
}

test "strips alone aren't a drawing" {
  expect parse(strip_of([(1, marks([1]))]) + "pin 1 at 0,0") fails BadDrawing {
    line: none,
    mistake: :no_pixels,
  }
}

test "damaged text is read or refused, and never panics" (position: u16, byte: u8?) {
  var text = copy ("pin 3 at 1,0  # flag\n" + numbered(16, 8) + strip_of([(3, marks([1]))])).bytes
  at = Int(position) % text.size
  if byte is some(new) { text[at] = new } else { text.truncate(at) }
  _ = parse(text) catch BadDrawing(_) { return }
}
