// Returns the text of a drawing whose pixels are numbered in reading order.
fn numbered(width: Int, height: Int) -> Text {
  var text = ""
  for y in 0..height {
    text.add(List.filled_by(width, x => "{(y * width + x) % 256}").join(" ") + "\n")
  }

  text
}

test "a drawing is cut into squares, row by row" {
  drawing = parse(numbered(16, 16))
  expect drawing.columns == 2 and drawing.rows == 2
  expect drawing.square(1)[..9] == [8, 9, 10, 11, 12, 13, 14, 15, 24]
  expect drawing.square(2)[0] == 128 and drawing.square(3)[63] == 255
  expect drawing.name_of(2) == "0,1" and drawing.line_of(2) == 9
}

test "dots, comments, blank lines and Windows' text files are read" {
  drawing = parse("\u{feff}# sky\r\n\r\n" + " . 0\t7 007 . . . 255  # row\r\n".repeat(8))
  expect drawing.pixels[56..] == [0, 0, 7, 7, 0, 0, 0, 255]
  expect drawing.line_of(0) == 3
}

test "pins may come anywhere, and name several squares" {
  drawing = parse("pin 1023 at 2,0 0,1\n" + numbered(24, 16) + "pin 0 at 2,1")
  expect drawing.pins.into_list() == [(2, 1023), (3, 1023), (5, 0)]
}

test "a mistake in the pixels is reported with its line" {
  expect parse(
    "\n1 2 " + each("256", "-1", "+1", "x", "..", "99999999999999999999")
  ) fails BadDrawing { line: some(2), mistake: :bad_color(3) }
  expect parse("1 2\n1 2 3") fails BadDrawing { line: some(2), mistake: :uneven_row(3, 2) }
}

test "a drawing has to be made of whole squares" {
  expect parse("# nothing") fails BadDrawing { line: none, mistake: :no_pixels }
  expect parse(numbered(9, 8)) fails BadDrawing { line: none, mistake: :bad_size(9, 8) }
  expect parse(numbered(8, 7)) fails BadDrawing { line: none, mistake: :bad_size(8, 7) }
  expect extent_of(8 * 65_535) == 65_535 and extent_of(8 * 65_536) is none
}

test "a mistake in a pin is reported with its line" {
  square = numbered(8, 8)
  expect parse(
    square + each("pin", "pin 1 at", "pin 1 on 0,0", "pin 1024 at 0,0", "pin 1 at 0")
  ) fails BadDrawing { line: some(9), mistake: :bad_pin }
  expect parse(
    square + "pin 1 at " + each("1,0", "0,1", "9223372036854775807,0")
  ) fails BadDrawing { line: some(9), mistake: :pin_outside }
  expect parse(square + "pin 1 at 0,0\npin 2 at 0,0") fails BadDrawing {
    line: some(10),
    mistake: :pinned_twice,
  }
}

test "damaged text is read or refused, and never panics" (position: u16, byte: u8?) {
  var text = copy ("pin 3 at 1,0  # flag\n" + numbered(16, 8)).bytes
  at = Int(position) % text.size
  if byte is some(new) { text[at] = new } else { text.truncate(at) }
  _ = parse(text) catch BadDrawing(_) { return }
}
