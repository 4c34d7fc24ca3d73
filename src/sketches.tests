// Short ways for tests to draw squares and backgrounds.

import arrays
import ./drawing { Drawing }
import ./handheld { Pixels }

// A square that begins with these colors, and is otherwise transparent.
pub fn marks(colors: [u8]) -> Pixels { arrays.filled_by(at => colors.get(at) else 0) }

pub fn mirrored(pixels: Pixels) -> Pixels {
  arrays.filled_by(at => pixels[at / 8 * 8 + 7 - at % 8])
}

pub fn upside_down(pixels: Pixels) -> Pixels {
  arrays.filled_by(at => pixels[(7 - at / 8) * 8 + at % 8])
}

// A different shape for each number below 65,536, in color 1. None is a flip of another, since only
// the top left corner is filled.
pub fn numbered_shape(number: Int) -> Pixels {
  var pixels = marks([1])
  for bit in 0..16 { pixels[8 + bit] = u8((number >> bit) & 1) }
  pixels
}

// The text of a drawing with these squares in one row. Each pin is a square and its tile number.
pub fn text_of(squares: [Pixels], pins: [(Int, Int)] = []) -> Text {
  var text = ""
  for y in 0..8 {
    for square in squares {
      for x in 0..8 { text.add("{square[y * 8 + x]} ") }
    }

    text.add("\n")
  }

  for (square, tile) in pins { text.add("pin {tile} at {square},0\n") }
  text
}

pub fn drawing_of(squares: [Pixels], pins: [(Int, Int)] = []) -> Drawing {
  drawing.parse(text_of(squares, pins))
}
