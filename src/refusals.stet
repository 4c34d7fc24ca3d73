// The only grounds on which a drawing may be refused, stated of its pixels, pins and frames. Only
// claims use these.

import ./drawing { Drawing }
import ./handheld { Palette, TileNumber }
import ./rules { added_frames, drawn }

// The palette has every color of the square, and of its frames.
pub spec fn can_show(palette: Palette, drawing: Drawing, square: Size) -> Bool {
  every at in 0..64 {
    any color in palette { color == drawn(drawing, square, at) }
  }
    and every frame in added_frames(drawing, square) {
      every color in frame { palette.has(color) }
    }
}

pub spec fn can_show_the_rest(palettes: [Palette], drawing: Drawing, left_out: [Size]) -> Bool {
  every square in 0..drawing.columns * drawing.rows {
    left_out.has(square) or any palette in palettes { can_show(palette, drawing, square) }
  }
}

// Some choice of no more than `limit` palettes can show every square but those that are left out.
pub spec fn colors_fit(drawing: Drawing, limit: Int, left_out: [Size]) -> Bool {
  any palettes: List<Palette> {
    palettes.size <= limit and can_show_the_rest(palettes, drawing, left_out)
  }
}

pub spec fn are_alike(drawing: Drawing, first: Int, second: Int) -> Bool {
  every at in 0..64 { drawn(drawing, first, at) == drawn(drawing, second, at) }
}

pub spec fn pins_are_alike(drawing: Drawing, left_out: [Size]) -> Bool {
  every first, pin in drawing.pins {
    every second, other_pin in drawing.pins {
      if pin == other_pin and not left_out.has(first) and not left_out.has(second) {
        are_alike(drawing, first, second)
      }
    }
  }
}

pub spec fn is_pinned(number: Int, pins: Map<Size, TileNumber>) -> Bool {
  any _, pin in pins { pin == number }
}

pub spec fn unpinned_numbers(pins: Map<Size, TileNumber>) -> Int {
  range_list(0, 1024).count(number => not is_pinned(number, pins))
}

// None of these squares is pinned, and no two are alike.
pub spec fn are_all_different(squares: [Size], drawing: Drawing) -> Bool {
  every at, square in squares {
    square < drawing.columns * drawing.rows
      and not drawing.pins.has(square)
      and every earlier in 0..at { not are_alike(drawing, squares[earlier], square) }
  }
}

// There are more different squares than the pins leave numbers for.
pub spec fn has_too_many_squares(drawing: Drawing) -> Bool {
  any squares: List<Size> {
    squares.size > unpinned_numbers(drawing.pins) and are_all_different(squares, drawing)
  }
}

pub spec fn has_to_pack(drawing: Drawing, limit: Int) -> Bool {
  colors_fit(drawing, limit, [])
    and pins_are_alike(drawing, [])
    and not has_too_many_squares(drawing)
}
