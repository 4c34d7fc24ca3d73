// The only grounds on which a drawing may be refused, stated of its pixels, pins and frames. Only
// claims use these.

import ./drawing { Drawing }
import ./handheld { Palette, TileNumber }
import ./rules { added_frames, drawn, is_transparent }

// The palette has every color of the square, and of its frames.
pub spec fn can_show(palette: Palette, drawing: Drawing, square: Size) -> Bool {
  every at in 0..64 {
    any color in palette { color == drawn(drawing, square, at) }
  }
    and every frame in added_frames(drawing, square) {
      every color in frame { palette.has(color) }
    }
}

pub spec fn can_show_the_rest(palettes: [Palette], drawing: Drawing, left_out: [Size]) -> Bool {
  every square in 0..drawing.columns * drawing.rows {
    left_out.has(square) or any palette in palettes { can_show(palette, drawing, square) }
  }
}

// Some choice of no more than `limit` palettes can show every square but those that are left out.
pub spec fn colors_fit(drawing: Drawing, limit: Int, left_out: [Size]) -> Bool {
  any palettes: List<Palette> {
    palettes.size <= limit and can_show_the_rest(palettes, drawing, left_out)
  }
}

pub spec fn are_alike(drawing: Drawing, first: Int, second: Int) -> Bool {
  every at in 0..64 { drawn(drawing, first, at) == drawn(drawing, second, at) }
}

pub spec fn pins_are_alike(drawing: Drawing, left_out: [Size]) -> Bool {
  every first, pin in drawing.pins {
    every second, other_pin in drawing.pins {
      if pin == other_pin and not left_out.has(first) and not left_out.has(second) {
        are_alike(drawing, first, second)
      }
    }
  }
}

pub spec fn is_colorless(drawing: Drawing, square: Size) -> Bool {
  is_transparent(drawing, square) and every frame in added_frames(drawing, square) {
    every color in frame { color == 0 }
  }
}

pub spec fn pins_no_color_to_zero(drawing: Drawing, left_out: [Size]) -> Bool {
  every square, pin in drawing.pins {
    if pin == 0 and not left_out.has(square) { is_colorless(drawing, square) }
  }
}

pub spec fn is_pinned(number: Int, pins: Map<Size, TileNumber>) -> Bool {
  any _, pin in pins { pin == number }
}

pub spec fn unpinned_numbers(pins: Map<Size, TileNumber>) -> Int {
  range_list(0, 1024).count(number => not is_pinned(number, pins))
}

// None of these squares is pinned, and no two are alike.
pub spec fn are_all_different(squares: [Size], drawing: Drawing) -> Bool {
  every at, square in squares {
    square < drawing.columns * drawing.rows
      and not drawing.pins.has(square)
      and every earlier in 0..at { not are_alike(drawing, squares[earlier], square) }
  }
}

// With `blank_zero`, tile 0 is taken even if none of these squares can use it.
pub spec fn numbers_needed(squares: [Size], drawing: Drawing, blank_zero: Bool) -> Int {
  needs_one_more = blank_zero
    and not is_pinned(0, drawing.pins)
    and every square in squares { not is_transparent(drawing, square) }
  if needs_one_more { squares.size + 1 } else { squares.size }
}

// There are more different squares than the pins leave numbers for.
pub spec fn has_too_many_squares(drawing: Drawing, blank_zero: Bool) -> Bool {
  any squares: List<Size> {
    numbers_needed(squares, drawing, blank_zero) > unpinned_numbers(drawing.pins)
      and are_all_different(squares, drawing)
  }
}

// With `blank_zero`, a transparent square can only lack a tile if every number is pinned.
pub spec fn may_lack_a_tile(drawing: Drawing, square: Size, blank_zero: Bool) -> Bool {
  not drawing.pins.has(square)
    and if blank_zero and is_transparent(drawing, square) { unpinned_numbers(drawing.pins) == 0 }
}

pub spec fn has_to_pack(drawing: Drawing, limit: Int, blank_zero: Bool) -> Bool {
  colors_fit(drawing, limit, [])
    and pins_are_alike(drawing, [])
    and (not blank_zero or pins_no_color_to_zero(drawing, []))
    and not has_too_many_squares(drawing, blank_zero)
}
