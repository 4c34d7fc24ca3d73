// The rules that every packed file keeps, stated of its bytes. Only claims use these.

import ./drawing { Drawing }
import ./file_spec
import ./frames_spec
import ./handheld { Pixels }

// The color that was drawn at a position in a square.
pub spec fn drawn(drawing: Drawing, square: Int, at: Int) -> Int {
  x = square % drawing.columns * 8 + at % 8
  y = square / drawing.columns * 8 + at / 8
  file_spec.byte(drawing.pixels, y * (drawing.columns * 8) + x)
}

// The frames that follow frame 0 in a square. There are none unless it's animated.
pub spec fn added_frames(drawing: Drawing, square: Size) -> List<Pixels> {
  if drawing.pins.get(square) is some(pin) { drawing.frames.get(pin) else [] } else { [] }
}

pub spec fn shows_every_pixel(file: [u8], drawing: Drawing) -> Bool {
  file_spec.columns(file) == drawing.columns
    and file_spec.rows(file) == drawing.rows
    and every square in 0..drawing.columns * drawing.rows {
      every at in 0..64 {
        file_spec.color(file, square, at) == drawn(drawing, square, at)
      }
    }
}

// A well-formed file has room for just four slots in each palette, so none can be too large.
pub spec fn fits_the_handheld(file: [u8], palette_limit: Int) -> Bool {
  file_spec.is_well_formed(file) and file_spec.palette_count(file) <= palette_limit
}

pub spec fn reserves_slot_zero(file: [u8], drawing: Drawing) -> Bool {
  every palette in 0..file_spec.palette_count(file) {
    file_spec.palette_color(file, palette, 0) == 0
  }
    and every square in 0..drawing.columns * drawing.rows {
      every at in 0..64 {
        (file_spec.slot(file, square, at) == 0) == (drawn(drawing, square, at) == 0)
      }
    }
}

// A square has a pinned number exactly when it was pinned to that, so an animation reaches all of
// its own squares, the right way up, and no others.
pub spec fn keeps_pins(file: [u8], drawing: Drawing) -> Bool {
  every square in 0..drawing.columns * drawing.rows {
    number = file_spec.tile_number(file, square)
    if drawing.pins.get(square) is some(pin) {
      number == pin and file_spec.flip_bits(file, square) == 0
    } else {
      every _, pin in drawing.pins { number != pin }
    }
  }
}

// An animation's frames are drawn for one palette, so every square that shows them has to use it.
pub spec fn gives_each_pin_one_palette(file: [u8], drawing: Drawing) -> Bool {
  every first, pin in drawing.pins {
    every second, other_pin in drawing.pins {
      if pin == other_pin {
        file_spec.palette_number(file, first) == file_spec.palette_number(file, second)
      }
    }
  }
}

// Only 0, which is also what an unused slot holds, may be in a palette twice.
pub spec fn repeats_no_color(file: [u8]) -> Bool {
  every palette in 0..file_spec.palette_count(file) {
    every slot in 0..4 {
      color = file_spec.palette_color(file, palette, slot)
      color == 0
        or every earlier in 0..slot { file_spec.palette_color(file, palette, earlier) != color }
    }
  }
}

pub spec fn all_hold(file: [u8], drawing: Drawing, palette_limit: Int) -> Bool {
  shows_every_pixel(file, drawing)
    and fits_the_handheld(file, palette_limit)
    and reserves_slot_zero(file, drawing)
    and repeats_no_color(file)
    and keeps_pins(file, drawing)
    and gives_each_pin_one_palette(file, drawing)
}

pub spec fn is_transparent(drawing: Drawing, square: Int) -> Bool {
  every at in 0..64 { drawn(drawing, square, at) == 0 }
}

// A map entry of two zero bytes is tile 0, unflipped, through palette 0.
pub spec fn zeros_show_nothing(file: [u8]) -> Bool {
  every at in 0..64 {
    file_spec.palette_color(file, 0, file_spec.tile_slot(file, 0, at)) == 0
  }
}

// `--blank-zero` stores the transparent squares as zeros, as far as `keeps_pins` lets it.
pub spec fn gets_zeros(drawing: Drawing, square: Size) -> Bool {
  if drawing.pins.get(square) is some(own) { return own == 0 }
  is_transparent(drawing, square) and every _, pin in drawing.pins { pin != 0 }
}

pub spec fn keeps_zero_blank(file: [u8], drawing: Drawing) -> Bool {
  zeros_show_nothing(file)
    and every at in 0..16 { file_spec.byte(file, file_spec.tiles_start(file) + at) == 0 }
    and every square in 0..drawing.columns * drawing.rows {
      if gets_zeros(drawing, square) { file_spec.entry(file, square) == 0 }
    }
}

// For a frame that the square lacks this is -1, which is no color.
pub spec fn drawn_in_frame(drawing: Drawing, frame: Int, square: Size, at: Int) -> Int {
  if frame == 0 { return drawn(drawing, square, at) }
  if added_frames(drawing, square).get(frame - 1) is some(pixels) {
    file_spec.byte(pixels, at)
  } else {
    -1
  }
}

// A square that isn't animated has only frame 0, so it's the same at every step.
pub spec fn drawn_at_step(drawing: Drawing, step: Int, square: Size, at: Int) -> Int {
  frame = frames_spec.frame_at_step(step, 1 + added_frames(drawing, square).size)
  drawn_in_frame(drawing, frame, square, at)
}

pub spec fn shows_step(played: [u8], drawing: Drawing, step: Int) -> Bool {
  file_spec.is_well_formed(played)
    and file_spec.columns(played) == drawing.columns
    and file_spec.rows(played) == drawing.rows
    and every square in 0..drawing.columns * drawing.rows {
      every at in 0..64 {
        color = drawn_at_step(drawing, step, square, at)
        file_spec.color(played, square, at) == color
          and (file_spec.slot(played, square, at) == 0) == (color == 0)
      }
    }
}

// The frames go with this background, and at every step the two show what was drawn for it.
pub spec fn plays_every_step(frames: [u8], file: [u8], drawing: Drawing) -> Bool {
  frames_spec.belong_to(frames, file) and every step: Int, played: List<u8> {
    if frames_spec.is_at_step(played, file, frames, step) { shows_step(played, drawing, step) }
  }
}

pub spec fn zeros_show_nothing_at_any_step(frames: [u8], file: [u8]) -> Bool {
  every step: Int, played: List<u8> {
    if frames_spec.is_at_step(played, file, frames, step) { zeros_show_nothing(played) }
  }
}
