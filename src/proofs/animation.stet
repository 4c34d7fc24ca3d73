// Why the frames that are written show what was drawn, at every step.
part of animation

// Read through the palette of each square that shows it, the record has that square's frames.
spec fn is_drawn_record(frames: [u8], record: Int, file: [u8], drawing: Drawing) -> Bool {
  every square, pin in drawing.pins {
    if pin == frames_spec.tile_number(frames, record) {
      count = frames_spec.frame_count(frames, record)
      count == 1 + rules.added_frames(drawing, square).size and every frame in 0..count {
        every at in 0..area {
          slot = frames_spec.frame_slot(frames, record, frame, at)
          color = rules.drawn_in_frame(drawing, frame, square, at)
          file_spec.palette_color(file, file_spec.palette_number(file, square), slot) == color
            and (slot == 0) == (color == 0)
        }
      }
    }
  }
}

// Just the animated tiles have records, and those have the frames that were drawn.
spec fn has_drawn_records(frames: [u8], file: [u8], drawing: Drawing) -> Bool {
  every record in 0..frames_spec.record_count(frames) {
    is_drawn_record(frames, record, file, drawing)
      and any _, pin in drawing.pins { pin == frames_spec.tile_number(frames, record) }
  }
    and every tile, _ in drawing.frames {
      any record in 0..frames_spec.record_count(frames) {
        frames_spec.tile_number(frames, record) == tile
      }
    }
}

spec fn differs_only_in_tiles(played: [u8], file: [u8]) -> Bool {
  played.size == file.size and every at in 0..file.size {
    file_spec.tiles_start(file) <= at < file_spec.map_start(file) or played[at] == file[at]
  }
}

spec fn has_same_layout(played: [u8], file: [u8]) -> Bool {
  file_spec.columns(played) == file_spec.columns(file)
    and file_spec.rows(played) == file_spec.rows(file)
    and file_spec.tile_count(played) == file_spec.tile_count(file)
    and file_spec.palette_count(played) == file_spec.palette_count(file)
    and every square in 0..file_spec.columns(file) * file_spec.rows(file) {
      file_spec.entry(played, square) == file_spec.entry(file, square)
    }
    and every palette in 0..file_spec.palette_count(file) {
      every slot in 0..4 {
        file_spec.palette_color(played, palette, slot)
          == file_spec.palette_color(file, palette, slot)
      }
    }
}

proof fn only_tiles_change(played: [u8], file: [u8], frames: [u8], step: Int) {
  require file_spec.is_well_formed(file) and frames_spec.belong_to(frames, file)
  require frames_spec.is_at_step(played, file, frames, step)
  claim has_same_layout(played, file) and file_spec.is_well_formed(played)

  prove differs_only_in_tiles(played, file)
}

proof fn shows_pixel(
  played: [u8],
  file: [u8],
  frames: [u8],
  drawing: Drawing,
  step: Int,
  square: Size,
  at: Int,
) {
  require rules.all_hold(file, drawing, 8) and has_drawn_records(frames, file, drawing)
  require frames_spec.is_at_step(played, file, frames, step) and has_same_layout(played, file)
  require square < drawing.columns * drawing.rows and 0 <= at < area
  claim file_spec.color(played, square, at) == rules.drawn_at_step(drawing, step, square, at)
  claim (file_spec.slot(played, square, at) == 0)
    == (rules.drawn_at_step(drawing, step, square, at) == 0)

  tile = file_spec.tile_number(file, square)
  source = file_spec.source(file_spec.flip_bits(file, square), at)
  place = frames_spec.tile_start(file, tile) + source / 4
  prove file_spec.entry(played, square) == file_spec.entry(file, square)
  prove 0 <= source < area and 0 <= place < file.size
  prove file_spec.slot(played, square, at)
    == file_spec.two_bits(file_spec.byte(played, place), source % 4)
  prove file_spec.color(played, square, at) == file_spec.palette_color(
    file,
    file_spec.palette_number(file, square),
    file_spec.slot(played, square, at),
  )

  // Either a record overwrites the tile, and the square is pinned to it, or the tile is as it was.
  records = range_list(0, frames_spec.record_count(frames))
  if records.first_where(each => frames_spec.tile_number(frames, each) == tile) is some(record) {
    frame = frames_spec.frame_at_step(step, frames_spec.frame_count(frames, record))
    prove drawing.pins.get(square) == tile and source == at
    prove is_drawn_record(frames, record, file, drawing)
    prove file_spec.slot(played, square, at) == frames_spec.frame_slot(frames, record, frame, at)
  } else {
    prove rules.added_frames(drawing, square).size == 0
    prove file_spec.slot(played, square, at) == file_spec.slot(file, square, at)
  }
}

proof fn plays_as_drawn(frames: [u8], file: [u8], drawing: Drawing) {
  require rules.all_hold(file, drawing, 8) and frames_spec.belong_to(frames, file)
  require has_drawn_records(frames, file, drawing)
  claim rules.plays_every_step(frames, file, drawing)

  prove every step: Int, played: List<u8> {
    if frames_spec.is_at_step(played, file, frames, step) {
      rules.shows_step(played, drawing, step)
    }
  } by {
    only_tiles_change(played, file, frames, step)
    prove every square in 0..drawing.columns * drawing.rows {
      every at in 0..64 {
        color = rules.drawn_at_step(drawing, step, square, at)
        file_spec.color(played, square, at) == color
          and (file_spec.slot(played, square, at) == 0) == (color == 0)
      }
    } by {
      shows_pixel(played, file, frames, drawing, step, square, at)
    }
  }
}

proof fn zero_is_blank_at(played: [u8], file: [u8], frames: [u8], drawing: Drawing, step: Int) {
  require rules.all_hold(file, drawing, 8) and has_drawn_records(frames, file, drawing)
  require rules.keeps_zero_blank(file, drawing) and refusals.pins_no_color_to_zero(drawing, [])
  require frames_spec.is_at_step(played, file, frames, step) and has_same_layout(played, file)
  claim rules.zeros_show_nothing(played)

  // Either a square is pinned to tile 0, and shows it as drawn, or no record overwrites that tile.
  if drawing.pins.keys().first_where(each => drawing.pins.get(each) == 0) is some(square) {
    prove file_spec.entry(played, square) == 0
    prove every at in 0..area { file_spec.tile_slot(played, 0, at) == 0 } by {
      shows_pixel(played, file, frames, drawing, step, square, at)
      prove rules.drawn_at_step(drawing, step, square, at) == 0
      prove file_spec.source(0, at) == at
    }
  } else {
    prove every record in 0..frames_spec.record_count(frames) {
      frames_spec.tile_number(frames, record) != 0
    }

    prove every at in 0..16 {
      file_spec.byte(played, file_spec.tiles_start(file) + at) == 0
    }

    prove every at in 0..area { file_spec.tile_slot(played, 0, at) == 0 }
  }
}

proof fn zero_stays_blank(frames: [u8], file: [u8], drawing: Drawing) {
  require rules.all_hold(file, drawing, 8) and frames_spec.belong_to(frames, file)
  require has_drawn_records(frames, file, drawing)
  claim if rules.keeps_zero_blank(file, drawing) and refusals.pins_no_color_to_zero(drawing, []) {
    rules.zeros_show_nothing_at_any_step(frames, file)
  }

  if rules.keeps_zero_blank(file, drawing) and refusals.pins_no_color_to_zero(drawing, []) {
    prove every step: Int, played: List<u8> {
      if frames_spec.is_at_step(played, file, frames, step) { rules.zeros_show_nothing(played) }
    } by {
      only_tiles_change(played, file, frames, step)
      zero_is_blank_at(played, file, frames, drawing, step)
    }
  }
}

// The bytes from `start` are this animation's record.
spec fn is_stored_at(animation: Animation, frames: [u8], start: Int) -> Bool {
  0 <= start
    and start + 3 + 16 * animation.frames.size <= frames.size
    and file_spec.word(frames, start) == animation.tile
    and file_spec.byte(frames, start + 2) == animation.frames.size
    and every frame, tile in animation.frames {
      every at in 0..area {
        file_spec.two_bits(file_spec.byte(frames, start + 3 + 16 * frame + at / 4), at % 4)
          == tile[at]
      }
    }
}

proof fn stays_stored(animation: Animation, before: [u8], frames: [u8], after: [u8], start: Int) {
  require is_stored_at(animation, frames, start)
  claim is_stored_at(animation, before + frames + after, before.size + start)
}

// The first few animations are stored one after another, and the last start is where they end.
spec fn are_starts(starts: [Int], animations: [Animation], frames: [u8]) -> Bool {
  starts.size > 0
    and starts.size <= animations.size + 1
    and starts[0] == 10
    and every at in 0..starts.size - 1 {
      starts[at + 1] == starts[at] + 3 + 16 * animations[at].frames.size
        and is_stored_at(animations[at], frames, starts[at])
    }
}

proof fn is_drawn(
  animation: Animation,
  frames: [u8],
  record: Int,
  background: Background,
  file: [u8],
  drawing: Drawing,
) {
  require tileset.is_faithful(background, drawing) and file == background.encode()
  require animation.is_faithful(background, drawing)
  require is_stored_at(animation, frames, frames_spec.start(frames, record))
  claim is_drawn_record(frames, record, file, drawing)

  prove every frame, tile in animation.frames {
    every at in 0..area {
      frames_spec.frame_slot(frames, record, frame, at) == tile[at]
    }
  }

  prove every square, placement in background.map {
    every slot in 0..4 {
      file_spec.palette_color(file, file_spec.palette_number(file, square), slot)
        == background.palettes[placement.palette][slot]
    }
  }

  prove every square, pin in drawing.pins {
    if pin == animation.tile {
      every frame, tile in animation.frames {
        every at in 0..area {
          color = rules.drawn_in_frame(drawing, frame, square, at)
          background.palettes[background.map[square].palette][tile[at]] == color
            and (tile[at] == 0) == (color == 0)
        }
      }
    }
  } by {
    prove every at in 0..area { file_spec.source(0, at) == at }
  }
}
