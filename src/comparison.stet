// Judges a packer's file by what the old unpacker makes of it.

import unicode
import ./drawing { Drawing }
import ./legacy { Legacy }

pub data Measures { tiles: Int, palettes: Int, bytes: Int }

pub type Outcome =
  | faithful(Measures)
  | wrong_size(Measures)
  | wrong_pixel(Measures, x: Int, y: Int)
  | refused(reason: Text)                // The old unpacker couldn't read the file.
  | stopped(square: Text, reason: Text)  // The old packer made no file.
  | does_not_fit                         // The new packer made no file.

// True if a file was made, and it isn't the drawing.
pub fn Outcome.is_wrong(self) -> Bool {
  match self {
    :wrong_size(_) | :wrong_pixel(_, _, _) | :refused(_) => true
    :faithful(_) | :stopped(_, _) | :does_not_fit => false
  }
}

pub fn Outcome.verdict(self) -> Text {
  claim (result == "matches the drawing") == (self is :faithful(_))

  match self {
    :faithful(_) => "matches the drawing"
    :wrong_size(_) => "has the wrong size"
    :wrong_pixel(_, x, y) => "differs at pixel {x},{y}"
    :refused(reason) => "can't be unpacked: {reason}"
    :stopped(square, reason) => "stopped at square {square}: {reason}"
    :does_not_fit => "doesn't fit"
  }
}

// The old unpacker has been given this file, and has shown the drawing.
pub spec fn was_shown(file: [u8], drawing: Drawing) -> Bool {
  any Legacy.unpack(checked) returned shown {
    checked == file
      and shown.columns == drawing.columns
      and shown.rows == drawing.rows
      and shown.pixels == drawing.pixels
  }
}

pub fn inspect(drawing: Drawing, file: [u8]) -> Outcome {
  claim (result is :faithful(_)) == was_shown(file, drawing)
  claim result is :faithful(_) or result.is_wrong()

  unpacked = Legacy.unpack(file) catch e { return :refused(e.reason) }
  measures = Measures {
    tiles: unpacked.tile_count,
    palettes: unpacked.palette_count,
    bytes: file.size,
  }

  if unpacked.matches(drawing) { return :faithful(measures) }
  if unpacked.columns != drawing.columns or unpacked.rows != drawing.rows {
    return :wrong_size(measures)
  }

  at = unpacked.pixels.common_prefix(drawing.pixels).size
  :wrong_pixel(measures, at % drawing.width(), at / drawing.width())
}

fn Measures.cells(self) -> List<Text> { [@tiles, @palettes, @bytes].map(n => n.with_commas()) }

pub spec fn says_it_matches(row: [Text]) -> Bool {
  any cell in row { cell == "matches the drawing" }
}

fn row(packer: Str, outcome: Outcome) -> List<Text> {
  var cells: List<Text> = [packer]
  cells.append(match outcome {
    :faithful(measures) | :wrong_size(measures) | :wrong_pixel(measures, _, _) => measures.cells()
    :refused(_) | :stopped(_, _) | :does_not_fit => ["-", "-", "-"]
  })

  cells.push(outcome.verdict())
  cells
}

pub fn side_by_side(old_outcome: Outcome, new_outcome: Outcome) -> Text {
  heading: List<Text> = ["packer", "tiles", "palettes", "bytes", "result"]
  unicode.format_table(
    [heading, row("old", old_outcome), row("new", new_outcome)],
    [:left, :right, :right, :right],
  )
}
