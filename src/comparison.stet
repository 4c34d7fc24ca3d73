// Judges a packer's file by what the old unpacker makes of it.

import unicode
import ./drawing { Drawing }
import ./legacy { Legacy, Unpacked }

pub data Measures { tiles: Int, palettes: Int, bytes: Int }

pub type Outcome =
  | faithful(Measures)
  | unfaithful(Measures, difference: Text)
  | refused(reason: Text)  // The old unpacker couldn't read the file.
  | gave_up(reason: Text)  // The packer made no file.

// Says what's wrong with the file, if one was made.
pub fn Outcome.fault(self) -> Text? {
  match self {
    :unfaithful(_, fault) | :refused(fault) => fault
    :faithful(_) | :gave_up(_) => none
  }
}

fn first_difference(unpacked: Unpacked, drawing: Drawing) -> Text {
  if unpacked.columns != drawing.columns or unpacked.rows != drawing.rows {
    return "has the wrong size"
  }

  at = unpacked.pixels.common_prefix(drawing.pixels).size
  "differs at pixel {at % drawing.width()},{at / drawing.width()}"
}

pub fn inspect(drawing: Drawing, file: [u8]) -> Outcome {
  unpacked = Legacy.unpack(file) catch e { return :refused("can't be unpacked: {e.reason}") }
  measures = Measures {
    tiles: unpacked.tile_count,
    palettes: unpacked.palette_count,
    bytes: file.size,
  }

  if unpacked.matches(drawing) { return :faithful(measures) }
  :unfaithful(measures, first_difference(unpacked, drawing))
}

fn Measures.cells(self) -> List<Text> { [@tiles, @palettes, @bytes].map(n => n.with_commas()) }

fn row(packer: Str, outcome: Outcome) -> List<Text> {
  blanks: List<Text> = ["-", "-", "-"]
  (cells, verdict) = match outcome {
    :faithful(measures) => (measures.cells(), "matches the drawing")
    :unfaithful(measures, difference) => (measures.cells(), difference)
    :refused(reason) | :gave_up(reason) => (blanks, reason)
  }

  var all: List<Text> = [packer]
  all.append(cells)
  all.push(verdict)
  all
}

pub fn side_by_side(old_outcome: Outcome, new_outcome: Outcome) -> Text {
  heading: List<Text> = ["packer", "tiles", "palettes", "bytes", "result"]
  unicode.format_table(
    [heading, row("old", old_outcome), row("new", new_outcome)],
    [:left, :right, :right, :right],
  )
}
