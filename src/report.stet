// The words in which results are shown to the artist.

import ./background { Background }
import ./drawing { BadDrawing, Drawing }
import ./handheld { colors_per_palette, max_tiles, side, transparent }
import ./legacy { Unpacked }
import ./packer { Misfit }

fn color_list(colors: [u8]) -> Text {
  colors.map(color => if color == transparent { "." } else { "{color}" }).join(" ")
}

// A mistake or a misfit begins with FILE:LINE, so that an editor can go to it.
pub fn mistake(file_name: Str, bad: BadDrawing) -> Text {
  place = if bad.line is some(line) { "{file_name}:{line}" } else { "{file_name}" }
  "{place}: {bad.mistake.message()}"
}

fn misfit_line(file_name: Str, drawing: Drawing, misfit: Misfit) -> Text {
  counted = if drawing.is_animated(misfit.square) { "colors with its frames" } else { "colors" }
  problem = match misfit.reason {
    :too_many_colors(colors) =>
      "has {colors.size} {counted} ({color_list(colors)}), but a palette holds {colors_per_palette}"
    :no_palette(colors) => "has {counted} ({color_list(colors)}) that no palette has room for"
    :unlike_pinned(first, tile) =>
      "isn't like square {drawing.name_of(first)}, but both are pinned to tile {tile}"
    :colors_in_tile_zero(colors) =>
      "has {counted} ({color_list(colors)}), so it can't be pinned to tile 0 with --blank-zero"
    :no_tile => "needs a tile, but all {max_tiles.with_commas()} are taken"
  }

  "{file_name}:{drawing.line_of(misfit.square)}: square {drawing.name_of(misfit.square)} {problem}"
}

pub fn misfits(file_name: Str, drawing: Drawing, found: [Misfit]) -> Text {
  proved require every misfit in found { misfit.square < drawing.square_count() }
  claim never panics

  var lines = found.map(misfit => misfit_line(file_name, drawing, misfit))
  squares = Set.of(found.map(misfit => misfit.square))
  lines.push("{file_name}: {squares.size.with_noun("square doesn't", "squares don't")} fit")
  lines.join("\n")
}

// Whatever a game writes to a pinned tile has to use the same slots, so this shows its palette.
pub fn summary(drawing: Drawing, background: Background, file_size: Size) -> Text {
  proved require background.map.size == drawing.square_count()
  claim never panics

  squares = drawing.square_count().with_noun("square", "squares")
  tiles = background.tile_count().with_noun("tile", "tiles")
  palettes = background.palettes.size.with_noun("palette", "palettes")
  var text = "{squares} in {tiles} and {palettes}, {file_size.with_commas()} bytes\n"
  for number, palette in background.palettes {
    text.add("palette {number}: {color_list(palette)}\n")
  }

  pinned = Set.of(drawing.pins.map((square, tile) => (tile, background.map[square].palette)))
  for (tile, palette) in pinned.keys().sorted() {
    text.add("tile {tile} is pinned, with palette {palette}")
    if drawing.frames.get(tile) is some(added) { text.add(" and {1 + added.size} frames") }
    text.add("\n")
  }

  text
}

// Each row of pixels is a line, so this is a drawing's text too.
pub fn picture(unpacked: Unpacked) -> Text {
  var text = ""
  for row in unpacked.pixels.chunks(Int(unpacked.columns) * side) {
    text.add("{color_list(row)}\n")
  }

  text
}
