// Packs a drawing, or says which of its squares don't fit.

import ./background { Background }
import ./color_groups { Colors, has_group, holds }
import ./drawing { Drawing }
import ./handheld { PaletteCount, TileNumber, colors_per_palette }
import ./recolor
import ./rules
import ./tileset

pub type Reason =
  | too_many_colors(List<u8>)
  | no_palette(Colors)
  | unlike_pinned(square: Size, tile: TileNumber)  // That's the first square with this pin.
  | no_tile

pub data Misfit { square: Size, reason: Reason }

// The misfits are in reading order.
pub data DoesNotFit { misfits: List<Misfit> }

fn pin_misfits(drawing: Drawing) -> List<Misfit> {
  claim if result.is_empty() { recolor.pins_are_alike(drawing) }

  var firsts = Map<TileNumber, Size>(), misfits = List<Misfit>()
  for square in 0..drawing.square_count() {
    invariant if misfits.is_empty() {
      every done, pin in drawing.pins {
        if done < square {
          firsts.get(pin) is some(first) and drawing.square(done) == drawing.square(first)
        }
      }
    }

    invariant every _, first in firsts { first < square }

    tile = drawing.pins.get(square) else continue
    first = firsts.get_or_insert(tile, square)
    if drawing.square(square) != drawing.square(first) {
      misfits.push(Misfit { square, reason: :unlike_pinned(first, tile) })
    }
  }

  misfits
}

// The needs that most squares have come first, so that few squares are left without a palette.
fn needs_by_popularity(colors: [List<u8>]) -> List<Colors> {
  var counts = Map<Colors, Int>()
  for own in colors {
    if Colors.of(own) is some(need) { counts.increment(need) }
  }

  counts.into_list().sorted_by(((_, count)) => -count).map(((need, _)) => need)
}

fn color_misfits(colors: [List<u8>], groups: [Colors]) -> List<Misfit> {
  claim if result.is_empty() {
    every own in colors { has_group(own, groups) }
  }

  var misfits = List<Misfit>()
  for square, own in colors {
    if own.size > colors_per_palette {
      misfits.push(Misfit { square, reason: :too_many_colors(own) })
    } else if not groups.any(group => holds(group, own)) {
      misfits.push(Misfit { square, reason: :no_palette(own) })
    }
  }

  misfits
}

// Tiles depend on palettes, so they're only counted once every square has one.
pub fn pack(drawing: Drawing, limit: PaletteCount) -> Background {
  claim if succeeds {
    tileset.is_faithful(result, drawing) and result.palettes.size <= limit
  }

  colors = List.filled_by(drawing.square_count(), square => {
    handheld.colors_in(drawing.square(square)).sorted()
  })

  groups = color_groups.choose(needs_by_popularity(colors), limit)
  misfits = color_misfits(colors, groups) + pin_misfits(drawing)
  if not misfits.is_empty() {
    fail DoesNotFit { misfits: misfits.sorted_by(misfit => misfit.square) }
  }

  tileset.assemble(drawing, recolor.plan(drawing, groups, limit)) catch e {
    fail DoesNotFit { misfits: e.squares.map(square => Misfit { square, reason: :no_tile }) }
  }
}

// Returns the file for what `pack` made of this drawing.
pub fn file_for(background: Background, drawing: Drawing) -> List<u8> {
  proved require tileset.is_faithful(background, drawing)
  claim rules.all_hold(result, drawing, background.palettes.size)

  background.encode()
}
