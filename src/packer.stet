// Packs a drawing, or says which of its squares don't fit.

import ./background { Background }
import ./color_groups { Colors, has_group, has_palette, holds, is_within }
import ./drawing { Drawing }
import ./handheld { Palette, PaletteCount, TileNumber, colors_per_palette }
import ./recolor
import ./refusals
import ./rules
import ./tileset

pub type Reason =
  | too_many_colors(List<u8>)
  | no_palette(Colors)
  | unlike_pinned(square: Size, tile: TileNumber)  // That's the first square with this pin.
  | colors_in_tile_zero(List<u8>)
  | no_tile

pub data Misfit { square: Size, reason: Reason }

// The misfits are in reading order.
pub data DoesNotFit { misfits: List<Misfit> }

// The square differs from the one that's named, and both have the pin that's named.
spec fn Misfit.is_unlike_its_pin(self, drawing: Drawing) -> Bool {
  @reason is :unlike_pinned(first, tile)
    and drawing.pins.get(@square) == tile
    and drawing.pins.get(first) == tile
    and not refusals.are_alike(drawing, @square, first)
}

// The square is blamed for pinning a color to tile 0, and it does.
spec fn Misfit.colors_tile_zero(self, drawing: Drawing) -> Bool {
  @reason is :colors_in_tile_zero(_)
    and drawing.pins.get(@square) == 0
    and not refusals.is_colorless(drawing, @square)
}

// The square is in the drawing, and there's ground for the reason that's given.
pub spec fn Misfit.is_fair(self, drawing: Drawing, limit: Int, blank_zero: Bool) -> Bool {
  @square < drawing.columns * drawing.rows and match @reason {
    :too_many_colors(_) => every palette: Palette {
      not refusals.can_show(palette, drawing, @square)
    }
    :no_palette(_) => not refusals.colors_fit(drawing, limit, [])
    :unlike_pinned(_, _) => @is_unlike_its_pin(drawing)
    :colors_in_tile_zero(_) => blank_zero and @colors_tile_zero(drawing)
    :no_tile => refusals.may_lack_a_tile(drawing, @square, blank_zero)
      and refusals.has_too_many_squares(drawing, blank_zero)
  }
}

proof fn is_ground_to_refuse(misfit: Misfit, drawing: Drawing, limit: Int, blank_zero: Bool) {
  require misfit.is_fair(drawing, limit, blank_zero)
  claim not refusals.has_to_pack(drawing, limit, blank_zero)
}

spec fn squares_of(misfits: [Misfit]) -> List<Size> {
  claim every square: Size {
    result.has(square) == any misfit in misfits { misfit.square == square }
  }

  misfits.map(misfit => misfit.square)
}

fn pin_misfits(drawing: Drawing) -> List<Misfit> {
  claim refusals.pins_are_alike(drawing, squares_of(result))
  claim every misfit in result { misfit.is_unlike_its_pin(drawing) }
  claim never panics

  var firsts = Map<TileNumber, Size>(), misfits = List<Misfit>()
  for square in 0..drawing.square_count() {
    invariant every done, pin in drawing.pins {
      if done < square and not squares_of(misfits).has(done) {
        firsts.get(pin) is some(first) and drawing.square(done) == drawing.square(first)
      }
    }

    invariant every pin, first in firsts { first < square and drawing.pins.get(first) == pin }
    invariant every misfit in misfits { misfit.is_unlike_its_pin(drawing) }

    tile = drawing.pins.get(square) else continue
    first = firsts.get_or_insert(tile, square)
    if drawing.square(square) != drawing.square(first) {
      misfits.push(Misfit { square, reason: :unlike_pinned(first, tile) })
    }
  }

  misfits
}

// Tile 0 can't stay blank if a square that's pinned to it has a color, in any frame.
fn zero_misfits(drawing: Drawing) -> List<Misfit> {
  claim refusals.pins_no_color_to_zero(drawing, squares_of(result))
  claim every misfit in result { misfit.colors_tile_zero(drawing) }
  claim never panics

  var misfits = List<Misfit>()
  for square, tile in drawing.pins {
    invariant every done, pin in drawing.pins {
      _rest.has(done)
        or pin != 0
        or squares_of(misfits).has(done)
        or refusals.is_colorless(drawing, done)
    }

    if tile != 0 { continue }
    proof tileset.needs_no_color(drawing, square)
    colors = drawing.colors_of(square).sorted()
    if not colors.is_empty() {
      misfits.push(Misfit { square, reason: :colors_in_tile_zero(colors) })
    }
  }

  misfits
}

// The needs that most squares have come first, so that few squares are left without a palette.
fn needs_by_popularity(colors: [List<u8>]) -> List<Colors> {
  claim every need in result { colors.has(need) }
  claim every own in colors {
    if Colors.of(own) is some(need) { result.has(need) }
  }

  claim never panics

  var counts = Map<Colors, Int>()
  for at, own in colors {
    invariant every need, count in counts { 0 < count <= at and colors.has(need) }
    invariant every done in colors[..at] {
      if Colors.of(done) is some(need) { counts.has(need) }
    }

    if Colors.of(own) is some(need) { counts.increment(need) }
  }

  counts.into_list().sorted_by(((_, count)) => -count).map(((need, _)) => need)
}

fn color_misfits(colors: [List<u8>], groups: [Colors]) -> List<Misfit> {
  claim every square, own in colors {
    has_group(own, groups) or any misfit in result { misfit.square == square }
  }

  claim every misfit in result {
    misfit.square < colors.size and match misfit.reason {
      :too_many_colors(own) => own == colors[misfit.square] and own.size > 3
      :no_palette(own) => own == colors[misfit.square] and not has_group(own, groups)
      :unlike_pinned(_, _) | :colors_in_tile_zero(_) | :no_tile => false
    }
  }

  var misfits = List<Misfit>()
  for square, own in colors {
    if own.size > colors_per_palette {
      misfits.push(Misfit { square, reason: :too_many_colors(own) })
    } else if not groups.any(group => holds(group, own)) {
      misfits.push(Misfit { square, reason: :no_palette(own) })
    }
  }

  misfits
}

// Returns a square's colors, with its frames', in ascending order.
fn need_of(drawing: Drawing, square: Size) -> List<u8> {
  require square < drawing.square_count()
  claim is_need_of(result, drawing, square)
  claim is_within(drawing.colors_of(square), result)
  claim never panics

  spec pixels = drawing.square(square)
  need = drawing.colors_of(square).sorted()
  prove every palette: Palette {
    if is_within(need, palette) { refusals.can_show(palette, drawing, square) }
  } by {
    prove every at in 0..64 { palette.has(pixels[at]) }
  }

  prove every palette: Palette {
    if is_within(need, palette) { need.size <= 3 }
  } by {
    pigeonhole(need, color => color, palette[1..])
  }

  need
}

spec fn is_need_of(need: [u8], drawing: Drawing, square: Size) -> Bool {
  need.all_distinct(color => color) and not need.has(0) and every palette: Palette {
    refusals.can_show(palette, drawing, square) == is_within(need, palette)
      and (need.size <= 3 or not is_within(need, palette))
  }
}

// Returns which colors share a palette, and the squares that are left without one.
fn group_colors(drawing: Drawing, limit: PaletteCount) -> (List<Colors>, List<Misfit>) {
  claim result.0.size <= limit
  claim refusals.colors_fit(drawing, limit, squares_of(result.1))
  claim every misfit in result.1 {
    misfit.reason is not :no_tile and misfit.is_fair(drawing, limit, blank_zero: false)
  }

  claim every square in 0..drawing.square_count() {
    has_group(drawing.colors_of(square), result.0)
      or any misfit in result.1 { misfit.square == square }
  }

  claim never panics except ["deep recursion"]

  colors = List.filled_by(drawing.square_count(), square => need_of(drawing, square))
  needs = needs_by_popularity(colors)
  prove every palettes: List<Palette> {
    if refusals.can_show_the_rest(palettes, drawing, []) { color_groups.serve(palettes, needs) }
  }

  groups = color_groups.choose(needs, limit)
  misfits = color_misfits(colors, groups)
  spec palettes = groups.map(group => handheld.palette_of(group))
  prove every square, own in colors {
    squares_of(misfits).has(square) or has_palette(own, palettes)
  }

  (groups, misfits)
}

// Tiles depend on palettes, so they're only counted once every square has one.
pub fn pack(drawing: Drawing, limit: PaletteCount, blank_zero: Bool) -> Background {
  claim if succeeds {
    tileset.is_faithful(result, drawing) and result.palettes.size <= limit
  }

  claim if succeeds and blank_zero { tileset.keeps_zero_blank(result, drawing) }
  claim if refusals.has_to_pack(drawing, limit, blank_zero) { succeeds }
  claim if fails DoesNotFit(why) {
    why.misfits.size > 0
      and every misfit in why.misfits { misfit.is_fair(drawing, limit, blank_zero) }
  }

  // Every square that's in trouble with colors or pins is named.
  claim if fails DoesNotFit(why) {
    refusals.colors_fit(drawing, limit, squares_of(why.misfits))
      and refusals.pins_are_alike(drawing, squares_of(why.misfits))
      and if blank_zero {
        refusals.pins_no_color_to_zero(drawing, squares_of(why.misfits))
      }
  }

  claim never panics except ["deep recursion"]
  claim terminates

  (groups, without_palettes) = group_colors(drawing, limit)
  spec left_out = squares_of(without_palettes)
  var misfits = without_palettes + pin_misfits(drawing)
  if blank_zero { misfits.append(zero_misfits(drawing)) }
  if not misfits.is_empty() {
    proof is_ground_to_refuse(misfits[0], drawing, limit, blank_zero)
    in_order = misfits.sorted_by(misfit => misfit.square)
    prove every square in left_out { squares_of(in_order).has(square) }
    prove refusals.colors_fit(drawing, limit, squares_of(in_order))
    fail DoesNotFit { misfits: in_order }
  }

  plan = recolor.plan(drawing, groups, limit, blank_zero)
  tileset.assemble(drawing, plan, blank_zero) catch e {
    fail DoesNotFit { misfits: e.squares.map(square => Misfit { square, reason: :no_tile }) }
  }
}

// Returns the file for what `pack` made of this drawing.
pub fn file_for(background: Background, drawing: Drawing) -> List<u8> {
  proved require tileset.is_faithful(background, drawing)
  claim rules.all_hold(result, drawing, background.palettes.size)
  claim if tileset.keeps_zero_blank(background, drawing) { rules.keeps_zero_blank(result, drawing) }
  claim never panics

  background.encode()
}
