// Why the search's shortcuts never make it miss a way to group the colors.
part of color_groups

// A color meets at most two others in each palette that has it.
proof fn meets_two_in_each(color: u8, others: [u8], palettes: [Palette]) {
  require color != transparent and others.all_distinct(other => other)
  require every other in others {
    other != color
      and other != transparent
      and any palette in palettes { palette.has(color) and palette.has(other) }
  }

  decreases palettes.size
  claim others.size <= 2 * palettes.count(palette => palette.has(color))

  if palettes.last() is some(last) {
    if last.has(color) {
      inside = others.filter(other => last.has(other))
      outside = others.filter(other => not last.has(other))
      pigeonhole(inside + [color], each_color => each_color, last[1..])
      meets_two_in_each(color, outside, palettes[..palettes.size - 1])
    } else {
      meets_two_in_each(color, others, palettes[..palettes.size - 1])
    }
  }
}

spec fn slots_of(color: u8, palettes: [Palette]) -> Int {
  palettes.count(palette => palette.has(color))
}

// Different colors take different slots, and a palette has three.
proof fn three_slots_in_each(colors: [u8], palettes: [Palette]) {
  require colors.all_distinct(color => color) and not colors.has(transparent)
  decreases palettes.size
  claim colors.sum(color => slots_of(color, palettes)) <= 3 * palettes.size

  if palettes.last() is some(last) {
    earlier = palettes[..palettes.size - 1]
    three_slots_in_each(colors, earlier)
    pigeonhole(colors.filter(color => last.has(color)), color => color, last[1..])
    prove colors.sum(color => slots_of(color, palettes))
      == colors.sum(color => slots_of(color, earlier)) + colors.count(color => last.has(color))
  }
}

proof fn slots_are_needed(met: Map<u8, List<u8>>, needs: [Colors], palettes: [Palette]) {
  require are_meetings(met, needs) and serve(palettes, needs)
  claim met.entry_list().sum(entry => slots_to_meet(entry.value.size)) <= 3 * palettes.size

  prove every color, others in met { slots_to_meet(others.size) <= slots_of(color, palettes) } by {
    meets_two_in_each(color, others, palettes)
  }

  colors = met.entry_list().map(entry => entry.key)
  three_slots_in_each(colors, palettes)
}

spec fn swap_color(color: u8, a: u8, b: u8) -> u8 {
  if color == a { b } else if color == b { a } else { color }
}

spec fn swap_colors(palette: Palette, a: u8, b: u8) -> Palette {
  claim if a != 0 and b != 0 {
    every color: u8 { result.has(color) == palette.has(swap_color(color, a, b)) }
  }

  [0, swap_color(palette[1], a, b), swap_color(palette[2], a, b), swap_color(palette[3], a, b)]
}

// Two colors that are only ever used alone can trade places.
proof fn singles_can_trade(needs: [Colors], palettes: [Palette], a: u8, b: u8) {
  require keeps_singles_apart(needs) and is_single(a, needs) and is_single(b, needs)
  require serve(palettes, needs)
  claim serve(palettes.map(palette => swap_colors(palette, a, b)), needs)

  traded = palettes.map(palette => swap_colors(palette, a, b))
  prove every need in needs { has_palette(need, traded) } by {
    if need.has(a) or need.has(b) {
      // A need for one of the two colors moves to the palette that had the other.
      prove need.size == 1
      other = swap_color(need[0], a, b)

      // After the trade, that palette has the need's color.
      if palettes.find_where(palette => palette.has(other)) is some(at) {
        prove is_within(need, traded[at])
      }
    } else if palettes.find_where(palette => is_within(need, palette)) is some(at) {
      // Any other need stays in the palette that it had.
      prove is_within(need, traded[at])
    }
  }
}

// A palette can give way to a group that holds all the needs that it does.
proof fn can_give_way(group: Colors, needs: [Colors], palettes: [Palette], at: Int) {
  require serve(palettes, needs) and 0 <= at < palettes.size <= max_palettes
  require every need in needs {
    if is_within(need, palettes[at]) { is_within(need, group) }
  }

  claim can_begin_with(group, needs, palettes.size)

  others = palettes.without(at)
  prove every need in needs { is_within(need, group) or has_palette(need, others) }
}

// Three colors leave no room in a palette for another.
proof fn fills(group: Colors, palette: Palette) {
  require group.size == 3 and is_within(group, palette)
  claim every color in palette { color == 0 or group.has(color) }
}

// Whichever palette holds the largest need, one of the groups around it will do instead.
proof fn some_group_will_do(
  largest: Colors,
  filled: Colors,
  groups: [Colors],
  needs: [Colors],
  palettes: [Palette],
  at: Int,
) {
  require keeps_singles_apart(needs) and every need in needs { need.size <= largest.size }
  require is_filled_out(filled, largest, needs) and has_group(filled, groups)
  require has_each_union(groups, largest, needs)
  require serve(palettes, needs)
    and 0 <= at < palettes.size <= max_palettes
    and is_within(largest, palettes[at])
  decreases filled.count(color => not palettes[at].has(color))
  claim any group in groups { can_begin_with(group, needs, palettes.size) }

  palette = palettes[at]
  if needs.first_where(need => is_within(need, palette) and not is_within(need, filled))
      is some(extra) {
    if extra.size > 1 {
      // Together with the largest need it fills the palette, so that's one of the groups.
      prove any group in groups { group.size == 3 and is_within(group, palette) }
      if groups.first_where(group => group.size == 3 and is_within(group, palette)) is some(group) {
        fills(group, palette)
        can_give_way(group, needs, palettes, at)
      }
    } else {
      // It's a single color that `filled` had no room for, so it trades places with one that did.
      prove extra.size == 1 and filled.size == 3
      if filled.first_where(color => not palette.has(color)) is some(spare) {
        singles_can_trade(needs, palettes, extra[0], spare)
        traded = palettes.map(each_palette => swap_colors(each_palette, extra[0], spare))
        prove every color in filled {
          traded[at].has(color) == (color == spare or palette.has(color))
        }

        some_group_will_do(largest, filled, groups, needs, traded, at)
      } else {
        fills(filled, palette)
      }
    }
  } else if groups.first_where(group => is_within(filled, group)) is some(group) {
    can_give_way(group, needs, palettes, at)
  }
}
