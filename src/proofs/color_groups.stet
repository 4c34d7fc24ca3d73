// Why the search's shortcuts never make it miss a way to group the colors.
part of color_groups

// A color meets at most two others in each palette that has it.
proof fn meets_two_in_each(color: u8, others: [u8], palettes: [Palette]) {
  require color != transparent and others.all_distinct(other => other)
  require every other in others {
    other != color
      and other != transparent
      and any palette in palettes { palette.has(color) and palette.has(other) }
  }

  decreases palettes.size
  claim others.size <= 2 * palettes.count(palette => palette.has(color))

  if palettes.last() is some(last) {
    if last.has(color) {
      inside = others.filter(other => last.has(other))
      outside = others.filter(other => not last.has(other))
      prove inside.size + outside.size == others.size
      pigeonhole(inside + [color], each_color => each_color, last[1..])
      meets_two_in_each(color, outside, palettes[..palettes.size - 1])
    } else {
      meets_two_in_each(color, others, palettes[..palettes.size - 1])
    }
  } else {
    prove others.size == 0 or others[0] != others[0]
  }
}

spec fn slots_of(color: u8, palettes: [Palette]) -> Int {
  palettes.count(palette => palette.has(color))
}

proof fn three_slots_in_each(colors: [u8], palettes: [Palette]) {
  require colors.all_distinct(color => color) and not colors.has(transparent)
  decreases palettes.size
  claim colors.sum(color => slots_of(color, palettes)) <= 3 * palettes.size

  if palettes.last() is some(last) {
    earlier = palettes[..palettes.size - 1]
    three_slots_in_each(colors, earlier)
    pigeonhole(colors.filter(color => last.has(color)), color => color, last[1..])
    prove every color in colors {
      slots_of(color, palettes) == slots_of(color, earlier) + Int(last.has(color))
    }

    prove colors.sum(color => slots_of(color, palettes))
      == colors.sum(color => slots_of(color, earlier)) + colors.count(color => last.has(color))
  }
}

proof fn slots_are_needed(met: Map<u8, List<u8>>, needs: [Colors], palettes: [Palette]) {
  require are_meetings(met, needs) and serve(palettes, needs)
  claim met.entry_list().sum(entry => slots_to_meet(entry.value.size)) <= 3 * palettes.size

  prove every color, others in met { slots_to_meet(others.size) <= slots_of(color, palettes) } by {
    prove any palette in palettes { palette.has(color) }
    meets_two_in_each(color, others, palettes)
  }

  colors = met.entry_list().map(entry => entry.key)
  three_slots_in_each(colors, palettes)
  prove met.entry_list().sum(entry => slots_to_meet(entry.value.size))
    <= met.entry_list().sum(entry => slots_of(entry.key, palettes))
}
