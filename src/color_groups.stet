// Decides which colors share a palette. Which slot each one gets is decided later.
part proofs/color_groups

import ./handheld { Palette, PaletteCount, colors_per_palette, max_palettes, transparent }

// Colors that have to be in one palette. A square's own are its *need*.
pub type Colors = List<u8> where it.size <= colors_per_palette and are_different_colors(it)

fn are_different_colors(colors: [u8]) -> Bool {
  claim result == (not colors.has(transparent) and colors.all_distinct(color => color))

  every at in 0..colors.size {
    colors[at] != transparent and every earlier in 0..at { colors[earlier] != colors[at] }
  }
}

pub spec fn is_within(need: [u8], group: [u8]) -> Bool {
  every color in need { group.has(color) }
}

pub spec fn has_group(need: [u8], groups: [Colors]) -> Bool {
  any group in groups { is_within(need, group) }
}

pub spec fn has_palette(need: [u8], palettes: [Palette]) -> Bool {
  any palette in palettes { is_within(need, palette) }
}

pub spec fn serve(palettes: [Palette], needs: [Colors]) -> Bool {
  every need in needs { has_palette(need, palettes) }
}

// Some choice of no more than `room` palettes holds every need.
pub spec fn fit_in(needs: [Colors], room: Int) -> Bool {
  any palettes: List<Palette> { palettes.size <= room and serve(palettes, needs) }
}

pub fn holds(group: [u8], need: [u8]) -> Bool {
  claim result == is_within(need, group)

  need.all(color => group.has(color))
}

// Returns none if the two together are too many for a palette.
pub fn union(first: Colors, second: Colors) -> Colors? {
  claim if result is some(both) {
    both.size >= first.size and (both.size == first.size) == is_within(second, first)
  }

  claim if result is none {
    first.size + second.size > 3 and every palette: Palette {
      not (is_within(first, palette) and is_within(second, palette))
    }
  }

  claim if result is some(both) {
    every color: u8 { both.has(color) == (first.has(color) or second.has(color)) }
  }

  var both = first.list()
  for color in second { both.push_unique(color) }
  prove every palette: Palette {
    if is_within(both, palette) { both.size <= 3 }
  } by {
    pigeonhole(both, color => color, palette[1..])
  }

  Colors.of(both)
}

// Returns as few groups as will hold all the needs. If that's more than `limit`, earlier needs win,
// and one is left out only if there's no way to hold it along with the earlier ones that were kept.
pub fn choose(needs: [Colors], limit: PaletteCount) -> List<Colors> {
  claim result.size <= limit
  claim if fit_in(needs, limit) {
    every need in needs { has_group(need, result) }
  }

  claim never panics except ["deep recursion"]

  var groups: List<Colors> = [[]], kept = List<Colors>(), refused = Set<(List<u8>, Size)>()
  for at, need in needs {
    invariant every held in kept { has_group(held, groups) and needs.has(held) }
    invariant if fit_in(needs, limit) { refused.is_empty() and kept == needs[..at] }

    if not groups.any(group => holds(group, need)) {
      // One color that no group has is as hard to fit as another, so a search needn't be repeated
      // for each. This keeps a drawing with thousands of needs quick.
      likeness = (need.filter(color => groups.any(group => group.has(color))), need.size)
      if refused.has(likeness) { continue }

      if search(without_subsets(copy kept + [need]), groups.size) is some(regrouped) {
        groups = regrouped
      } else if groups.size < limit {
        groups.push(need)
      } else {
        refused.add(likeness)
        continue
      }
    }

    kept.push(need)
  }

  groups
}

spec fn is_single(color: u8, needs: [Colors]) -> Bool {
  any need in needs { need.size == 1 and need[0] == color }
}

// A need of one color has that color to itself.
spec fn keeps_singles_apart(needs: [Colors]) -> Bool {
  every single in needs {
    every need in needs {
      if single.size == 1 and need.has(single[0]) { need.size == 1 }
    }
  }
}

fn without_subsets(needs: [Colors]) -> List<Colors> {
  claim keeps_singles_apart(result)
  claim every need in result { needs.has(need) }
  claim every need in needs { has_group(need, result) }

  largest =
    needs.filter(need => not needs.any(other => other.size > need.size and holds(other, need)))
  prove every need in needs { need.size < 3 or has_group(need, largest) }
  prove every need in needs { need.size < 2 or has_group(need, largest) }
  prove every need in needs { need.size < 1 or has_group(need, largest) }
  largest
}

// Finds at most `room` groups that hold all the needs, if there are any.
fn search(needs: [Colors], room: Size) -> List<Colors>? {
  proved require keeps_singles_apart(needs) and room <= max_palettes
  claim if result is some(groups) {
    groups.size <= room and every need in needs { has_group(need, groups) }
  }

  claim if result is none { not fit_in(needs, room) }
  claim never panics except ["deep recursion"]

  largest = needs.max_by(need => need.size) else return []
  if room == 0 or fewest_slots(needs) > room * colors_per_palette { return none }

  groups = groups_around(largest, needs)
  for at, group in groups {
    invariant every tried in groups[..at] { not can_begin_with(tried, needs, room) }

    rest = needs.filter(need => not holds(group, need))
    if search(rest, room - 1) is some(others) { return [group] + others }
  }

  none
}

spec fn are_meetings(met: Map<u8, List<u8>>, needs: [Colors]) -> Bool {
  every color, others in met {
    any need in needs { need.has(color) }
      and others.all_distinct(other => other)
      and every other in others {
        other != color and any need in needs { need.has(color) and need.has(other) }
      }
  }
}

// For each color, the others that it has to share a palette with.
fn meetings(needs: [Colors]) -> Map<u8, List<u8>> {
  claim are_meetings(result, needs)

  var met = Map<u8, List<u8>>()
  for need in needs {
    invariant are_meetings(met, needs)

    for color in need {
      edit others = met.get_or_insert(color, [])
      for other in need {
        if other != color { others.push_unique(other) }
      }
    }
  }

  met
}

spec fn slots_to_meet(count: Int) -> Int { max((count + 1) / 2, 1) }

// No grouping takes fewer slots than this, since a color meets at most two others in each palette.
fn fewest_slots(needs: [Colors]) -> Int {
  claim every palettes: List<Palette> {
    if serve(palettes, needs) { result <= 3 * palettes.size }
  }

  claim never panics

  met = meetings(needs)
  var slots = 0
  for _, others in met {
    invariant slots + _rest.entry_list().sum(entry => slots_to_meet(entry.value.size))
      == met.entry_list().sum(entry => slots_to_meet(entry.value.size))

    proof pigeonhole_in_range(others, other => Int(other), 0, 256)
    slots += max(others.size.ceil_div(colors_per_palette - 1), 1)
  }

  prove every palettes: List<Palette> {
    if serve(palettes, needs) { slots <= 3 * palettes.size }
  } by {
    slots_are_needed(met, needs, palettes)
  }

  slots
}

spec fn is_filled_out(filled: Colors, largest: Colors, needs: [Colors]) -> Bool {
  is_within(largest, filled)
    and every color in filled { largest.has(color) or is_single(color, needs) }
    and (filled.size == 3 or every need in needs { need.size != 1 or is_within(need, filled) })
}

// A need of one color has that color to itself, so any such need fills a slot as well as another.
fn fill_out(largest: Colors, needs: [Colors]) -> Colors {
  claim is_filled_out(result, largest, needs)
  claim result.size > largest.size or is_within(result, largest)

  var filled: Colors = copy largest
  for need in needs {
    invariant filled.size > largest.size
      or (filled.size == largest.size and is_within(filled, largest))

    if need.size == 1 and union(filled, need) is some(grown) { filled = grown }
  }

  filled
}

// If a palette has the largest need and another of several colors, one of the groups is that
// palette.
spec fn has_each_union(groups: [Colors], largest: Colors, needs: [Colors]) -> Bool {
  every need in needs {
    every palette: Palette {
      if need.size > 1
          and not is_within(need, largest)
          and is_within(need, palette)
          and is_within(largest, palette) {
        any group in groups { group.size == 3 and is_within(group, palette) }
      }
    }
  }
}

// With this group as one of `room` palettes, the others can hold the needs that it doesn't.
spec fn can_begin_with(group: Colors, needs: [Colors], room: Int) -> Bool {
  any others: List<Palette> {
    others.size < room
      and every need in needs { is_within(need, group) or has_palette(need, others) }
  }
}

// The groups that are worth trying for the largest need.
fn groups_around(largest: Colors, needs: [Colors]) -> List<Colors> {
  proved require keeps_singles_apart(needs)
    and needs.has(largest)
    and every need in needs { need.size <= largest.size }
  claim every room in 0..=max_palettes {
    if fit_in(needs, room) {
      any group in result { can_begin_with(group, needs, room) }
    }
  }

  var groups = List<Colors>()
  for at, need in needs {
    invariant has_each_union(groups, largest, needs[..at])

    if need.size > 1 and union(largest, need) is some(grown) and grown.size > largest.size {
      groups.push_unique(grown)
    }
  }

  filled = fill_out(largest, needs)
  spec filled_out = filled
  if groups.is_empty() or filled.size > largest.size { groups.push(filled) }
  prove is_within(filled_out, groups[groups.size - 1])
  prove every palettes: List<Palette> {
    if palettes.size <= max_palettes and serve(palettes, needs) {
      any group in groups { can_begin_with(group, needs, palettes.size) }
    }
  } by {
    if palettes.find_where(palette => is_within(largest, palette)) is some(at) {
      some_group_will_do(largest, filled_out, groups, needs, palettes, at)
    }
  }

  groups
}
