// Decides which colors share a palette. Which slot each one gets is decided later.
part proofs/color_groups

import ./handheld { Palette, PaletteCount, colors_per_palette, transparent }

// Colors that have to be in one palette. A square's own are its *need*.
pub type Colors = List<u8> where it.size <= colors_per_palette and are_different_colors(it)

fn are_different_colors(colors: [u8]) -> Bool {
  claim result == (not colors.has(transparent) and colors.all_distinct(color => color))

  every at in 0..colors.size {
    colors[at] != transparent and every earlier in 0..at { colors[earlier] != colors[at] }
  }
}

pub spec fn is_within(need: [u8], group: [u8]) -> Bool {
  every color in need { group.has(color) }
}

pub spec fn has_group(need: [u8], groups: [Colors]) -> Bool {
  any group in groups { is_within(need, group) }
}

pub spec fn has_palette(need: [u8], palettes: [Palette]) -> Bool {
  any palette in palettes { is_within(need, palette) }
}

pub spec fn serve(palettes: [Palette], needs: [Colors]) -> Bool {
  every need in needs { has_palette(need, palettes) }
}

pub fn holds(group: [u8], need: [u8]) -> Bool {
  claim result == is_within(need, group)

  need.all(color => group.has(color))
}

// Returns none if the two together are too many for a palette.
pub fn union(first: [u8], second: [u8]) -> Colors? {
  claim if result is some(both) {
    every color: u8 { both.has(color) == (first.has(color) or second.has(color)) }
  }

  var both = first.list()
  for color in second { both.push_unique(color) }
  Colors.of(both)
}

// Returns as few groups as will hold all the needs. If that's more than `limit`, earlier needs win,
// and one is left out only if there's no way to hold it along with the earlier ones that were kept.
pub fn choose(needs: [Colors], limit: PaletteCount) -> List<Colors> {
  claim result.size <= limit

  var groups: List<Colors> = [[]], kept = List<Colors>(), refused = Set<(List<u8>, Size)>()
  for need in needs {
    if not groups.any(group => holds(group, need)) {
      // One color that no group has is as hard to fit as another, so a search needn't be repeated
      // for each. This keeps a drawing with thousands of needs quick.
      likeness = (need.filter(color => groups.any(group => group.has(color))), need.size)
      if refused.has(likeness) { continue }

      if search(without_subsets(copy kept + [need]), groups.size) is some(regrouped) {
        groups = regrouped
      } else if groups.size < limit {
        groups.push(need)
      } else {
        refused.add(likeness)
        continue
      }
    }

    kept.push(need)
  }

  groups
}

fn without_subsets(needs: [Colors]) -> List<Colors> {
  needs.filter(need => not needs.any(other => other.size > need.size and holds(other, need)))
}

// Finds at most `room` groups that hold all the needs, if there are any. No need is part of
// another.
fn search(needs: [Colors], room: Size) -> List<Colors>? {
  claim if result is some(groups) { groups.size <= room }

  largest = needs.max_by(need => need.size) else return []
  if room == 0 or fewest_slots(needs) > room * colors_per_palette { return none }

  for group in groups_around(largest, needs) {
    rest = needs.filter(need => not holds(group, need))
    if search(rest, room - 1) is some(others) { return [group] + others }
  }

  none
}

spec fn are_meetings(met: Map<u8, List<u8>>, needs: [Colors]) -> Bool {
  every color, others in met {
    any need in needs { need.has(color) }
      and others.all_distinct(other => other)
      and every other in others {
        other != color and any need in needs { need.has(color) and need.has(other) }
      }
  }
}

// For each color, the others that it has to share a palette with.
fn meetings(needs: [Colors]) -> Map<u8, List<u8>> {
  claim are_meetings(result, needs)

  var met = Map<u8, List<u8>>()
  for need in needs {
    invariant are_meetings(met, needs)

    for color in need {
      invariant are_meetings(met, needs)

      edit others = met.get_or_insert(color, [])
      for other in need {
        invariant others.all_distinct(known => known)
        invariant every known in others {
          known != color and any shared in needs { shared.has(color) and shared.has(known) }
        }

        if other != color { others.push_unique(other) }
      }
    }
  }

  met
}

spec fn slots_to_meet(count: Int) -> Int { max((count + 1) / 2, 1) }

// No grouping takes fewer slots than this, since a color meets at most two others in each palette.
fn fewest_slots(needs: [Colors]) -> Int {
  claim every palettes: List<Palette> {
    if serve(palettes, needs) { result <= 3 * palettes.size }
  }

  claim never panics

  met = meetings(needs)
  var slots = 0
  for _, others in met {
    invariant slots + _rest.entry_list().sum(entry => slots_to_meet(entry.value.size))
      == met.entry_list().sum(entry => slots_to_meet(entry.value.size))
    invariant 0 <= slots <= 256 * (met.size - _rest.size())

    proof pigeonhole_in_range(others, other => Int(other), 0, 256)
    slots += max(others.size.ceil_div(colors_per_palette - 1), 1)
  }

  prove every palettes: List<Palette> {
    if serve(palettes, needs) { slots <= 3 * palettes.size }
  } by {
    slots_are_needed(met, needs, palettes)
  }

  slots
}

// The groups that are worth trying for the largest need.
fn groups_around(largest: Colors, needs: [Colors]) -> List<Colors> {
  // A need of one color has that color to itself, so any such need fills a slot as well as another.
  var filled = copy largest
  for need in needs {
    if need.size == 1 and union(filled, need) is some(grown) { filled = grown }
  }

  var groups = List<Colors>()
  for need in needs {
    if need.size > 1 and union(largest, need) is some(grown) and grown.size > largest.size {
      groups.push_unique(grown)
    }
  }

  if groups.is_empty() or filled.size > largest.size { groups.push(filled) }
  groups
}
