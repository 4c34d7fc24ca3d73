// Arranges the palettes so that as many squares as it can find share tiles. For as long as it
// helps, it changes one palette, or moves the slots of several together. It also tries palettes
// that all begin with the same colors. So its answer is good, but not always the best.

import ./color_groups { Colors, has_group, has_palette, holds, is_within, serve, union }
import ./handheld { Palette, PaletteCount, has_no_repeats, max_palettes, palette_of, transparent }
import ./shapes { Coloring, arrangement_count, arrangements_in_any, fewest_arrangements }
import ./tile_numbers { Room }

// What the palettes have to do.
pub data Demand {
  needs: List<Colors>,  // These are every square's colors, in the order that they're first drawn.
  colorings: List<Coloring>,
  // A family is the colorings of one shape, as places in that list. Its value is how many shapes
  // have it.
  families: Map<List<Size>, Int>,
  room: Room,
}

// Each coloring is that of a need, and the families count no more squares than a drawing can have.
pub spec fn Demand.is_consistent(self) -> Bool {
  every coloring in @colorings {
    any need in @needs { shapes.is_coloring_of(coloring, need) }
  }
    and every family, shape_count in @families {
      shape_count > 0 and family.size > 0 and every place in family { place < @colorings.size }
    }
    and @families.entry_list().sum(entry => entry.value * entry.key.size) <= 1 << 32
}

// The search keeps this true at every step.
pub spec fn Demand.is_met_by(self, palettes: [Palette]) -> Bool {
  serve(palettes, @needs) and every palette in palettes { has_no_repeats(palette) }
}

// Lower is better, and the first field matters most. A straggler is a coloring that can't use its
// shape's most popular tile. Counting those rewards a change that only saves a tile after another.
data Score { tiles: Int, stragglers: Int }

Score is Ordered

fn Demand.score(self, palettes: [Palette]) -> Score {
  proved require @is_consistent() and serve(palettes, @needs)
  claim result.tiles >= 0 and result.stragglers >= 0
  claim never panics

  by_coloring = @colorings.map(coloring => arrangements_in_any(palettes, coloring))
  prove every own in by_coloring { own != 0 }
  var score = Score { tiles: 0, stragglers: 0 }
  for family, shape_count in @families {
    invariant 0 <= score.tiles and 0 <= score.stragglers
    invariant score.tiles + 8 * _rest.entry_list().sum(entry => entry.value * entry.key.size)
      <= 8 << 32
    invariant score.stragglers + _rest.entry_list().sum(entry => entry.value * entry.key.size)
      <= 1 << 32

    usable = family.map(coloring => by_coloring[coloring])
    var most = 0
    for bit in 0..arrangement_count { most = max(most, usable.count(own => (own >> bit) & 1 == 1)) }
    score.tiles += shape_count * fewest_arrangements(usable).count_ones()
    score.stragglers += shape_count * (usable.size - most)
  }

  score
}

// The needs that only the palette at this place holds.
fn Demand.relying_on(self, palettes: [Palette], place: Size) -> List<Colors> {
  proved require place < palettes.size and serve(palettes, @needs)
  claim every need in result { is_within(need, palettes[place]) }
  claim every need in @needs {
    result.has(need) or has_palette(need, palettes.without(place))
  }

  @needs.filter(need => {
    holds(palettes[place], need) and palettes.count(palette => holds(palette, need)) == 1
  })
}

const slot_orders = [[1, 2, 3], [1, 3, 2], [2, 1, 3], [2, 3, 1], [3, 1, 2], [3, 2, 1]]

fn colors_of(palette: Palette) -> Colors {
  proved require has_no_repeats(palette)
  claim every color: u8 {
    result.has(color) == (color != transparent and palette.has(color))
  }

  claim never panics

  palette.filter(color => color != transparent)
}

// Every way to move a palette's colors among its slots.
fn orders_of(palette: Palette) -> List<Palette> {
  proved require has_no_repeats(palette)
  claim result.size == arrangement_count
  claim every moved in result { has_no_repeats(moved) and is_within(palette, moved) }

  slot_orders.map(order => [transparent, palette[order[0]], palette[order[1]], palette[order[2]]])
}

// What could take a palette's place: its colors, or just those that it has to keep, in any order
// and with any need added that fits.
fn Demand.replacements(self, palettes: [Palette], place: Size) -> Set<Palette> {
  proved require place < palettes.size and @is_met_by(palettes)
  claim never panics
  claim every palette in result { @is_met_by(palettes.with_item_at(place, palette)) }

  relying = @relying_on(palettes, place)
  present = colors_of(palettes[place])
  required = Set.of(relying.flatten()).keys()
  prove every need in relying { is_within(need, required) and is_within(need, present) }
  proof pigeonhole(required, color => color, present)

  var found = Set<Palette>()
  for base in [present, Colors(required)] {
    invariant every palette in found {
      has_no_repeats(palette) and every need in relying { is_within(need, palette) }
    }

    for need in @needs {
      found.extend(orders_of(palette_of(union(base, need) else base)))
    }
  }

  found
}

// Every way to move the slots of some of the palettes, all in the same way. Those go on sharing
// tiles with each other, which they wouldn't if they were moved one at a time.
fn joint_moves(palettes: [Palette]) -> List<List<Palette>> {
  proved require palettes.size <= max_palettes
    and every palette in palettes { has_no_repeats(palette) }
  claim every moved in result {
    moved.size == palettes.size and every at, palette in moved {
      has_no_repeats(palette) and is_within(palettes[at], palette)
    }
  }

  claim never panics

  orders = palettes.map(palette => orders_of(palette))
  var moves = List<List<Palette>>()

  // This has a bit for each palette that moves. The last can stay, since moving all gains nothing.
  for movers in 1..(1 << palettes.size) / 2 {
    for order in 1..arrangement_count {
      moves.push(List.filled_by(palettes.size, at => {
        if (movers >> at) & 1 == 1 { orders[at][order] } else { palettes[at] }
      }))
    }
  }

  moves
}

fn Demand.improve(self, edit palettes: List<Palette>) {
  proved require @is_consistent() and @is_met_by(palettes) and palettes.size <= max_palettes
  claim never panics
  claim @is_met_by(palettes)
  claim palettes.size == old palettes.size
  claim @score(palettes).tiles <= @score(old palettes).tiles

  var best = @score(palettes)
  spec first_tiles = best.tiles
  loop {
    decreases (best.tiles, best.stragglers)
    invariant @is_met_by(palettes) and best == @score(palettes) and best.tiles <= first_tiles

    before = best
    for place in 0..palettes.size {
      invariant @is_met_by(palettes) and best == @score(palettes) and best.tiles <= first_tiles

      invariant best <= before

      spec start = palettes
      var winner = palettes[place]
      for replacement in @replacements(palettes, place) {
        invariant palettes == start.with_item_at(place, palettes[place])
        invariant @is_met_by(start.with_item_at(place, winner))
        invariant best == @score(start.with_item_at(place, winner)) and best.tiles <= first_tiles

        palettes[place] = replacement
        score = @score(palettes)
        if score < best {
          best = score
          winner = replacement
        }
      }

      palettes[place] = winner
    }

    if best < before { continue }
    for moved in joint_moves(palettes) {
      invariant @is_met_by(palettes) and best == @score(palettes) and best.tiles <= first_tiles
      invariant best <= before and palettes.size == old palettes.size

      score = @score(moved)
      if score < best {
        best = score
        palettes = moved
      }
    }

    if best == before { return }
  }
}

// Removes the palettes that neither hold a need alone nor save a tile. A tile isn't worth saving if
// the shapes take no more than `tiles_allowed` without that.
fn Demand.trim(self, edit palettes: List<Palette>, tiles_allowed: Int) {
  proved require @is_consistent() and @is_met_by(palettes)
  claim never panics
  claim @is_met_by(palettes)
  claim palettes.size <= old palettes.size
  claim @score(palettes).tiles <= max(@score(old palettes).tiles, tiles_allowed)

  tiles = max(@score(palettes).tiles, tiles_allowed)
  for place in reverse 0..palettes.size {
    invariant @is_met_by(palettes) and @score(palettes).tiles <= tiles

    if not @relying_on(palettes, place).is_empty() { continue }
    removed = palettes.remove(place)
    if @score(palettes).tiles > tiles { palettes.insert(place, removed) }
  }
}

// The palettes that the old packer makes, if it can.
fn first_fit(needs: [Colors], limit: PaletteCount) -> List<Colors>? {
  claim if result is some(groups) {
    groups.size == limit and every need in needs { has_group(need, groups) }
  }

  var groups: List<Colors> = List.filled(limit, [])
  for at, need in needs {
    invariant groups.size == limit and every done in needs[..at] { has_group(done, groups) }

    place = try groups.find_where(group => union(group, need) is not none)
    groups[place] = try union(groups[place], need)
  }

  groups
}

// Puts each group's colors in order in a palette, and leaves any other palettes empty.
fn palettes_for(groups: [Colors], limit: PaletteCount) -> List<Palette> {
  proved require groups.size <= limit
  claim result.size == limit and every palette in result { has_no_repeats(palette) }
  claim every at, group in groups { is_within(group, result[at]) }
  claim never panics

  var palettes = groups.map(group => palette_of(group))
  palettes.grow_to(limit, palette_of([]))
  palettes
}

// Returns the best palettes that the search reaches from these groups.
fn Demand.search_from(self, groups: [Colors], limit: PaletteCount) -> List<Palette> {
  proved require @is_consistent()
    and groups.size <= limit
    and every need in @needs { has_group(need, groups) }
  claim @is_met_by(result) and result.size <= limit
  claim @score(result).tiles <= @score(palettes_for(groups, limit)).tiles
  claim never panics

  var palettes = palettes_for(groups, limit)
  @improve(edit palettes)
  @trim(edit palettes, tiles_allowed: 0)
  palettes
}

// The first of these with the fewest tiles, and then the fewest palettes.
fn Demand.leanest(self, answers: [List<Palette>]) -> List<Palette> {
  proved require @is_consistent() and answers.size > 0
  proved require every palettes in answers { @is_met_by(palettes) }
  claim answers.has(result)
  claim every palettes in answers { @score(result).tiles <= @score(palettes).tiles }
  claim never panics

  answers.min_by(palettes => (@score(palettes).tiles, palettes.size))
    else panic("there's an answer")
}

// The search starts from `groups`, and also from the old packer's palettes, so that it never ends
// with more tiles than that does.
fn Demand.search_within(self, groups: [Colors], limit: PaletteCount) -> List<Palette> {
  proved require @is_consistent() and groups.size <= limit
  proved require every need in @needs { has_group(need, groups) }
  claim @is_met_by(result) and result.size <= limit
  claim if first_fit(@needs, limit) is some(old_groups) {
    @score(result).tiles <= @score(palettes_for(old_groups, limit)).tiles
  }

  claim never panics

  own = @search_from(groups, limit)
  other = @search_from(first_fit(@needs, limit) else return own, limit)
  @leanest([own, other])
}

// Every way to pick at most two of these.
fn up_to_two_of(colors: [u8]) -> List<List<u8>> {
  claim every picked in result { picked.size <= 2 }
  claim never panics

  var picks: List<List<u8>> = [[]]
  for at, color in colors {
    picks.push([color])
    for earlier in colors[..at] { picks.push([earlier, color]) }
  }

  picks
}

// A palette for each other color, with the shared ones first in all of them, if those will do.
fn Demand.palettes_sharing(
  self,
  shared: [u8],
  colors: [u8],
  limit: PaletteCount,
) -> List<Palette>? {
  proved require shared.size <= 2
  claim if result is some(palettes) { @is_met_by(palettes) and palettes.size <= limit }
  claim never panics

  // A color that's shared would be in its group twice, so it gets none.
  groups = colors.filter_map(color => Colors.of(shared + [color]))
  if groups.size > limit or not @needs.all(need => groups.any(group => holds(group, need))) {
    return none
  }

  palettes_for(groups, limit)
}

// The search can miss these, since they may only save a tile once every palette has changed.
fn Demand.around_shared_colors(self, limit: PaletteCount) -> List<List<Palette>> {
  claim every palettes in result { @is_met_by(palettes) and palettes.size <= limit }
  claim never panics

  colors = handheld.colors_in(@needs.flatten())
  up_to_two_of(colors).filter_map(shared => @palettes_sharing(shared, colors, limit))
}

// A gap below a pin counts in the total whether or not it's filled.
fn Demand.total_tiles(self, palettes: [Palette]) -> Int {
  proved require @is_consistent() and serve(palettes, @needs)

  max(@score(palettes).tiles, @room.below_pins)
}

// The lower total of tiles wins. If that's the same and the drawing fits, fewer palettes win.
fn Demand.prefers(self, palettes: [Palette], rival: [Palette]) -> Bool {
  proved require @is_consistent() and serve(palettes, @needs) and serve(rival, @needs)

  (tiles, rival_tiles) = (@total_tiles(palettes), @total_tiles(rival))
  if tiles != rival_tiles { return tiles < rival_tiles }
  tiles <= @room.in_all and palettes.size < rival.size
}

// Returns the first of these candidates that no other is preferred to, so their order settles ties:
// 1. The search's leanest answer. If several are as lean, it's the one for `limit`, or else the one
//    for the lowest limit.
// 2. The search's answer for each limit, from the lowest up. Spare palettes can lead it astray, and
//    this way allowing more of them never gives a worse result.
// 3. The palettes that put shared colors first.
// Those of 2 and 3 are trimmed of any palette that a gap below a pin lets them do without.
pub fn arrange(demand: Demand, groups: [Colors], limit: PaletteCount) -> List<Palette> {
  proved require demand.is_consistent() and groups.size <= limit
  proved require every need in demand.needs { has_group(need, groups) }
  claim demand.is_met_by(result) and result.size <= limit
  claim if first_fit(demand.needs, limit) is some(old_groups) {
    demand.score(result).tiles
      <= max(demand.score(palettes_for(old_groups, limit)).tiles, demand.room.below_pins)
  }

  claim never panics

  widest = demand.search_within(groups, limit)
  var narrower = List<List<Palette>>()
  for lower in max(groups.size, 1)..limit { narrower.push(demand.search_within(groups, lower)) }

  var best = demand.leanest([widest] + narrower)
  for answer in narrower + [widest] + demand.around_shared_colors(limit) {
    var candidate = copy answer
    demand.trim(edit candidate, tiles_allowed: demand.room.below_pins)
    if demand.prefers(candidate, best) { best = candidate }
  }

  best
}
