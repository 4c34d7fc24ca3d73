// Which tile numbers are left for the squares that aren't pinned. Choosing palettes, numbering
// tiles and naming the squares that lack one all go by this.

import ./handheld { TileNumber, max_tiles }
import ./refusals { is_pinned, unpinned_numbers }

// The numbers that aren't pinned, lowest first.
pub fn free_numbers(pins: Map<Size, TileNumber>) -> List<TileNumber> {
  claim every number in result {
    every _, pin in pins { number != pin }
  }

  claim every later in 0..result.size {
    every earlier in 0..later { result[earlier] < result[later] }
  }

  claim result.size == unpinned_numbers(pins)
  claim if not is_pinned(0, pins) { result.first() == 0 }

  pinned = Set.of(pins.values())
  var free = List<TileNumber>()
  for number in 0..max_tiles {
    invariant free.size
      == range_list(0, number).count(each_number => not is_pinned(each_number, pins))

    if not pinned.has(number) { free.push(number) }
  }

  free
}

// With `blank_zero`, 0 goes to the blank tile even if no square shows that, unless a pin has 0 to
// itself.
pub fn reserves_zero(pins: Map<Size, TileNumber>, blank_zero: Bool) -> Bool {
  claim result == (blank_zero and not is_pinned(0, pins))

  blank_zero and pins.all((_, pin) => pin != 0)
}

// How many different tiles the unpinned squares can have: below the highest pin, where they don't
// raise the total, and in all.
pub data Room { below_pins: Size, in_all: Size }

// `shows_blank` says whether the blank tile is one of theirs.
pub fn room_for(pins: Map<Size, TileNumber>, blank_zero: Bool, shows_blank: Bool) -> Room {
  spec is_zero_spent = blank_zero and not is_pinned(0, pins) and not shows_blank
  claim result.in_all == unpinned_numbers(pins) - if is_zero_spent { 1 } else { 0 }
  claim result.below_pins <= result.in_all
  claim never panics

  var free = free_numbers(pins)
  if reserves_zero(pins, blank_zero) and not shows_blank { free.remove(0) }
  highest_pin = pins.values().max() else 0
  Room { below_pins: free.count(number => number < highest_pin), in_all: free.size }
}
