// Tiles come before palettes. The best answer for these drawings isn't known, so each is compared
// with itself, packed with another limit on palettes or with its pins moved.

import random
import ./handheld { max_palettes }
import ./packer
import ./random_art { tangled_art }
import ./sketches { Art }

test "allowing more palettes never costs a tile, and more are only used to save one" (
  seed: u64,
  blank_zero: Bool,
) {
  set_time_limit(120s)
  var rng = random.new(seed)
  (art, enough) = tangled_art(edit rng)
  drawing = art.drawing()
  var counts = List<(Int, Int)>()
  for limit in 1..=max_palettes {
    background = packer.pack(drawing, limit, blank_zero) catch packer.DoesNotFit(_) {
      expect limit < enough and counts.is_empty()
      continue
    }

    counts.push((background.tile_count(), background.palettes.size))
  }

  expect counts == counts.sorted().reversed()
}

test "the palettes that a gap saves never cost a tile" (seed: u64, blank_zero: Bool) {
  set_time_limit(120s)
  var rng = random.new(seed)
  (art, _) = tangled_art(edit rng)

  // The same squares, with their pins moved down so that they leave no gap above tile 0.
  tiles = art.pins.map(((_, tile)) => tile).filter(tile => tile > 0)
  lowered = art.pins.map(((square, tile)) => (square, tiles.count(other => other <= tile)))
  fewest = packer.pack(Art { ..art, pins: lowered }.drawing(), 8, blank_zero).tile_count()
  expect packer.pack(art.drawing(), 8, blank_zero).tile_count()
    == max(fewest, (tiles.max() else 0) + 1)
}
