import ./animation
import ./handheld { Pixels }
import ./legacy { Legacy }
import ./palette_model { FewPalettes, can_fit }
import ./sketches {
  Art, FewRows, FrameSketches, Sketch, Sketches, art_from, blank_square, drawing_of,
  expect_rules_kept, map_entries, marks, mirrored, numbered_shape, painted_shape,
}

test "a packed file keeps the spec's rules" (
  sketches: Sketches,
  rows: FewRows,
  limit: PaletteCount,
) {
  art = art_from(sketches, rows)
  drawing = art.drawing()
  file = pack(drawing, limit, blank_zero: false).encode() catch DoesNotFit(_) {
    expect legacy.pack(drawing, limit) fails legacy.GaveUp { .. }
    return
  }

  expect_rules_kept(file, art, limit)
}

test "it never takes more tiles than the old packer" (
  sketches: Sketches,
  rows: FewRows,
  limit: PaletteCount,
) {
  art = art_from(sketches, rows)
  drawing = art.drawing()
  old_file = legacy.pack(drawing, limit) catch legacy.GaveUp(_) { return }
  expect_rules_kept(old_file, art, limit)
  expect pack(drawing, limit, blank_zero: false).tile_count() <= Legacy.unpack(old_file).tile_count
}

// Returns how many tiles and palettes these squares take.
fn counts(squares: [Pixels], limit: PaletteCount = 8) -> (Int, Int) {
  drawing = drawing_of(squares)
  background = pack(drawing, limit, blank_zero: false)
  expect Legacy.unpack(background.encode()).matches(drawing)
  (background.tile_count(), background.palettes.size)
}

test "one shape in eight sets of colors takes one tile, whatever their order" {
  orders: List<[u8; 3]> = [[1, 2, 3], [3, 2, 1], [2, 1, 3], [2, 3, 1]]
  squares = List.filled_by(8, at => marks(orders[at / 2].map(color => color + u8(10 * at))))
  expect counts(squares) == (1, 8)
}

// The first two palettes share many shapes, and so do the next two. The few shapes that link the
// pairs only take one tile each if both palettes of a pair have their slots moved.
test "1,024 shapes fit when two pairs of palettes share a few of them" {
  var squares = List<Pixels>()
  for shape in 0..1024 {
    palettes: List<List<u8>> = match shape {
      0..=499 => [[1, 2, 3], [4, 5, 6]]
      500..=999 => [[7, 8, 9], [10, 11, 12]]
      1000..=1022 => [[4, 5, 6], [8, 7, 9]]
      else => [[13, 14, 15], [16, 17, 18], [19, 20, 21], [22, 23, 24]]
    }

    for colors in palettes { squares.push(painted_shape(shape, colors)) }
  }

  expect counts(squares) == (1024, 8)
}

test "513 shapes in two outline colors fit, when each is drawn in eight fill colors" {
  squares = List.filled_by(513 * 8, at => {
    shape = at / 8
    painted_shape(shape, [u8(1 + shape % 2), u8(3 + at % 8)])
  })

  expect counts(squares) == (513, 8)
}

test "a spare palette is spent on saving a tile, and on nothing else" {
  swapped = [marks([1, 2, 2]), mirrored(marks([2, 1, 1]))]
  expect counts(swapped) == (1, 2)
  expect counts(swapped, limit: 1) == (2, 1)
  expect counts([marks([1, 2, 2]), marks([2, 1])]) == (2, 1)
}

// With all eight palettes, the search for these colors gets stuck a tile short.
test "a full drawing that fits in fewer palettes isn't refused for being allowed more" {
  painted: List<(Int, List<u8>)> = [
    (3, [4, 1]),
    (5, [2, 4, 1]),
    (2, [3, 1, 4]),
    (3, [2, 3]),
    (1, [5]),
    (8, [4, 3]),
    (1, [3]),
    (9, [1, 5, 3]),
    (8, [5, 4]),
    (5, [1, 3, 4]),
    (9, [3, 4, 1]),
    (10, [5, 2]),
    (10, [3, 1]),
    (8, [3, 1]),
    (2, [3, 4, 1]),
    (10, [4, 1]),
    (6, [2, 5, 3]),
    (3, [1, 2]),
    (5, [5, 4, 2]),
    (1, [2]),
  ]

  squares = painted.map(((shape, colors)) => painted_shape(shape, colors))
    + List.filled_by(1016, at => numbered_shape(100 + at))
  expect counts(squares, limit: each(7, 8)) == (1024, 6)
}

test "it makes a change that only saves a tile along with a later one" {
  colors: List<List<u8>> = [[1, 4], [4, 1], [2, 7], [5, 1]]
  expect counts(colors.map(own => painted_shape(0, own)), limit: 4).0 == 1
}

test "a palette gives up a color that another holds, to make room for one that saves a tile" {
  squares = [
    painted_shape(1, [1, 3]),
    painted_shape(1, [3, 6]),
    painted_shape(0, [1, 5]),
    painted_shape(0, [3, 5]),
  ]

  expect counts(squares, limit: 2) == (2, 2)
}

test "a flip that swaps two colors needs no second palette" {
  expect counts([marks([1, 0, 0, 0, 0, 0, 0, 2]), marks([2, 0, 0, 0, 0, 0, 0, 1])]) == (1, 1)
}

test "it fits colors that the old packer can't" {
  drawing = drawing_of([marks([1]), marks([2]), marks([1, 3, 4]), marks([2, 5, 6])])
  expect legacy.pack(drawing, 2) fails legacy.GaveUp { square: 3, .. }
  expect Legacy.unpack(pack(drawing, 2, blank_zero: false).encode()).pixels == drawing.pixels
}

test "a drawing with no colors has one tile and one palette" {
  background = pack(drawing_of([blank_square, blank_square]), 8, blank_zero: false)
  expect background.tile_count() == 1 and background.palettes == [[0, 0, 0, 0]]
}

test "every misfit is reported, and the rarer colors are the ones to lose" {
  common = marks([5, 6, 7])
  squares = [marks([9, 8]), common, marks([4, 3, 2, 1]), common, marks([5]), marks([8, 9]), common]
  expect pack(drawing_of(squares, [(4, 2), (1, 2)]), 1, blank_zero: false) fails DoesNotFit {
    misfits: [
      Misfit { square: 0, reason: :no_palette([8, 9]) },
      Misfit { square: 2, reason: :too_many_colors([1, 2, 3, 4]) },
      Misfit { square: 4, reason: :unlike_pinned(1, 2) },
      Misfit { square: 5, reason: :no_palette([8, 9]) },
    ],
  }
}

test "each square that's unlike the first with its pin is reported" {
  squares = [marks([1]), marks([2]), marks([1]), marks([3]), marks([2]), marks([1])]
  expect pack(
    drawing_of(squares, [(0, 5), (1, 5), (2, 5), (3, 9), (4, 5), (5, 9)]),
    8,
    blank_zero: false,
  ) fails DoesNotFit {
    misfits: [
      Misfit { square: 1, reason: :unlike_pinned(0, 5) },
      Misfit { square: 4, reason: :unlike_pinned(0, 5) },
      Misfit { square: 5, reason: :unlike_pinned(3, 9) },
    ],
  }
}

test "a square is reported if there's no tile left for it" {
  expect pack(
    drawing_of(List.filled_by(1025, numbered_shape)),
    8,
    blank_zero: false,
  ) fails DoesNotFit { misfits: [Misfit { square: 1024, reason: :no_tile }] }
}

// With colors 2 and 4 first, three palettes give these squares the five tiles that the search needs
// four for. Other squares would then be named.
test "saving a palette doesn't change which squares are named, when tiles run out anyway" {
  painted: List<(Int, List<u8>)> = [
    (1, [2, 1]),
    (1, [3, 4]),
    (1, [2, 5]),
    (1, [1, 4]),
    (6, [2, 4, 5]),
    (7, [5, 2]),
    (7, [3, 2]),
    (6, [3, 2]),
    (1, [5, 4]),
  ]

  squares = painted.map(((shape, colors)) => painted_shape(shape, colors))
  expect counts(squares, limit: 5) == (5, 3)

  common = List.filled_by(3 * 1023, at => painted_shape(100 + at % 1023, [2]))
  misfits = List.filled_by(6, at => Misfit { square: 3 + at, reason: :no_tile })
  expect pack(drawing_of(squares + common), 5, blank_zero: false) fails DoesNotFit { misfits }
}

test "a pinned square passes over a palette that lacks its frames' colors" {
  art = Art {
    columns: 3,
    squares: [marks([1, 2, 3]), marks([1]), marks([1])],
    pins: [(1, 0), (2, 1)],
    frames: [(0, marks([4])), (0, marks([5, 1]))],
  }

  background = pack(art.drawing(), 8, blank_zero: false)
  expect background.palettes == [[0, 1, 2, 3], [0, 1, 4, 5]] and background.tile_count() == 3
  expect background.map.map(placement => placement.palette) == [0, 1, 0]
}

test "frames' colors count for each square with their pin, in naming misfits" {
  art = Art {
    columns: 7,
    squares: [
      marks([7]),
      marks([7]),
      blank_square,
      blank_square,
      blank_square,
      marks([5]),
      marks([5]),
    ],
    pins: [(2, 0), (3, 0), (4, 0), (5, 1), (6, 1)],
    frames: [(0, marks([3, 2])), (1, marks([4, 6])), (0, marks([1])), (1, marks([2]))],
  }

  expect pack(art.drawing(), 1, blank_zero: false) fails DoesNotFit {
    misfits: [
      Misfit { square: 0, reason: :no_palette([7]) },
      Misfit { square: 1, reason: :no_palette([7]) },
      Misfit { square: 5, reason: :too_many_colors([2, 4, 5, 6]) },
      Misfit { square: 6, reason: :too_many_colors([2, 4, 5, 6]) },
    ],
  }
}

test "a drawing is refused just when no palettes hold its colors along with its frames'" (
  sketches: Sketches,
  frames: FrameSketches,
  limit: FewPalettes,
) {
  art = art_from(sketches, 1).with_frames(frames.first_items(each(1, 2, 5)))
  needs = List.filled_by(art.squares.size, square => {
    Set.of(art.frames_of(square).flat_map(frame => frame.filter(color => color != 0)))
  })

  fits = can_fit(needs.map(need => need.keys()), limit)
  background = pack(art.drawing(), limit, blank_zero: false) catch DoesNotFit(_) {
    expect not fits
    return
  }

  expect fits
  expect_rules_kept(background.encode(), art, limit)
  for square, need in needs {
    expect Set.of(background.palettes[background.map[square].palette]).has_all(need)
  }
}

test "with blank_zero, each square that pins a color to tile 0 is reported, with the other misfits" {
  squares = [marks([2, 1]), marks([1, 2, 3, 4]), marks([2, 1]), blank_square, marks([1])]
  drawing = drawing_of(squares, [(3, 0), (2, 0), (0, 0), (4, 1)])
  expect pack(drawing, 8, blank_zero: true) fails DoesNotFit {
    misfits: [
      Misfit { square: 0, reason: :colors_in_tile_zero([1, 2]) },
      Misfit { square: 1, reason: :too_many_colors([1, 2, 3, 4]) },
      Misfit { square: 2, reason: :colors_in_tile_zero([1, 2]) },
      Misfit { square: 3, reason: :unlike_pinned(0, 0) },
    ],
  }
}

test "with blank_zero, tile 0 can only have frames that are transparent too" {
  art = Art {
    columns: 2,
    squares: [[1; 64], blank_square],
    pins: [(1, 0)],
    frames: [(0, blank_square)],
  }

  expect map_entries(pack(art.drawing(), 8, blank_zero: true).encode(), art) == [1, 0]
  expect pack(
    Art { ..art, frames: art.frames + [(0, marks([7]))] }.drawing(),
    8,
    blank_zero: true,
  ) fails DoesNotFit { misfits: [Misfit { square: 1, reason: :colors_in_tile_zero([7]) }] }
}

test "with blank_zero, a palette is spent if the blank tile leaves too few numbers below a pin" {
  drawing = drawing_of([[2; 64], [3; 64], blank_square], [(2, 2)])
  (plain, zeroed) = (pack(drawing, 2, blank_zero: false), pack(drawing, 2, blank_zero: true))
  expect (plain.tile_count(), plain.palettes.size) == (3, 1)
  expect (zeroed.tile_count(), zeroed.palettes.size) == (3, 2)
}

// The model starts from the map without the option. Transparent squares become zeros, and the other
// tiles take the numbers from 1 that aren't pinned, as they first appear.
fn renumbered(entries: [Int], art: Art) -> List<Int> {
  pins = Map.of_pairs(art.pins)
  free = List.filled_by(1023, at => at + 1).filter(number => not pins.values().has(number))
  var numbers = Map<Int, Int>(), changed = List<Int>()
  for square, entry in entries {
    if pins.has(square) {
      changed.push(entry)
    } else if art.squares[square] == blank_square and not pins.values().has(0) {
      changed.push(0)
    } else {
      changed.push(entry / 0x400 * 0x400 + numbers.get_or_insert(entry % 0x400, free[numbers.size]))
    }
  }

  changed
}

test "blank_zero renumbers the tiles, and zeros then show nothing at any step" (
  sketches: Sketches,
  rows: FewRows,
  frames: FrameSketches,
  limit: PaletteCount,
) {
  // Some sketches are rubbed out, so that wholly transparent squares are common.
  rubbed = sketches.map(((sketch, pin)) => {
    (if sketch.inks[0] == 1 { Sketch { ..sketch, inks: [0; 3] } } else { sketch }, pin)
  })

  art = art_from(rubbed, rows).with_frames(frames).within_three_colors()
  drawing = art.drawing()
  plain = pack(drawing, limit, blank_zero: false) catch DoesNotFit(_) {
    expect pack(drawing, limit, blank_zero: true) fails DoesNotFit { .. }
    return
  }

  if art.pins.any(((square, tile)) => {
    tile == 0 and art.frames_of(square).any(frame => frame != blank_square)
  }) {
    expect pack(drawing, limit, blank_zero: true) fails DoesNotFit { .. }
    return
  }

  background = pack(drawing, limit, blank_zero: true)
  file = background.encode()
  expect_rules_kept(file, art, limit)
  if background.palettes == plain.palettes {
    expect map_entries(file, art) == renumbered(map_entries(plain.encode(), art), art)
  } else {
    // The blank tile has taken a number from the gap below a pin, which had held all of the others.
    expect art.pins.any(((_, tile)) => tile == plain.tile_count() - 1)
    expect not art.pins.any(((_, tile)) => tile == 0)
  }

  expect 0 <= background.tile_count() - plain.tile_count() <= 1
  expect file[12 + 4 * background.palettes.size..][..16].all(byte => byte == 0)

  frames_file = animation.file_for(background, drawing, file)
  for step in 0..=art.frames.size {
    var played = animation.play(file, frames_file, step)
    expect Legacy.unpack(played).pixels == art.at_step(step).pixels()

    for at in file.size - 2 * art.squares.size..file.size { played[at] = 0 }
    expect Legacy.unpack(played).pixels.all(color => color == 0)
  }
}
