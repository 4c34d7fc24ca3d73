import ./handheld { Pixels }
import ./legacy { Legacy }
import ./sketches {
  blank_square, drawing_of, flips_of, marks, mirrored, numbered_shape, upside_down,
}

// Assembles squares that all use one palette, and checks the result with the old unpacker.
fn assembled(squares: [Pixels], pins: [(Int, Int)] = [], blank_zero: Bool = false) -> Background {
  drawing = drawing_of(squares, pins)
  plan = Plan { palettes: [[0, 1, 2, 3]], choices: List.filled(squares.size, 0) }
  background = assemble(drawing, plan, blank_zero)
  expect Legacy.unpack(background.encode()).pixels == drawing.pixels
  background
}

fn Background.numbers(self) -> List<Int> { @map.map(placement => placement.tile) }

test "a square and its three flips share a tile" (tile: Tile) {
  square = marks(tile.map(slot => u8(slot)))
  expect assembled(flips_of(square)).tile_count() == 1
}

test "a pinned tile isn't shared with a square like it, or with another pin" {
  flag = marks([1, 2])
  background = assembled([flag, flag, flag, mirrored(flag), flag], [(0, 3), (1, 0), (4, 3)])
  expect background.numbers() == [3, 0, 1, 1, 3]
  expect background.map[0].flip == :as_is and background.tile_count() == 4
}

test "every tile number can be used" {
  background = assembled(List.filled_by(1024, numbered_shape), [(0, 1023)])
  expect background.numbers()[..3] == [1023, 0, 1] and background.tile_count() == 1024
}

test "when tiles run out, the squares with the least used ones are blamed" {
  // The last two shapes are each used twice, so the two before them lose.
  squares = List.filled_by(1026, numbered_shape) + [numbered_shape(1025), numbered_shape(1024)]
  expect assembled(squares) fails OutOfTiles { squares: [1022, 1023] }
}

test "every square of a tile that loses is blamed, in reading order, and the rest then fit" {
  // The first 1,024 shapes are used three times. Two more are used twice, flipped the second time.
  common = List.filled_by(3 * 1024, at => numbered_shape(at % 1024))
  (first, second) = (numbered_shape(2000), numbered_shape(2001))
  squares = [first, second].list() + common + [mirrored(first), upside_down(second)]
  expect assembled(squares) fails OutOfTiles { squares: [0, 1, 3074, 3075] }
  expect assembled(common).tile_count() == 1024
}

test "a pin takes up a number, and is never blamed" {
  squares = List.filled_by(1024, numbered_shape) + [numbered_shape(0)]
  expect assembled(squares, [(1024, 9)]) fails OutOfTiles { squares: [1023] }
}

test "with blank_zero, transparent squares have tile 0, and the others are numbered from 1" {
  (flag, dot) = (marks([1, 2]), marks([3]))
  expect assembled([flag, blank_square, dot, mirrored(flag), blank_square], blank_zero: true)
      .numbers()
    == [1, 0, 2, 1, 0]
  expect assembled([flag, dot, dot], [(1, 1)], blank_zero: true).numbers() == [2, 1, 3]
}

test "with blank_zero, a pinned transparent square keeps its number to itself" {
  dot = marks([3])
  expect assembled([dot, blank_square, blank_square], [(1, 5)], blank_zero: true).numbers()
    == [1, 5, 0]
  expect assembled([dot, blank_square, blank_square], [(1, 0)], blank_zero: true).numbers()
    == [1, 0, 2]
}

test "the blank tile is one of the 1,024, whether or not a square shows it" {
  blanks = List.filled(each(0, 1), blank_square)
  expect assembled(List.filled_by(1023, numbered_shape) + blanks, blank_zero: true).tile_count()
    == 1024
  expect assembled(
    List.filled_by(1024, numbered_shape) + blanks,
    blank_zero: true,
  ) fails OutOfTiles { squares: [1023] }
}

test "only blank_zero spares a transparent square whose tile is the least used" {
  squares = List.filled_by(2048, at => numbered_shape(at % 1024)) + [blank_square]
  expect assembled(squares) fails OutOfTiles { squares: [2048] }
  expect assembled(squares, blank_zero: true) fails OutOfTiles { squares: [1023, 2047] }
}

test "a transparent square is spared if tile 0 is pinned, unless every number is" {
  squares = [blank_square].list() + List.filled_by(1023, numbered_shape) + [blank_square]
  expect assembled(squares, [(0, 0)], blank_zero: true) fails OutOfTiles { squares: [1023] }

  pins = List.filled_by(1024, at => (at, at))
  expect assembled(squares, pins[..1023], blank_zero: true) fails OutOfTiles { squares: [1023] }
  expect assembled(squares, pins, blank_zero: true) fails OutOfTiles { squares: [1024] }
}

test "if every other number is pinned, tile 0 is only for transparent squares" {
  squares = List.filled_by(1023, numbered_shape) + [blank_square]
  pins = List.filled_by(1023, at => (at, at + 1))
  expect assembled(squares, pins, blank_zero: true).numbers()[1023] == 0
  expect assembled(squares + [marks([2])], pins, blank_zero: true) fails OutOfTiles {
    squares: [1024],
  }
}

type SomePins = List<TileNumber> where it.size <= 4

// The search for palettes judges its answers by this room, before any tile has a number.
test "tiles pass the highest pin, and run out, just where room_for says" (
  numbers: SomePins,
  blank_zero: Bool,
  shows_blank: Bool,
) {
  set_time_limit(120s)
  pins = List.filled_by(numbers.size, at => (at, Int(numbers[at])))
  pinned = List.filled(pins.size, blank_square)
  room = room_for(Map.of(pins, ((at, _)) => (Size(at), numbers[at])), blank_zero, shows_blank)
  shapes = List.filled_by(room.in_all + 1, at => {
    if at == 0 and shows_blank { blank_square } else { numbered_shape(at) }
  })

  expect assembled(pinned + shapes[..room.in_all], pins, blank_zero).tile_count() == 1024
  expect assembled(pinned + shapes, pins, blank_zero) fails OutOfTiles {
    squares: [pinned.size + room.in_all],
  }

  if numbers.max() is some(highest) and room.below_pins < room.in_all {
    one_past = pinned + shapes[..room.below_pins + 1]
    expect assembled(one_past, pins, blank_zero).tile_count() == highest + 2
  }
}
