import ./file_spec
import ./packer
import ./rules
import ./sketches { Art, blank_square, drawing_of, marks, mirrored, upside_down }

test "a file is judged against the drawing" {
  drawing = drawing_of([marks([1]), marks([2])])
  file = legacy.pack(drawing, 8)
  measures = Measures { tiles: 2, palettes: 1, bytes: 52 }
  expect inspect(drawing, file) == :faithful(measures)
  expect inspect(drawing_of([marks([1]), marks([2, 0, 0, 0, 0, 0, 0, 0, 0, 2])]), file)
    == :wrong_pixel(measures, 9, 1)
  expect inspect(drawing_of([marks([1])]), file) == :wrong_size(measures)
  expect inspect(drawing, file[1..]) == :refused("it isn't a background file")
}

test "a wrong pixel is found in any row of squares" {
  art = Art { columns: 2, squares: List.filled(6, marks([1])), pins: [] }
  var other = copy art
  other.squares[5][63] = 1
  expect inspect(art.drawing(), legacy.pack(other.drawing(), 8)).verdict()
    == "differs at pixel 15,23"
}

// The proofs read a file by file_spec.stet, and the comparison by the old unpacker. This sets one
// against the other.
fn is_said_to_match(drawing: Drawing, file: [u8]) -> Bool {
  tested claim result
    == (file_spec.is_well_formed(file)
      and rules.shows_every_pixel(file, drawing)
      and every palette in 0..file_spec.palette_count(file) {
        file_spec.palette_color(file, palette, 0) == 0
      })

  inspect(drawing, file).verdict() == "matches the drawing"
}

test "with any one bit changed, a file only matches if it still shows the drawing" {
  hook = marks([1, 2, 2, 3])
  squares = [hook, mirrored(hook), upside_down(hook), marks([4]), blank_square, marks([5, 6, 6, 7])]
  drawing = Art { columns: 2, squares, pins: [] }.drawing()
  file = packer.pack(drawing, 8, blank_zero: false).encode()
  expect is_said_to_match(drawing, file)

  var harmless = 0
  for bit in 0..file.size * 8 {
    var damaged = copy file
    damaged[bit / 8] ^= 1 << (bit % 8)
    if is_said_to_match(drawing, damaged) { harmless += 1 }
  }

  // Both answers come up, since a change to an unused slot doesn't show.
  expect 0 < harmless < file.size * 8
}
