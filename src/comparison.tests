import ./sketches { drawing_of, marks }

test "a file is judged against the drawing" {
  drawing = drawing_of([marks([1]), marks([2])])
  file = legacy.pack(drawing, 8)
  measures = Measures { tiles: 2, palettes: 1, bytes: 52 }
  expect inspect(drawing, file) == :faithful(measures)
  expect inspect(drawing_of([marks([1]), marks([2, 0, 0, 0, 0, 0, 0, 0, 0, 2])]), file)
    == :unfaithful(measures, "differs at pixel 9,1")
  expect inspect(drawing_of([marks([1])]), file) == :unfaithful(measures, "has the wrong size")
  expect inspect(drawing, file[1..]) == :refused("can't be unpacked: it isn't a background file")
}
