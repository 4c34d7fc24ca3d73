import ./sketches { Sketch, marks, mirrored, upside_down }

test "a flip or a change of colors keeps the shape" (sketch: Sketch) {
  pixels = sketch.pixels()
  recolored = handheld.pixels_by(at => if pixels[at] == 0 { 0 } else { 100 - pixels[at] })
  for other in [recolored, mirrored(recolored), upside_down(pixels)] {
    expect shape_of(other).0 == shape_of(pixels).0
  }
}

test "transparency isn't a color that can be changed" {
  expect shape_of(marks([1, 0, 1])).0 != shape_of(marks([1, 2, 1])).0
}

test "a shape that's a flip of itself is read both ways" {
  expect shape_of(marks([5, 0, 0, 0, 0, 0, 0, 6])).1 == [[5, 6], [6, 5]]
}

test "each order of three colors is a different arrangement" {
  orders: List<Colors> = [[1, 2, 3], [1, 3, 2], [2, 1, 3], [2, 3, 1], [3, 1, 2], [3, 2, 1]]
  expect orders.map(order => arrangement(order, [0, 1, 2, 3])).sorted() == [1, 2, 4, 8, 16, 32]
  expect arrangement([1, 4], [0, 1, 2, 3]) == 0
}
