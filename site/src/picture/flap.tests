import ../rules/grid { patch_at }

test "left alone, the cloth hangs with every patch in its row and column" {
  var flap = Flap(1.0)
  expect flap.vigor() > 0.5
  flap.advance(none, 0.0, 8.0)
  expect flap.vigor() == 0.0

  mesh = flap.mesh()
  for row in 0..side {
    for column in 0..side {
      expected = Point { x: (F64(column) - 63.5) * 4.05, y: line_height + F64(row) * 4.15 }
      expect mesh[patch_at(row, column)].at().distance_to(expected) < 25.0
    }
  }
}

test "however wildly the cloth is pulled, it stays on its pegs and on the stage" (
  hands: [(i8, i8); 12],
) {
  var flap = Flap(1.0)
  for (x, y) in hands {
    flap.advance(Point { x: F64(x), y: F64(y) } * 5.0, 400.0, 0.1)
  }

  expect flap.mesh()[0].at() == peg_places()[0]
  expect flap.mesh().all(vertex => vertex.at().length() < 760.0)
}
