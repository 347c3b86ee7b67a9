import ./grid { patch_at }
import ./helpers { point }
import ./pile { Spot }

test "a fold lays the grabbed side on top, as its mirror image" {
  pile = folded(Pile.flat(), point(0.0, 50.0), point(127.0, 50.0))
  expect pile.spots[patch_at(9, 2)] == Spot { at: point(125.0, 9.0), layer: 1 }
  expect pile.spots[patch_at(9, 125)] == Spot { at: point(125.0, 9.0), layer: 0 }
}

test "a second fold turns the lifted layers upside down" {
  half = folded(Pile.flat(), point(0.0, 0.0), point(127.0, 0.0))
  quarter = folded(half, point(100.0, 0.0), point(100.0, 127.0))
  corners = [patch_at(127, 127), patch_at(127, 0), patch_at(0, 0), patch_at(0, 127)]
  for layer, corner in corners {
    expect quarter.spots[corner] == Spot { at: point(127.0, 127.0), layer }
  }
}

test "a fold that misses the cloth changes nothing" {
  expect folded(Pile.flat(), point(-50.0, 0.0), point(-10.0, 0.0)) == Pile.flat()
}

test "pleats stack up in order, on both sides of the hand" {
  pile = pleated(Pile.flat(), point(32.0, 0.0), point(64.0, 0.0))
  for layer, column in [24, 40, 88, 104] {
    expect pile.spots[patch_at(5, column)] == Spot { at: point(40.0, 5.0), layer }
  }
}
