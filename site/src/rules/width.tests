import math { pi }

// Tries the line through every two points.
fn slow_width(points: [Point]) -> F64 {
  var gaps = List<F64>()
  for a in points {
    for b in points.filter(point => point.distance_to(a) > 1e-6) {
      offsets = points.map(p => {
        ((b.x - a.x) * (p.y - a.y) - (b.y - a.y) * (p.x - a.x)) / a.distance_to(b)
      })

      gaps.push((offsets.max() else 0.0) - (offsets.min() else 0.0))
    }
  }

  gaps.min() else 0.0
}

// As in folded cloth, many of the points are in line or in one place, but for how the sums round.
test "the width is the least gap at any angle" (places: [(u8, u8, i8)], eighths: u8, slant: i8) {
  along = Point.toward(F64(eighths) * pi / 4.0 + F64(slant) / 40.0)
  points = places.map(((x, y, error)) => {
    along * F64(x % 9) + along.quarter_turned() * F64(y % 5) + Point.toward(F64(error)) * 1e-14
  })

  expect (width_of(points) - slow_width(points)).abs() < 1e-11
}

test "a triangle is as wide as its least height, and a line has no width" {
  (corner, right, below) = (Point {}, Point { x: 20.0 }, Point { y: 15.0 })
  expect width_of([corner, right, below]) == 12.0
  expect width_of([corner, right]) == 0.0 and width_of([corner, below]) == 0.0
}
