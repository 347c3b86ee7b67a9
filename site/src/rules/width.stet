// Measures how narrow a shape is, whichever way it lies.
import ./point { Point }

// The least gap between two parallel lines, at any angle, that hold all of the points. One of those
// lines always runs along a side of the points' convex hull.
pub fn width_of(points: [Point]) -> F64 {
  corners = hull_of(points)
  gaps = List.filled_by(corners.size, i => {
    side = corners[(i + 1) % corners.size] - corners[i]
    gap_of(corners, side.direction().quarter_turned())
  })

  gaps.min() else 0.0
}

fn gap_of(points: [Point], across: Point) -> F64 {
  var least = F64.max_value(), most = F64.min_value()
  for point in points {
    least = min(least, point.dot(across))
    most = max(most, point.dot(across))
  }

  most - least
}

// The points that a thread would touch if it were pulled tight around them all, in order.
fn hull_of(points: [Point]) -> List<Point> {
  left = points.min_by(point => point.x) else return []
  right = points.max_by(point => point.x) else return []
  corners_between(points, left, right) + corners_between(points, right, left)
}

// The hull from one of its corners up to another, which is left out.
fn corners_between(points: [Point], from: Point, to: Point) -> List<Point> {
  outward = (to - from).quarter_turned()
  beyond = points.filter(point => (point - from).dot(outward) > 0.0)
  furthest = beyond.max_by(point => (point - from).dot(outward)) else return [from]
  corners_between(beyond, from, furthest) + corners_between(beyond, furthest, to)
}
