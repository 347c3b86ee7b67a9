// A position or a direction in the plane, with y pointing down.
pub data Point { x: F64 = 0.0, y: F64 = 0.0 }
pub Point is vector

pub fn Point.toward(angle: F64) -> Point { Point { x: angle.cos(), y: angle.sin() } }

pub fn Point.dot(self, other: Point) -> F64 { @x * other.x + @y * other.y }
pub fn Point.length(self) -> F64 { @dot(self).sqrt() }
pub fn Point.distance_to(self, other: Point) -> F64 { (other - self).length() }
pub fn Point.angle(self) -> F64 { @y.atan2(@x) }
pub fn Point.quarter_turned(self) -> Point { Point { x: -@y, y: @x } }

pub fn Point.turned(self, angle: F64) -> Point {
  self * angle.cos() + @quarter_turned() * angle.sin()
}

// The same direction with a length of one. Zero has no direction, and is given one to the right.
pub fn Point.direction(self) -> Point {
  length = @length()
  if length == 0.0 { Point { x: 1.0 } } else { self / length }
}

// The smallest upright rectangle around some points.
pub data Bounds { left: F64, top: F64, right: F64, bottom: F64 }

pub fn Bounds.at(point: Point) -> Bounds {
  Bounds { left: point.x, top: point.y, right: point.x, bottom: point.y }
}

pub fn Bounds.include(edit self, point: Point) {
  if point.x < @left { @left = point.x }
  if point.x > @right { @right = point.x }
  if point.y < @top { @top = point.y }
  if point.y > @bottom { @bottom = point.y }
}

pub fn Bounds.width(self) -> F64 { @right - @left }
pub fn Bounds.height(self) -> F64 { @bottom - @top }

pub fn Bounds.center(self) -> Point {
  Point { x: (@left + @right) / 2.0, y: (@top + @bottom) / 2.0 }
}

pub fn Bounds.cut_to(self, limit: Bounds) -> Bounds {
  Bounds {
    left: max(@left, limit.left),
    top: max(@top, limit.top),
    right: min(@right, limit.right),
    bottom: min(@bottom, limit.bottom),
  }
}

pub fn Bounds.nearest_to(self, point: Point) -> Point {
  Point { x: point.x.clamp(@left, @right), y: point.y.clamp(@top, @bottom) }
}
