// Reads a drag across the table as a move, or as a waterline.
import math { pi }
import ./moves { Move, Tool }
import ./point { Point }
import ./waterline { Waterline }

// What a drag is for.
pub type Purpose = tie(Tool) | waterline

// Anything shorter is a tap.
const shortest_stroke = 2.0

// A sharp edge takes a drag of about 2, which a pointer may measure as a little less.
const shortest_fade = 1.5

const snap_step = pi / 4.0
const snap_within = 0.09

pub fn move_of(tool: Tool, from: Point, to: Point) -> Move? {
  if from.distance_to(to) < shortest_stroke { return none }
  snaps = tool is :fold | :pleat | :square | :triangle
  Move { tool, from, to: if snaps { snapped(from, to) } else { to } }
}

pub fn waterline_of(from: Point, to: Point) -> Waterline? {
  if from.distance_to(to) < shortest_fade { return none }
  Waterline { from, to: snapped(from, to) }
}

// A stroke that's nearly level, upright or diagonal is made exactly so, to help edges meet.
fn snapped(from: Point, to: Point) -> Point {
  angle = (to - from).angle()
  nearest = (angle / snap_step).round() * snap_step
  if (angle - nearest).abs() >= snap_within { return to }
  from + Point.toward(nearest) * from.distance_to(to)
}

expect move_of(:fold, Point {}, Point { x: 1.0 }) is none
expect move_of(:fold, Point {}, Point { x: 40.0, y: 2.0 })?.to.y == 0.0
expect move_of(:fold, Point {}, Point { x: 40.0, y: 9.0 })?.to.y == 9.0
expect move_of(:pinch, Point {}, Point { x: 40.0, y: 2.0 })?.to.y == 2.0
expect waterline_of(Point {}, Point { x: 1.0 }) is none
expect waterline_of(Point {}, Point { x: 1.9 })?.to.x == 1.9
expect waterline_of(Point {}, Point { x: 40.0, y: 2.0 })?.to.y == 0.0
expect waterline_of(Point {}, Point { x: 40.0, y: 9.0 })?.to.y == 9.0
