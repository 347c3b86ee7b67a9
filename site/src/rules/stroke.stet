// Reads a drag across the table as a move.
import math { pi }
import ./moves { Move, Tool }
import ./point { Point }

// Anything shorter is a tap.
const shortest_stroke = 2.0

const snap_step = pi / 4.0
const snap_within = 0.09

// A stroke that's nearly level, upright or diagonal is made exactly so, to help edges meet.
pub fn move_of(tool: Tool, from: Point, to: Point) -> Move? {
  length = from.distance_to(to)
  if length < shortest_stroke { return none }

  angle = (to - from).angle()
  nearest = (angle / snap_step).round() * snap_step
  snaps = tool is :fold | :pleat | :square | :triangle and (angle - nearest).abs() < snap_within
  Move { tool, from, to: if snaps { from + Point.toward(nearest) * length } else { to } }
}

expect move_of(:fold, Point {}, Point { x: 1.0 }) is none
expect move_of(:fold, Point {}, Point { x: 40.0, y: 2.0 })?.to.y == 0.0
expect move_of(:fold, Point {}, Point { x: 40.0, y: 9.0 })?.to.y == 9.0
expect move_of(:pinch, Point {}, Point { x: 40.0, y: 2.0 })?.to.y == 2.0
