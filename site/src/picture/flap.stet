// The cloth on the line, as a coarse net of knots in the wind. It's measured on the stage.
import ../rules/grid { patch_count, side }
import ../rules/noise { hills }
import ../rules/point { Point }
import ./mesh { Vertex }

pub const line_height = -290.0

const knots_a_side = 17
const spacing = 32.5
const pegged_knots = [0, 8, 16]

// The pegs are a little closer than the cloth is wide, so it drapes between them.
const peg_slack = 0.965

const step_time = 1.0 / 60.0
const gravity = 950.0
const eye_distance = 1500.0
const longest_pull = 150.0

// Z points at the eye.
data Position { x: F64 = 0.0, y: F64 = 0.0, z: F64 = 0.0 }
Position is vector

// A knot's speed is how far it moved in the last step.
data Knot { at: Position, was: Position }
data Thread { from: Int, to: Int, length: F64, stiffness: F64 }

pub type Flap {
  knots: List<Knot>,
  threads: List<Thread>,
  held: Int? = none,
  seconds: F64 = 0.0,
  unspent: F64 = 0.0,
}

// The cloth starts with a wave running down it, as if it had just been snapped open.
pub fn Flap.new(snap: F64) -> Flap {
  knots = List.filled_by(knots_a_side * knots_a_side, knot => {
    (across, down) = (F64(knot % knots_a_side), F64(knot / knots_a_side))
    at = resting_place(knot)
    Knot { at, was: at - Position { z: snap * down * (down * 0.42 + across * 0.2).sin() } }
  })

  Flap { knots, threads: threads() }
}

fn resting_place(knot: Int) -> Position {
  across = F64(knot % knots_a_side - knots_a_side / 2)
  Position { x: across * spacing * peg_slack, y: line_height + F64(knot / knots_a_side) * spacing }
}

pub fn peg_places() -> List<Point> { pegged_knots.map(knot => seen(resting_place(knot)).at()) }

// Threads along the weave hold firm. Those on the bias, and those that skip a knot, only resist.
fn threads() -> List<Thread> {
  kinds = [(1, 0, 1.0), (0, 1, 1.0), (1, 1, 0.1), (-1, 1, 0.1), (2, 0, 0.06), (0, 2, 0.06)]
  var found = List<Thread>()
  for from in 0..knots_a_side * knots_a_side {
    for (right, down, stiffness) in kinds {
      (column, row) = (from % knots_a_side + right, from / knots_a_side + down)
      if 0 <= column < knots_a_side and row < knots_a_side {
        length = F64(right).hypot(F64(down)) * spacing
        found.push(Thread { from, to: row * knots_a_side + column, length, stiffness })
      }
    }
  }

  found
}

// `hand` is where the cloth is being held, if it is.
pub fn Flap.advance(edit self, hand: Point?, wind: F64, seconds: F64) {
  @held = if hand is some(at) { @held else @knot_near(at) } else { none }
  @unspent += seconds
  while @unspent >= step_time {
    @unspent -= step_time
    @seconds += step_time
    @blow(wind)
    if @held is some(knot) and hand is some(at) { @pull(knot, at) }
    for _ in 0..14 { @tighten() }
  }
}

fn Flap.knot_near(self, hand: Point) -> Int? {
  var nearest: Int? = none, distance = 2.5 * spacing
  for knot in knots_a_side..@knots.size {
    gap = seen(@knots[knot].at).at().distance_to(hand)
    if gap < distance { (nearest, distance) = (knot, gap) }
  }

  nearest
}

fn Flap.blow(edit self, wind: F64) {
  for edit knot in @knots {
    gust = wind * hills(knot.at.x / 190.0 - @seconds * 0.9, knot.at.y / 330.0 - @seconds * 0.5, 61)
    force = Position { x: gust * 0.2, y: gravity, z: gust }
    moved = (knot.at - knot.was) * 0.984 + force * (step_time * step_time)
    knot = Knot { at: knot.at + moved, was: knot.at }
  }
}

// The hand lifts the cloth toward the eye, and can only take it so far.
fn Flap.pull(edit self, knot: Int, hand: Point) {
  home = resting_place(knot)
  offset = hand - Point { x: home.x, y: home.y }
  reach = offset.direction() * min(offset.length(), longest_pull)
  goal = home + Position { x: reach.x, y: min(reach.y, 20.0), z: 20.0 + reach.length() * 0.7 }
  @knots[knot].at += (goal - @knots[knot].at) * 0.5
}

fn Flap.tighten(edit self) {
  for thread in @threads {
    span = @knots[thread.to].at - @knots[thread.from].at
    length = max(span.length(), 0.001)
    slack = span * (0.5 * thread.stiffness * (length - thread.length) / length)
    @knots[thread.from].at += slack
    @knots[thread.to].at -= slack
  }

  for knot in pegged_knots { @knots[knot].at = resting_place(knot) }
}

fn Position.length(self) -> F64 { (@x * @x + @y * @y + @z * @z).sqrt() }

// How hard the cloth is flapping, from 0 to 1. The wind alone hardly counts.
pub fn Flap.vigor(self) -> F64 {
  speed = @knots.sum(knot => (knot.at - knot.was).length()) / F64(@knots.size) / step_time
  ((speed - 50.0) / 150.0).clamp(0.0, 1.0)
}

// Where the knot that's nearest to a patch is, and how fast it's going.
pub fn Flap.motion_of(self, patch: Int) -> (Point, Point) {
  (row, column) = (patch / side * knots_a_side / side, patch % side * knots_a_side / side)
  knot = @knots[row * knots_a_side + column]
  (seen(knot.at).at(), (seen(knot.at).at() - seen(knot.was).at()) / step_time)
}

// Runs smooth curves through the knots, across and then down, to place every patch.
pub fn Flap.mesh(self) -> List<Vertex> {
  rows = @knots.chunks(knots_a_side).map(row => curve_through(row.map(knot => seen(knot.at))))
  columns = List.filled_by(side, column => curve_through(rows.map(row => row[column])))
  List.filled_by(patch_count, patch => columns[patch % side][patch / side])
}

// The order is scaled down so that a billow doesn't cast the shadow of a fold.
fn seen(at: Position) -> Vertex {
  nearness = eye_distance / (eye_distance - at.z)
  Vertex { x: at.x * nearness, y: at.y * nearness, height: at.z, order: at.z * 0.02 }
}

// A Catmull-Rom spline, with a point for each patch along a side.
fn curve_through(knots: [Vertex]) -> List<Vertex> {
  last = knots.size - 1
  List.filled_by(side, i => {
    position = F64(i * last) / F64(side - 1)
    span = position.to_int_clamped(0, last - 1)
    t = position - F64(span)
    (b, c) = (knots[span], knots[span + 1])
    a = if span > 0 { knots[span - 1] } else { b * 2.0 - c }
    d = if span + 1 < last { knots[span + 2] } else { c * 2.0 - b }
    b + (c - a + (a * 2.0 - b * 5.0 + c * 4.0 - d + ((b - c) * 3.0 + d - a) * t) * t) * (t / 2.0)
  })
}
