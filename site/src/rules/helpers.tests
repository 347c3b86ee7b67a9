// Ways of tying and dipping a cloth, which the tests of the rules and of the picture share.
import ./cloth { Cloth }
import ./grid { patch_count }
import ./moves { Move, Tool }
import ./point { Point }
import ./studio { Studio }

pub fn point(x: F64, y: F64) -> Point { Point { x, y } }

// This makes four leaves, each 32 columns wide.
pub const four_pleats = Move(:pleat, (-0.5, 0.0), (31.5, 0.0))

// A crease that's beyond the cloth only turns it over, so these use up moves and add no layers.
pub fn turnovers(count: Int) -> List<Move> {
  List.filled_by(count, i => Move(:fold, (F64(i % 2) * 400.0, 0.0), (F64(1 - i % 2) * 400.0, 0.0)))
}

pub fn tied(moves: [Move]) -> Cloth {
  var cloth = Cloth()
  for move in moves { cloth.tie(move) }
  cloth
}

// A bundle that has just come out of a dip of five seconds.
pub fn lifted(moves: [Move], squeezes: Int = 0) -> Studio {
  var studio = Studio()
  for move in moves { studio.tie(move) }
  studio.dip()
  for _ in 0..squeezes { studio.squeeze() }
  for _ in 0..50 { studio.pass_moment() }
  studio.lift()
  studio
}

// A stroke for a test to generate. It starts on a patch, as a hand's would, wherever that now lies.
pub data Grab { tool: Tool, patch: u16, x: i8, y: i8 }

pub fn Grab.start_on(self, cloth: Cloth) -> Point {
  cloth.bundle.layout.pile.spots[Int(@patch) % patch_count].at
}

pub fn Grab.drag(self) -> Point { point(F64(@x), F64(@y)) }

// Makes the grab's move with this drag, unless it's refused.
pub fn try_grab(edit cloth: Cloth, grab: Grab, drag: Point) {
  from = grab.start_on(cloth)
  cloth.tie(Move { tool: grab.tool, from, to: from + drag }) catch _ {}
}

// The cloth after each grab that it will take.
pub fn grabbed(take cloth: Cloth, grabs: [Grab], scale: F64 = 1.0) -> Cloth {
  for grab in grabs { try_grab(edit cloth, grab, grab.drag() * scale) }
  cloth
}
