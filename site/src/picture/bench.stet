// Follows the bundle as it's tied and untied, and keeps it in view.
import ../rules/bindings { Binding }
import ../rules/bundle { Bundle }
import ../rules/moves { Move }
import ./camera { Camera }
import ./mesh { Vertex, bounds_of }
import ./pose { Morph, pose_of }

pub type Bench {
  pub readonly camera: Camera,
  pub readonly bindings: List<Binding> = [],
  framing: Camera,
  morph: Morph,
  // The moves that are shown, which may end in one that the hand hasn't finished.
  moves: List<Move> = [],
}

pub fn Bench.new(bundle: Bundle) -> Bench {
  pose = pose_of(bundle.layout)
  camera = Camera.framing(bounds_of(pose))
  Bench { camera, framing: camera, morph: Morph(pose), moves: bundle.moves }
}

// Returns whether anything moved. The camera holds still during a stroke.
pub fn Bench.advance(
  edit self,
  bundle: Bundle,
  unfinished: Move?,
  is_stroking: Bool,
  seconds: F64,
) -> Bool {
  moves = if unfinished is some(move) { bundle.moves + [move] } else { copy bundle.moves }
  if moves != @moves {
    layout = if unfinished is some(move) {
      bundle.layout.after(move) catch _ { copy bundle.layout }
    } else {
      copy bundle.layout
    }

    @morph.head_for(pose_of(layout), is_stroking)
    @framing = Camera.framing(bounds_of(@morph.to))
    @bindings = layout.bindings
    @moves = moves
  }

  is_drifting = not is_stroking and @camera != @framing
  is_moving = is_drifting or not @morph.is_done()
  @morph.advance(seconds)
  if is_drifting { @camera.drift_toward(@framing, seconds) }
  is_moving
}

// While the bundle is being opened, this counts a part of the move that's still coming undone.
pub fn Bench.moves_left(self) -> F64 { F64(@moves.size + 1) - @morph.part_done() }

pub fn Bench.mesh(self) -> List<Vertex> { @camera.view_of(@morph.pose()) }
