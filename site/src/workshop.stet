// What the page knows, and what a person can do about it.
import ./rules/cloth { Cloth }
import ./rules/moves { Tool }
import ./rules/point { Point }
import ./rules/stroke { move_of }
import ./words { refusal_text, tool_hint }

// A drag that hasn't ended yet, as positions on the table.
data Stroke { from: Point, to: Point }

pub var cloth = Cloth()
pub var tool = Tool.scrunch
var stroke: Stroke? = none

// Why the last stroke did nothing.
var notice: Text? = none

pub live is_stroking = @stroke is not none

pub live unfinished_move = if @stroke is some(stroke) {
  move_of(@tool, stroke.from, stroke.to)
} else {
  none
}

pub live hint = @notice else tool_hint(@tool)

pub fn pick_up(chosen: Tool) {
  let_go()
  @tool = chosen
}

pub fn begin_stroke(at: Point) {
  @stroke = Stroke { from: at, to: at }
  @notice = none
}

pub fn continue_stroke(to: Point) {
  if edit @stroke is some(stroke) { stroke.to = to }
}

pub fn end_stroke() {
  if not @is_stroking { return }
  if @unfinished_move is some(move) {
    @cloth.tie(move) catch refusal { @notice = refusal_text(refusal) }
  } else {
    @notice = "Keep hold of the cloth, and drag."
  }

  @stroke = none
}

// Drops a stroke without making its move.
pub fn let_go() {
  @stroke = none
  @notice = none
}

pub fn undo() {
  let_go()
  @cloth.untie()
}
