// What the page knows, and what a person can do about it.
import ./rules/cloth { Cloth }
import ./rules/moves { Move, Refusal, Tool }

pub var cloth = Cloth()
pub var tool = Tool.fold

// Why the last stroke did nothing.
pub var refusal: Refusal? = none

pub fn pick_up(chosen: Tool) {
  @tool = chosen
  @refusal = none
}

pub fn tie(move: Move) {
  @refusal = none
  @cloth.tie(move) catch reason { @refusal = reason }
}

pub fn undo() {
  @refusal = none
  @cloth.untie()
}
