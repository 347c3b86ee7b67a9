// The things that a hand can do to the cloth. Each is one stroke with one tool.
import ./bindings { Binding, Shape, band_across, block_on }
import ./folds { folded, pleated }
import ./gathers { pinched, scrunched, twisted }
import ./layers { depths_of }
import ./pile { Pile }
import ./point { Point }

pub const most_layers = 300

pub table Tool | is_binding: Bool {
  scrunch      | false
  pinch        | false
  twist        | false
  fold         | false
  pleat        | false
  band         | true
  string       | true
  disc         | true
  square       | true
  triangle     | true
}

pub data Move { tool: Tool, from: Point, to: Point }

pub type Refusal = misses | no_hold | is_bound | is_full

// The shape that some moves have left the cloth in.
pub type Layout { pub readonly pile: Frozen<Pile>, pub readonly bindings: List<Binding> = [] }
  // The cloth is only ever tied or drawn from a layout, so this limits both.
  claim every depth in depths_of(@pile) { depth < most_layers }

pub fn Layout.flat() -> Layout { Layout { pile: Frozen.of(Pile.flat()) } }

pub fn Layout.after(self, move: Move) -> Layout fails Refusal {
  if not move.tool.is_binding and not @bindings.is_empty() { fail Refusal.is_bound }
  if move.tool is :scrunch | :pinch | :twist and not @pile.is_near(move.from) {
    fail Refusal.no_hold
  }

  match move.tool {
    :scrunch => @reshaped(scrunched(@pile, move.from, move.to))
    :pinch => @reshaped(pinched(@pile, move.from, move.to))
    :twist => @reshaped(twisted(@pile, move.from, move.to))
    :fold => @reshaped(folded(@pile, move.from, move.to))
    :pleat => @reshaped(pleated(@pile, move.from, move.to))
    :band => @banded(move, is_tight: true)
    :string => @banded(move, is_tight: false)
    :disc => @blocked(move, :round)
    :square => @blocked(move, :square)
    :triangle => @blocked(move, :triangle)
  }
}

fn Layout.reshaped(self, take pile: Pile) -> Layout fails Refusal {
  if pile.spots == @pile.spots { fail Refusal.misses }
  Layout { pile: Frozen.of(pile) }
}

fn Layout.banded(self, move: Move, is_tight: Bool) -> Layout fails Refusal {
  band = band_across(@pile, move.from, move.to, is_tight) else fail Refusal.misses
  Layout { pile: @pile, bindings: copy @bindings + [Binding.band(band)] }
}

fn Layout.blocked(self, move: Move, shape: Shape) -> Layout fails Refusal {
  block = block_on(@pile, shape, move.from, move.to) else fail Refusal.misses
  Layout { pile: @pile, bindings: copy @bindings + [Binding.block(block)] }
}
