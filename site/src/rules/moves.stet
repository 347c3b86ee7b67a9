// The things that a hand can do to the cloth. Each is one stroke with one tool.
import ./bindings { Binding, Shape, band_across, block_on }
import ./folds { folded, pleated }
import ./gathers { pinched, scrunched, twisted }
import ./layers { depths_of }
import ./pile { Pile }
import ./point { Point }

pub const most_layers = 300

// This is 4 patches, less what the sums can lose in rounding when a strip lies at a slant.
const least_width = 4.0 - 1e-9

pub table Tool | is_binding: Bool {
  scrunch      | false
  pinch        | false
  twist        | false
  fold         | false
  pleat        | false
  band         | true
  string       | true
  disc         | true
  square       | true
  triangle     | true
}

pub data Move { tool: Tool, from: Point, to: Point }

// Each place is (across, down).
pub fn Move.new(tool: Tool, from: (F64, F64), to: (F64, F64)) -> Move {
  Move { tool, from: Point { x: from.0, y: from.1 }, to: Point { x: to.0, y: to.1 } }
}

pub type Refusal = misses | no_hold | is_bound | is_full | too_thick | too_narrow | none_under

// The shape that some moves have left the cloth in.
pub type Layout {
  pub readonly pile: Frozen<Pile>,
  // How many layers lie under each patch.
  pub readonly depths: List<Int>,
  pub readonly bindings: List<Binding> = [],
}
  claim @depths == depths_of(@pile)
  // The cloth is only ever tied or drawn from a layout, so these limit both.
  claim every depth in depths_of(@pile) { depth < most_layers }
  claim @pile.width() >= least_width

pub fn Layout.flat() -> Layout {
  claim result.pile.is_flat() and result.bindings.is_empty()

  Layout.of(Pile.flat()) catch _ { panic("a flat cloth is thin and wide") }
}

fn Layout.of(take pile: Pile) -> Layout fails Refusal {
  spec is_thin = every depth in depths_of(old pile) { depth < most_layers }
  claim succeeds == (is_thin and pile.width() >= least_width)
  claim if fails :too_narrow { is_thin }
  claim if succeeds {
    identical(result.pile.value, pile) and result.bindings.is_empty()
  }

  depths = depths_of(pile)
  if depths.any(depth => depth >= most_layers) { fail Refusal.too_thick }
  if not (pile.width() >= least_width) { fail Refusal.too_narrow }
  Layout { pile: Frozen.of(pile), depths }
}

pub fn Layout.after(self, move: Move) -> Layout fails Refusal {
  // Only shaping a cloth that isn't bound can be refused as too thick or too narrow.
  claim if fails :too_thick { not move.tool.is_binding and @bindings.is_empty() }
  claim if fails :too_narrow { not move.tool.is_binding and @bindings.is_empty() }

  // A binding is added to the others and moves no cloth, and bound cloth is never reshaped.
  claim if succeeds {
    if move.tool.is_binding {
      identical(result.pile, @pile)
        and result.bindings.size == @bindings.size + 1
        and identical(result.bindings[..@bindings.size], @bindings)
    } else {
      @bindings.is_empty() and result.bindings.is_empty()
    }
  }

  if not move.tool.is_binding and not @bindings.is_empty() { fail Refusal.is_bound }
  if move.tool is :scrunch | :pinch | :twist and not @pile.is_near(move.from) {
    fail Refusal.no_hold
  }

  match move.tool {
    :scrunch => @reshaped(scrunched(@pile, move.from, move.to))
    :pinch => @reshaped(pinched(@pile, move.from, move.to))
    :twist => @reshaped(twisted(@pile, move.from, move.to))
    :fold => @reshaped(folded(@pile, move.from, move.to))
    :pleat => @reshaped(pleated(@pile, move.from, move.to))
    :band => @banded(move, is_tight: true)
    :string => @banded(move, is_tight: false)
    :disc => @blocked(move, :round)
    :square => @blocked(move, :square)
    :triangle => @blocked(move, :triangle)
  }
}

fn Layout.reshaped(self, take pile: Pile) -> Layout fails Refusal {
  if pile.lies_as(@pile) { fail Refusal.misses }
  Layout.of(pile)
}

fn Layout.banded(self, move: Move, is_tight: Bool) -> Layout fails Refusal {
  band = band_across(@pile, move.from, move.to, is_tight) else fail Refusal.misses
  Layout { ..copy self, bindings: copy @bindings + [Binding.band(band)] }
}

fn Layout.blocked(self, move: Move, shape: Shape) -> Layout fails Refusal {
  block = block_on(@pile, shape, move.from, move.to) else fail Refusal.misses
  Layout { ..copy self, bindings: copy @bindings + [Binding.block(block)] }
}
