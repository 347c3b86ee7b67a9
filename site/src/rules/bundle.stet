// The cloth as it's tied up, which remembers each shape that it had on the way.
import ./contacts { are_bound_by, are_real, are_stacked_as, contacts_of }
import ./dye { Contact }
import ./grid { patch_count }
import ./moves { Layout, Move, Refusal, most_layers }

pub const most_moves = 20

pub type Bundle {
  pub readonly moves: List<Move>,
  pub readonly layout: Layout,
  pub readonly contacts: List<Contact>,
  // How many layers it has at its thickest.
  pub readonly thickness: Int,
  // The bundle as it was before its last move.
  pub readonly before: Frozen<Bundle>?,
}
  claim @thickness <= most_layers
  claim are_real(@contacts, @layout.pile)
  claim are_stacked_as(@contacts, @layout.pile)
  claim are_bound_by(@contacts, @layout)
  claim if @moves.is_empty() { @layout.pile.is_flat() and @layout.bindings.is_empty() }
  // Air reaches the whole of an open cloth.
  claim if @moves.is_empty() {
    every contact in @contacts { contact.is_outside and contact.grip == 0 }
  }
  claim match @before {
    some(before) => @moves.size > 0 and identical(before.moves, @moves[..@moves.size - 1])
    none => @moves.is_empty()
  }

pub fn Bundle.flat() -> Bundle {
  claim result.moves.is_empty()

  layout = Layout.flat()
  Bundle { moves: [], contacts: contacts_of(layout), layout, thickness: 1, before: none }
}

pub fn with_move(before: Frozen<Bundle>, move: Move) -> Bundle fails Refusal {
  claim if succeeds { identical(result.moves, before.moves + [move]) }
  claim if succeeds { identical(result.before, some(before)) }
  claim if succeeds {
    every patch in 0..patch_count { result.contacts[patch].grip >= before.contacts[patch].grip }
  }

  if before.moves.size >= most_moves { fail Refusal.is_full }
  layout = before.layout.after(move)
  thickness = 1 + (layout.depths.max() else 0)
  Bundle {
    moves: copy before.moves + [move],
    contacts: contacts_of(layout),
    layout,
    thickness,
    before,
  }
}
