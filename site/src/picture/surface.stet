// Says whose dye shows on the face of a bundle.
//
// The picture draws cloth with no bulk, so a gathered layer is a sliver, with deeper ones showing
// on each side of it. To the rules, those are covered. So at the vat, each is painted with the dye
// of the cloth that covers it, and the face of the wad is what the vat and the air got at. As the
// bundle is opened, each fades to its own dye, and has got there by the time that it's uncovered.
import ../rules/bundle { Bundle }
import ../rules/dye { Contact, Dye }
import ../rules/footprints { footprints_of }
import ../rules/grid { patch_count }
import ../rules/layers { stacking_of }
import ../rules/moves { Move }
import ./color { blend }

pub type Surface {
  pub readonly moves: List<Move>,
  // For each patch of the bundle that these moves make, the patch whose dye it's painted with.
  shown: List<Int>,
  // How many shapings have to be undone to uncover each patch, and how many have been so far.
  covers: List<Int>,
  undone: F64 = 0.0,
}

pub fn Surface.new(bundle: Bundle) -> Surface {
  claim result.shown.size == patch_count

  // A patch that's outside or clamped shows its own dye. Any other shows an outer patch's.
  claim every patch, shown in result.shown {
    if bundle.contacts[patch].is_outside or bundle.contacts[patch].is_clamped() {
      shown == patch
    } else {
      0 <= shown < patch_count and bundle.contacts[shown].is_outside
    }
  }

  over = stacking_of(bundle.layout.pile, footprints_of(bundle.layout.pile)).over
  shown = List.filled_by(patch_count, patch => {
    if bundle.contacts[patch].is_clamped() {
      patch
    } else {
      outer_patch(bundle.contacts, over, patch)
    }
  })

  Surface { moves: bundle.moves, shown, covers: covers_of(bundle) }
}

fn covers_of(bundle: Bundle) -> List<Int> {
  before = bundle.before else return List.filled(patch_count, 0)
  earlier = covers_of(before)
  if not bundle.layout.bindings.is_empty() { return earlier }
  List.filled_by(patch_count, patch => {
    if bundle.contacts[patch].is_outside { 0 } else { earlier[patch] + 1 }
  })
}

// Goes up through the layers from a patch, as far as the outside.
fn outer_patch(contacts: [Contact], over: [Int?], patch: Int) -> Int {
  claim 0 <= result < contacts.size and contacts[result].is_outside
  claim result == patch or not (0 <= patch < contacts.size and contacts[patch].is_outside)

  var outer = patch
  while not contacts[outer].is_outside {
    outer = over[outer] else panic("a patch with nothing over it is outside")
  }

  outer
}

// The bindings come off first, and that moves no cloth.
pub fn Surface.open_to(edit self, moves_left: F64) {
  @undone = max(F64(@moves.count(move => not move.tool.is_binding)) - moves_left, 0.0)
}

pub fn Surface.dyes_shown(self, dyes: [Dye]) -> List<Dye> {
  if @undone == 0.0 { return @shown.map(patch => dyes[patch]) }
  List.filled_by(patch_count, patch => {
    (own, covers) = (dyes[patch], F64(@covers[patch]))
    if @undone >= covers { own } else { blend(dyes[@shown[patch]], own, @undone / covers) }
  })
}
