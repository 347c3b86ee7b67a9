// Turns a layout into the contacts that dye and air go by.
import ./bindings { grips_of, is_hardest }
import ./dye { Contact, Drag, fits }
import ./footprints { footprints_of }
import ./grid { are_neighbors, home_of, neighbors_of, patch_count }
import ./layers { is_on_outside, lies_against, stacking_of }
import ./moves { Layout }
import ./noise { hills, speckle }
import ./pile { Pile, Spot }

// Layers don't line up exactly, so patches that touch may be this far out of line.
const most_slip = 2.2

// Whether two patches are in different layers at the same place.
pub fn overlap(a: Spot, b: Spot) -> Bool {
  a.layer != b.layer and a.at.distance_to(b.at) <= most_slip
}

// Whether every contact is a real one, between neighbors in the weave or patches that overlap.
pub spec fn are_real(contacts: [Contact], pile: Pile) -> Bool {
  fits(contacts, patch_count) and every patch, contact in contacts {
    (every other in contact.beside { are_neighbors(patch, other) })
      and (every other in contact.against { overlap(pile.spots[patch], pile.spots[other]) })
  }
}

// Whether no contact passes through a layer, and the outside is just what has nothing covering it.
pub spec fn are_stacked_as(contacts: [Contact], pile: Pile) -> Bool {
  footprints = footprints_of(pile)
  contacts.size == footprints.size == patch_count and every patch, contact in contacts {
    contact.is_outside == is_on_outside(pile, footprints, patch)
      and every other in contact.against { lies_against(pile, footprints, patch, other) }
  }
}

// Whether every patch is pressed just as hard as the hardest of the bindings presses it.
pub spec fn are_bound_by(contacts: [Contact], layout: Layout) -> Bool {
  contacts.size == patch_count and every patch, contact in contacts {
    is_hardest(contact.grip, layout.pile, layout.bindings, patch)
  }
}

pub fn contacts_of(layout: Layout) -> List<Contact> {
  claim are_real(result, layout.pile) and are_bound_by(result, layout)
  claim are_stacked_as(result, layout.pile)

  stacking = stacking_of(layout.pile, footprints_of(layout.pile))
  grips = grips_of(layout.pile, layout.bindings)
  List.filled_by(patch_count, patch => Contact {
    beside: neighbors_of(patch),
    against: overlapping(layout.pile, patch, [stacking.under[patch], stacking.over[patch]]),
    is_outside: stacking.is_outside[patch],
    grip: grips[patch],
    drag: fiber_drag(patch),
  })
}

// The search for layers only proposes contacts, and this decides.
fn overlapping(pile: Pile, patch: Int, proposed: [Int?]) -> List<Int> {
  proved require 0 <= patch < patch_count
  claim every other in result {
    0 <= other < patch_count and overlap(pile.spots[patch], pile.spots[other])
  }

  claim every other in result { proposed.has(some(other)) }

  var found = List<Int>()
  for candidate in proposed {
    other = candidate else continue
    if 0 <= other < patch_count and overlap(pile.spots[patch], pile.spots[other]) {
      found.push(other)
    }
  }

  found
}

// Some threads are thirstier than others, which is what feathers the edge of a stain.
fn fiber_drag(patch: Int) -> Drag {
  home = home_of(patch)
  warp = hills(home.x, home.y / 7.0, 1)
  weft = hills(home.x / 7.0, home.y, 2)
  cloud = hills(home.x / 9.0, home.y / 9.0, 3)
  unevenness = 0.2 * warp + 0.2 * weft + 0.3 * cloud + 0.15 * speckle(patch, 0, 4)
  (1800.0 * (1.0 + unevenness)).to_int_clamped(1, 10_000)
}
