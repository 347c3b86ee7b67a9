// How dye gets into a patch, and how it turns blue. This knows nothing of folds or bands. It only
// sees what each patch is in contact with.

// The strength of the dye in the vat.
pub const full_strength = 10_000
pub const full_grip = 100

pub type Strength = Int where 0 <= it <= full_strength

// How hard a binding presses on a patch.
pub type Grip = Int where 0 <= it <= full_grip

// The strength that dye loses as it creeps into a patch from the next one in the weave.
pub type Drag = Int where 1 <= it <= full_strength

// How much air is blowing over a patch, as the thousandths of its green that turn in one moment.
pub type Breeze = Int where 0 <= it <= 1000

// This turns all of a patch's green at once.
pub const gale: Breeze = 1000

// Indigo leaves the vat yellow-green. Air turns it blue, and after that it never moves.
pub data Dye { green: Strength = 0, blue: Int = 0 }

// Where a patch is while its bundle is in the vat: under water of some strength, just above it, or
// clear of it.
pub type Immersion = under(Strength) | wicking | in_air

// What one patch of a bundle is in contact with. Other patches are named by their indexes.
pub data Contact {
  // Its neighbors in the weave.
  beside: List<Int> = [],
  // The patches that lie on it and under it.
  against: List<Int> = [],
  is_outside: Bool = false,
  grip: Grip = 0,
  drag: Drag = 1000,
}

// Crossing to another layer costs this many times as much as creeping along the weave.
const layer_drag = 3

pub fn Contact.is_clamped(self) -> Bool {
  claim result == (@grip == full_grip)

  @grip >= full_grip
}

// Whether the vat or the air can get at the patch.
pub fn Contact.is_exposed(self) -> Bool {
  claim result == (@is_outside and @grip < full_grip)

  @is_outside and not @is_clamped()
}

// Whether there's a contact for each patch, and each names only patches that exist.
pub spec fn fits(contacts: [Contact], patch_count: Int) -> Bool {
  contacts.size == patch_count and every contact in contacts {
    (every other in contact.beside { 0 <= other < patch_count })
      and (every other in contact.against { 0 <= other < patch_count })
  }
}

// Whether the patch touches an unclamped patch that has more wet dye.
pub spec fn touches_wetter(dyes: [Dye], contacts: [Contact], patch: Int) -> Bool {
  require fits(contacts, dyes.size) and 0 <= patch < dyes.size

  (any other in contacts[patch].beside {
    contacts[other].grip < full_grip and dyes[other].green > dyes[patch].green
  })
    or (any other in contacts[patch].against {
      contacts[other].grip < full_grip and dyes[other].green > dyes[patch].green
    })
}

// A patch in the air turns if it has green dye and is exposed, and otherwise stays as it is.
pub spec fn turns_if_exposed(was: Dye, now: Dye, contact: Contact) -> Bool {
  if contact.is_outside and contact.grip < full_grip and was.green > 0 {
    now.blue > was.blue and now.green + now.blue == was.green + was.blue
  } else {
    now == was
  }
}

// A patch's green after a moment under water of full strength. This pins down every number in how
// fast and how deep dye soaks, so it's written out apart from `soaked_green` and its constants.
pub spec fn green_in_whole_dip(dyes: [Dye], contacts: [Contact], patch: Int, squeezes: u8) -> Int {
  require fits(contacts, dyes.size) and 0 <= patch < dyes.size

  (contact, green) = (contacts[patch], dyes[patch].green)
  loss = (contact.drag + contact.grip * 60) * 10 / (Int(squeezes) + 10)
  from_vat = if contact.is_outside { 10_000 - contact.grip * 100 } else { 0 }
  from_weave = strongest(dyes, contacts, contact.beside) - loss
  from_layers = strongest(dyes, contacts, contact.against) - loss * 3
  supply = max(from_vat, max(from_weave, from_layers))
  if contact.grip == 100 or supply <= green { green } else { green + (supply - green + 3) / 4 }
}

// The dye after one more moment in the vat, in a dip that has had so many squeezes.
pub fn soaked(
  dyes: [Dye],
  contacts: [Contact],
  immersions: [Immersion],
  squeezes: u8,
  breezes: [Breeze],
) -> List<Dye> {
  proved require fits(contacts, dyes.size) and immersions.size == breezes.size == dyes.size
  claim result.size == dyes.size
  claim every patch in 0..dyes.size {
    if immersions[patch] is :in_air {
      turns_if_exposed(dyes[patch], result[patch], contacts[patch])
    } else {
      result[patch].blue == dyes[patch].blue and result[patch].green >= dyes[patch].green
    }
  }

  claim every patch in 0..dyes.size {
    if result[patch].green > dyes[patch].green {
      contacts[patch].grip < full_grip
        and ((contacts[patch].is_outside and immersions[patch] is :under(_))
          or touches_wetter(dyes, contacts, patch))
    }
  }

  // Bare cloth on the outside does take dye, until it's as strong as the water that it's under.
  claim every patch in 0..dyes.size {
    if contacts[patch].is_outside
        and contacts[patch].grip == 0
        and immersions[patch] is :under(strength) {
      result[patch].green > dyes[patch].green or result[patch].green >= strength
    }
  }

  claim every patch in 0..dyes.size {
    if immersions[patch] == :under(full_strength) {
      result[patch].green == green_in_whole_dip(dyes, contacts, patch, squeezes)
    }
  }

  List.filled_by(dyes.size, patch => {
    strength = match immersions[patch] {
      :under(water) => water
      :wicking => 0
      :in_air => return aired_patch(dyes[patch], contacts[patch], breezes[patch])
    }

    Dye { green: soaked_green(dyes, contacts, patch, strength, squeezes), blue: dyes[patch].blue }
  })
}

// A patch closes a part of the gap between its own dye and the strongest that can reach it.
fn soaked_green(
  dyes: [Dye],
  contacts: [Contact],
  patch: Int,
  vat: Strength,
  squeezes: u8,
) -> Strength {
  proved require fits(contacts, dyes.size) and 0 <= patch < dyes.size

  contact = contacts[patch]
  green = dyes[patch].green
  if contact.is_clamped() { return green }

  loss = loss_into(contact, squeezes)
  from_vat = if contact.is_outside { vat * (full_grip - contact.grip) / full_grip } else { 0 }
  from_weave = strongest(dyes, contacts, contact.beside) - loss
  from_layers = strongest(dyes, contacts, contact.against) - loss * layer_drag
  supply = max(from_vat, max(from_weave, from_layers))
  if supply <= green { green } else { green + (supply - green + 3) / 4 }
}

// Pressed cloth resists the dye, and each squeeze pumps it a little further.
fn loss_into(contact: Contact, squeezes: u8) -> Int {
  claim result >= 0

  (contact.drag + contact.grip * 60) * 10 / (Int(squeezes) + 10)
}

// The strongest wet dye that any of these patches can pass on.
fn strongest(dyes: [Dye], contacts: [Contact], patches: [Int]) -> Strength {
  proved require contacts.size == dyes.size and every patch in patches { 0 <= patch < dyes.size }
  claim result == 0 or any patch in patches {
    contacts[patch].grip < full_grip and dyes[patch].green == result
  }

  claim every patch in patches {
    contacts[patch].grip == full_grip or dyes[patch].green <= result
  }

  var found: Strength = 0
  for patch in patches {
    if dyes[patch].green > found and not contacts[patch].is_clamped() { found = dyes[patch].green }
  }

  found
}

// The dye after one more moment in the air.
pub fn aired(dyes: [Dye], contacts: [Contact], breezes: [Breeze]) -> List<Dye> {
  proved require contacts.size == dyes.size and breezes.size == dyes.size
  claim result.size == dyes.size
  claim every patch in 0..dyes.size {
    turns_if_exposed(dyes[patch], result[patch], contacts[patch])
  }

  List.filled_by(dyes.size, patch => aired_patch(dyes[patch], contacts[patch], breezes[patch]))
}

fn aired_patch(dye: Dye, contact: Contact, breeze: Breeze) -> Dye {
  turned = if contact.is_exposed() { turned_by(breeze, dye.green) } else { 0 }
  Dye { green: dye.green - turned, blue: dye.blue + turned }
}

// A little turns even in still air, so that the last of the green doesn't linger.
fn turned_by(breeze: Breeze, green: Strength) -> Strength { min(green, 8 + green * breeze / 1000) }

// Take any part of the cloth that the vat can't reach, and that's walled in by clamped patches. If
// it has no wet dye now, it gets none, whatever is on the far side of the wall.
pub proof fn a_sealed_part_stays_dry(
  dyes: [Dye],
  contacts: [Contact],
  immersions: [Immersion],
  squeezes: u8,
  breezes: [Breeze],
  is_sealed: [Bool],
) {
  require fits(contacts, dyes.size) and is_sealed.size == dyes.size
  require immersions.size == breezes.size == dyes.size
  require every patch, contact in contacts {
    if is_sealed[patch] {
      dyes[patch].green == 0
        and not contact.is_outside
        and (every other in contact.beside { is_sealed[other] or contacts[other].is_clamped() })
        and (every other in contact.against { is_sealed[other] or contacts[other].is_clamped() })
    }
  }

  claim every patch in 0..dyes.size {
    if is_sealed[patch] {
      soaked(dyes, contacts, immersions, squeezes, breezes)[patch] == dyes[patch]
    }
  }
}
