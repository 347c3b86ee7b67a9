// The cloth, and everything that can happen to it. No other file can change its dye.
import ./bundle { Bundle, with_move }
import ./dye {
  Breeze, Dye, aired, full_grip, full_strength, green_in_whole_dip, soaked, touches_wetter,
  turns_if_exposed,
}
import ./grid { patch_count }
import ./moves { Move, Refusal }
import ./waterline { Waterline, immersions_of }

pub type Surroundings = vat(squeezes: u8) | air

pub type Cloth {
  pub readonly dyes: List<Dye>,
  pub readonly bundle: Frozen<Bundle>,
  // With none, all of the bundle goes under.
  pub readonly waterline: Waterline? = none,
}
  claim @dyes.size == patch_count
  // Nothing that's done to the cloth ever takes any blue out of a patch.
  claim every method {
    every patch in 0..patch_count { @dyes[patch].blue >= (old self).dyes[patch].blue }
  }
  claim every method except [wait_in] { @dyes == old @dyes }

// Whether the patch is short of the waterline. With no line, every patch is.
pub spec fn Cloth.is_under(self, patch: Int) -> Bool {
  require 0 <= patch < patch_count

  line = @waterline else return true
  line.distance_past(@bundle.layout.pile.spots[patch].at) < 0.0
}

// Whether the patch is more than 6 patches past the waterline.
pub spec fn Cloth.is_clear_of_vat(self, patch: Int) -> Bool {
  require 0 <= patch < patch_count

  line = @waterline else return false
  line.distance_past(@bundle.layout.pile.spots[patch].at) > 6.0
}

// Dye enters a patch only from the water that it's under or a patch that touches it, and never
// through a clamp. No patch loses any or turns blue, unless it's clear of the vat, where it's in
// the air. With no waterline, bare cloth on the outside does take dye.
pub spec fn soaks_only_by_touch(before: Cloth, dyes: [Dye]) -> Bool {
  dyes.size == patch_count and every patch, contact in before.bundle.contacts {
    (was, now) = (before.dyes[patch], dyes[patch])
    if before.is_clear_of_vat(patch) {
      turns_if_exposed(was, now, contact)
    } else if now.green > was.green {
      now.blue == was.blue
        and contact.grip < full_grip
        and ((contact.is_outside and before.is_under(patch))
          or touches_wetter(before.dyes, before.bundle.contacts, patch))
    } else {
      now == was
        and if before.waterline is none and contact.is_outside and contact.grip == 0 {
          now.green == full_strength
        }
    }
  }
}

// With no waterline, all of the cloth is under water of full strength. So no patch turns, and each
// gets exactly the green that `green_in_whole_dip` gives.
pub spec fn soaks_whole_without_line(before: Cloth, dyes: [Dye], squeezes: u8) -> Bool {
  dyes.size == patch_count and every patch, was in before.dyes {
    if before.waterline is none {
      dyes[patch].blue == was.blue
        and dyes[patch].green
          == green_in_whole_dip(before.dyes, before.bundle.contacts, patch, squeezes)
    }
  }
}

// A patch turns blue when it has green dye and the air can get at it, and at no other time.
pub spec fn airs_only_the_exposed(before: Cloth, dyes: [Dye]) -> Bool {
  dyes.size == patch_count and every patch, contact in before.bundle.contacts {
    turns_if_exposed(before.dyes[patch], dyes[patch], contact)
  }
}

pub fn Cloth.new() -> Cloth {
  claim result.is_open() and every dye in result.dyes { dye == Dye {} }

  Cloth { dyes: List.filled(patch_count, Dye {}), bundle: Frozen.of(Bundle.flat()) }
}

// A cloth that was dyed some other day.
pub fn Cloth.dyed(take dyes: List<Dye>) -> Cloth {
  require dyes.size == patch_count
  claim result.is_open() and result.dyes == dyes

  Cloth { dyes, bundle: Frozen.of(Bundle.flat()) }
}

pub fn Cloth.is_open(self) -> Bool { @bundle.moves.is_empty() }

pub fn Cloth.tie(edit self, move: Move) fails Refusal {
  claim if fails {
    identical(self, old self)
  } else {
    identical(@bundle.moves, old @bundle.moves + [move])
  }

  // No move loosens any patch, so what's clamped stays clamped until a move is taken back.
  claim every patch in 0..patch_count {
    @bundle.contacts[patch].grip >= (old self).bundle.contacts[patch].grip
  }

  claim if succeeds { identical(@bundle.before, some(old @bundle)) }

  claim if succeeds {
    identical(@waterline, if move.tool.is_binding { old @waterline } else { none })
  }

  @bundle = Frozen.of(with_move(@bundle, move))
  if not move.tool.is_binding { @waterline = none }
}

// Takes back the last move, if there is one.
pub fn Cloth.untie(edit self) {
  claim @bundle.moves.size == max(old @bundle.moves.size - 1, 0)
  claim identical(@bundle, (old self).bundle.before else (old self).bundle)
  claim if @is_open() {
    @bundle.layout.pile.is_flat() and @bundle.layout.bindings.is_empty()
  }

  spec undoes_shaping = (old self).bundle.moves.last() is some(move) and not move.tool.is_binding
  claim identical(@waterline, if undoes_shaping { none } else { old @waterline })

  if @bundle.moves.last() is some(move) and not move.tool.is_binding { @waterline = none }
  if @bundle.before is some(before) { @bundle = before }
}

// A line that leaves no patch under is refused.
pub fn Cloth.set_waterline(edit self, line: Waterline) fails Refusal {
  claim succeeds
    == any spot in (old self).bundle.layout.pile.spots { line.distance_past(spot.at) < 0.0 }

  claim identical(self, if fails { old self } else { Cloth { ..old self, waterline: line } })

  if line.count_under(@bundle.layout.pile) == 0 { fail Refusal.none_under }
  @waterline = line
}

pub fn Cloth.remove_waterline(edit self) { @waterline = none }

// Whether the air can reach any green, with the cloth tied as it is.
pub fn Cloth.has_exposed_green(self) -> Bool {
  for patch, contact in @bundle.contacts {
    if contact.is_exposed() and @dyes[patch].green > 0 { return true }
  }

  false
}

// Whether any green is out of the air's reach, because it's inside or is fully clamped.
pub fn Cloth.has_hidden_green(self) -> Bool {
  for patch, contact in @bundle.contacts {
    if not contact.is_exposed() and @dyes[patch].green > 0 { return true }
  }

  false
}

// Lets one moment pass. The breezes say how fast the air works on each patch that it can reach.
pub fn Cloth.wait_in(edit self, surroundings: Surroundings, breezes: [Breeze]) {
  require breezes.size == patch_count
  claim identical(@bundle, old @bundle) and identical(@waterline, old @waterline)
  claim match surroundings {
    :vat(squeezes) =>
      soaks_only_by_touch(old self, @dyes) and soaks_whole_without_line(old self, @dyes, squeezes)
    :air => airs_only_the_exposed(old self, @dyes)
  }

  @dyes = match surroundings {
    :vat(squeezes) => {
      immersions = immersions_of(@bundle.layout.pile, @waterline)
      soaked(@dyes, @bundle.contacts, immersions, squeezes, breezes)
    }
    :air => aired(@dyes, @bundle.contacts, breezes)
  }
}
