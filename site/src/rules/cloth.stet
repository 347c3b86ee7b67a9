// The cloth, and everything that can happen to it. No other file can change its dye.
import ./bundle { Bundle, with_move }
import ./dye { Breeze, Dye, aired, full_grip, full_strength, has_source, soaked }
import ./grid { patch_count }
import ./moves { Move, Refusal }

pub type Surroundings = vat(squeezes: u8) | air

pub type Cloth { pub readonly dyes: List<Dye>, pub readonly bundle: Frozen<Bundle> }
  claim @dyes.size == patch_count
  // Nothing that's done to the cloth ever takes any blue out of a patch.
  claim every method {
    every patch in 0..patch_count { @dyes[patch].blue >= (old self).dyes[patch].blue }
  }
  claim every method except [wait_in] { @dyes == old @dyes }

// Dye enters a patch only from the vat or a patch that touches it, and never through a clamp. No
// patch loses any or turns blue, and bare cloth on the outside does take it.
pub spec fn soaks_only_by_touch(before: Cloth, dyes: [Dye]) -> Bool {
  dyes.size == patch_count and every patch, contact in before.bundle.contacts {
    (was, now) = (before.dyes[patch], dyes[patch])
    now.blue == was.blue
      and if now.green > was.green {
        contact.grip < full_grip and has_source(before.dyes, before.bundle.contacts, patch)
      } else {
        now.green == was.green
          and (now.green == full_strength or not contact.is_outside or contact.grip > 0)
      }
  }
}

// A patch turns blue when it has green dye and the air can get at it, and at no other time.
pub spec fn airs_only_the_exposed(before: Cloth, dyes: [Dye]) -> Bool {
  dyes.size == patch_count and every patch, contact in before.bundle.contacts {
    (was, now) = (before.dyes[patch], dyes[patch])
    if contact.is_outside and contact.grip < full_grip and was.green > 0 {
      now.blue > was.blue and now.green + now.blue == was.green + was.blue
    } else {
      now == was
    }
  }
}

pub fn Cloth.new() -> Cloth {
  claim result.is_open() and every dye in result.dyes { dye == Dye {} }

  Cloth { dyes: List.filled(patch_count, Dye {}), bundle: Frozen.of(Bundle.flat()) }
}

// A cloth that was dyed some other day.
pub fn Cloth.dyed(take dyes: List<Dye>) -> Cloth {
  require dyes.size == patch_count
  claim result.is_open() and result.dyes == dyes

  Cloth { dyes, bundle: Frozen.of(Bundle.flat()) }
}

pub fn Cloth.is_open(self) -> Bool { @bundle.moves.is_empty() }

pub fn Cloth.tie(edit self, move: Move) fails Refusal {
  claim if fails {
    identical(self, old self)
  } else {
    identical(@bundle.moves, old @bundle.moves + [move])
  }

  // No move loosens any patch, so what's clamped stays clamped until a move is taken back.
  claim every patch in 0..patch_count {
    @bundle.contacts[patch].grip >= (old self).bundle.contacts[patch].grip
  }

  claim if succeeds { identical(@bundle.before, some(old @bundle)) }

  @bundle = Frozen.of(with_move(@bundle, move))
}

// Takes back the last move, if there is one.
pub fn Cloth.untie(edit self) {
  claim @bundle.moves.size == max(old @bundle.moves.size - 1, 0)
  claim identical(@bundle, (old self).bundle.before else (old self).bundle)
  claim if @is_open() {
    @bundle.layout.pile.is_flat() and @bundle.layout.bindings.is_empty()
  }

  if @bundle.before is some(before) { @bundle = before }
}

// Lets one moment pass. The breezes say how fast the air works on each patch that it can reach.
pub fn Cloth.wait_in(edit self, surroundings: Surroundings, breezes: [Breeze]) {
  require breezes.size == patch_count
  claim identical(@bundle, old @bundle)
  claim match surroundings {
    :vat(_) => soaks_only_by_touch(old self, @dyes)
    :air => airs_only_the_exposed(old self, @dyes)
  }

  @dyes = match surroundings {
    :vat(squeezes) => soaked(@dyes, @bundle.contacts, squeezes)
    :air => aired(@dyes, @bundle.contacts, breezes)
  }
}
