// The moves that bunch the cloth up around the hand. In each, a longer stroke gathers more.
import math { pi, tau }
import ./folds { zigzag }
import ./noise { eased, hills, mix }
import ./pile { Landing, Pile }
import ./point { Point }

// Scrunches and twists are as tight as they get after a stroke of this length.
const full_stroke = 50.0

// Crumples the pile toward `from`, by rucking it up along wavering lines in several directions.
pub fn scrunched(pile: Pile, from: Point, to: Point) -> Pile {
  amount = min(from.distance_to(to) / full_stroke, 1.0)
  seed = (from.x * 131.0 + from.y * 17.0).to_int_clamped(-1_000_000, 1_000_000)
  var wad = rucked(pile, from, amount * 0.9, 58.0, seed)
  for i, spacing in [52.0, 44.0] { wad = rucked(wad, from, amount * 0.8, spacing, seed + i + 1) }

  // The fingers close around it, and press in whatever sticks out.
  center = wad.bounds().center()
  fist = 34.0 / max(amount, 0.01)
  wad.rearranged(at => {
    Landing {
      at: center + (at - center).direction() * (fist * (center.distance_to(at) / fist).tanh()),
    }
  })
}

fn rucked(pile: Pile, center: Point, amount: F64, spacing: F64, seed: Int) -> Pile {
  along = Point.toward(F64(seed) * 1.95)
  pile.rearranged(at => {
    waver =
      0.17 * hills(at.x / 22.0, at.y / 22.0, seed) + 0.025 * hills(at.x / 9.0, at.y / 9.0, seed)
    position = (at - center).dot(along) / spacing + waver
    (sheet, landed) = tuck(position, amount)
    Landing { at: at + along * ((landed - position) * spacing), sheet, is_flipped: sheet == 1 }
  })
}

// Winds the pile around `from`, in tucks that run out from the middle.
pub fn twisted(pile: Pile, from: Point, to: Point) -> Pile {
  amount = min(from.distance_to(to) / full_stroke, 1.0)
  tucked = tucked_around(tucked_around(pile, from, 7, _ => amount), from, 5, _ => amount * 0.6)
  tucked.rearranged(at => {
    radius = from.distance_to(at)
    angle = (at - from).angle() + amount * radius * 0.05
    Landing { at: from + Point.toward(angle) * (radius * mix(1.0, 0.42, amount)) }
  })
}

// Pulls the cloth at `from` up into a tuft, and lays that down with its tip at `to`.
pub fn pinched(pile: Pile, from: Point, to: Point) -> Pile {
  length = max(from.distance_to(to), shortest_tuft)
  along = (to - from).direction()
  tucked = tucked_around(pile, from, 9, radius => {
    if radius < length { 0.0 } else { 1.0 - drawn_in(radius, length) / radius }
  })

  tucked.rearranged(at => {
    radius = from.distance_to(at)
    if radius >= length {
      return Landing { at: from + (at - from).direction() * drawn_in(radius, length) }
    }

    // The tuft closes like an umbrella, and its ribs aren't quite even.
    turn = ((at - from).angle() - along.angle()).floor_mod(tau)
    ribs = turn / tau * F64(tuft_leaves)
      + 0.6 * (turn / 2.0).sin() * hills(turn * 2.5, radius / 22.0, 31)
    (leaf, across) = zigzag(ribs)
    width = mix(neck * 2.0, 22.0 * (radius / 50.0).tanh(), eased((length - radius) / 12.0))
    Landing {
      at: from + along * (length - radius) + along.quarter_turned() * ((across - 0.5) * width),
      sheet: leaf + 1,
      // The bottom leaf lies face down, since the cloth's upper side is outside all the way around.
      is_flipped: leaf % 2 == 0,
      is_tuft: true,
    }
  })
}

const shortest_tuft = 10.0
const tuft_leaves = 22
const neck = 2.5

// Where the cloth outside a tuft ends up. The nearer it was, the further it's dragged.
fn drawn_in(radius: F64, length: F64) -> F64 {
  radius - (length - neck) * ((length - radius) / (3.0 * length)).exp()
}

// Makes a ring of tucks that point at the center. Their depth depends on the distance from it.
fn tucked_around(pile: Pile, center: Point, count: Int, amount_at: fn(F64) -> F64) -> Pile {
  pile.rearranged(at => {
    radius = center.distance_to(at)
    amount = amount_at(radius)
    if amount == 0.0 { return Landing { at } }

    turns = F64(count) / tau
    position = ((at - center).angle() + pi) * turns + 0.3 * hills(at.x / 24.0, at.y / 24.0, count)
    (sheet, landed) = tuck(position, amount)
    angle = (at - center).angle() + (landed / tuck(1.0, amount).1 - position) / turns
    Landing { at: center + Point.toward(angle) * radius, sheet, is_flipped: sheet == 1 }
  })
}

// Folds the number line into box pleats, one for each unit. It runs forward on sheet 0, back on
// sheet 1, forward on sheet 2 and back on sheet 1 again. Returns a number's sheet and where it
// lands. At an amount of 1, the pleats meet, and the line is a third as long as it was.
fn tuck(position: F64, amount: F64) -> (Int, F64) {
  back = amount / 6.0
  forward = 0.5 - back
  half = (position * 2.0).floor()
  start = half * (forward - back)
  rest = position - half / 2.0
  if rest > forward { return (1, start + 2.0 * forward - rest) }
  (if half.floor_mod(2.0) == 0.0 { 0 } else { 2 }, start + rest)
}
