// The drops that fall from a wet cloth, and fly off it when it's shaken.
import random { Rng }
import ../rules/dye { Dye }
import ../rules/grid { patch_at, patch_count, side }
import ../rules/point { Point }
import ./color { Color, color_of }
import ./flap { Flap }

const gravity = 1300.0
const ground = 900.0

// A cloth drips for this many seconds after it's hung up.
const drying_time = 24.0

pub data Drop { at: Point, velocity: Point, radius: F64, color: Color }

pub type Drips { pub readonly drops: List<Drop> = [], wetness: F64, due: F64 = 0.0, rng: Rng }

pub fn Drips.new(is_wet: Bool) -> Drips {
  Drips { wetness: if is_wet { 1.0 } else { 0.0 }, rng: random.new(2) }
}

pub fn Drips.advance(edit self, flap: Flap, dyes: [Dye], seconds: F64) {
  vigor = flap.vigor()
  @wetness = max(@wetness - seconds / drying_time, 0.0)
  @due += seconds * @wetness * (28.0 + 170.0 * vigor)
  while @due >= 1.0 {
    @due -= 1.0
    is_flung = @rng.chance(vigor * 0.8)
    patch = if is_flung { @rng.below(patch_count) } else { patch_at(side - 1, @rng.below(side)) }
    if dyes[patch] == Dye {} { continue }

    (at, velocity) = flap.motion_of(patch)
    @drops.push(Drop {
      at: at + Point { x: 24.0 * (@rng.float() - 0.5) },
      velocity: if is_flung { velocity * 1.6 + at * 1.2 } else { velocity },
      radius: 1.6 + 2.0 * @rng.float(),
      color: color_of(dyes[patch]) * 0.85,
    })
  }

  for edit drop in @drops {
    drop.velocity.y += gravity * seconds
    drop.at += drop.velocity * seconds
  }

  @drops.retain(drop => drop.at.y < ground)
}

test "a wet cloth drips in its own color, until it has dried" {
  (flap, dyes) = (Flap(0.0), List.filled(patch_count, Dye { green: 10_000 }))
  var drips = Drips(true)
  for _ in 0..10 { drips.advance(flap, dyes, 0.1) }
  expect drips.drops.size > 9 and drips.drops.all(drop => drop.color.green > 2.0 * drop.color.blue)
  for _ in 0..260 { drips.advance(flap, dyes, 0.1) }
  expect drips.drops.is_empty()
}
