// The surface of the vat, and how deep the bundle is under it.
import math { pi, tau }
import random { Rng }
import ../rules/point { Point }

pub const ripple_life = 1.8
pub const bubble_life = 1.6
const squeeze_time = 0.55

pub data Ripple { at: Point, speed: F64, age: F64 = 0.0 }
pub data Bubble { at: Point, drift: Point, radius: F64, age: F64 }

pub type Water {
  pub readonly ripples: List<Ripple> = [],
  pub readonly bubbles: List<Bubble> = [],
  // This is 1 when the bundle is right under, and 0 when it's clear of the water.
  pub readonly depth: F64 = 0.0,
  was_under: Bool = false,
  squeezes_seen: u8 = 0,
  since_squeeze: F64 = squeeze_time,
  rng: Rng = random.new(1),
}

pub fn Water.new() -> Water { Water {} }

pub fn Water.advance(edit self, is_under: Bool, squeezes: u8, seconds: F64) {
  if is_under != @was_under {
    @stir(if is_under { 26 } else { 0 })
  }

  if squeezes > @squeezes_seen {
    @since_squeeze = 0.0
    @stir(34)
  }

  (@was_under, @squeezes_seen) = (is_under, squeezes)
  @since_squeeze += seconds
  @depth = (@depth + seconds * if is_under { 1.6 } else { -2.2 }).clamp(0.0, 1.0)

  // A bundle that's held over the vat drips into it.
  if not is_under and @rng.chance(min(seconds * 7.0, 1.0)) {
    @ripples.push(Ripple { at: @somewhere(120.0, 270.0), speed: 36.0 })
  }

  for edit ripple in @ripples { ripple.age += seconds }
  for edit bubble in @bubbles {
    bubble.age += seconds
    bubble.at += bubble.drift * (seconds * (1.0 - bubble.age / bubble_life))
  }

  @ripples.retain(ripple => ripple.age < ripple_life)
  @bubbles.retain(bubble => bubble.age < bubble_life)
}

// How tightly the hand is closed on the bundle, from 0 to 1.
pub fn Water.squeeze(self) -> F64 { (min(@since_squeeze / squeeze_time, 1.0).sqrt() * pi).sin() }

fn Water.stir(edit self, bubble_count: Int) {
  for speed in [130.0, 190.0, 250.0] { @ripples.push(Ripple { at: Point {}, speed }) }
  for _ in 0..bubble_count {
    at = @somewhere(30.0, 170.0)
    @bubbles.push(Bubble {
      at,
      drift: at.direction() * (60.0 + 170.0 * @rng.float()),
      radius: 3.0 + 11.0 * @rng.float().powi(3),
      age: 0.6 * @rng.float(),
    })
  }
}

fn Water.somewhere(edit self, nearest: F64, furthest: F64) -> Point {
  Point.toward(tau * @rng.float()) * (nearest + (furthest - nearest) * @rng.float())
}
