// Everything on the stage that moves by itself. It follows the studio, and never changes it.
import ../rules/moves { Move }
import ../rules/noise { eased, mix }
import ../rules/studio { Phase, Studio }
import ./bench { Bench }
import ./mesh { Vertex }
import ./water { Water }

pub type Place = table | vat

table place_of(phase: Phase) -> Place {
  :tying or :opening or :hanging => :table
  :soaking or :lifted            => :vat
}

const fade_time = 0.5

// What the hand is doing on the stage.
pub data Hand { is_down: Bool, unfinished: Move? }

pub type Scene {
  pub readonly bench: Bench,
  pub readonly water: Water = Water(),
  pub readonly place: Place = :table,
  // The place that's fading away, and how much of it is left.
  pub readonly last_place: Place = :table,
  pub readonly fade: F64 = 0.0,
  pub readonly seconds: F64 = 0.0,
  // These say what the last frame changed, since a cloth at rest needn't be drawn again.
  pub readonly is_reshaped: Bool = true,
  pub readonly is_moving: Bool = true,
}

pub fn Scene.new(studio: Studio) -> Scene { Scene { bench: Bench(studio.cloth.bundle) } }

pub fn Scene.advance(edit self, studio: Studio, hand: Hand, seconds: F64) {
  if place_of(studio.phase) != @place {
    (@last_place, @place, @fade) = (@place, place_of(studio.phase), 1.0)
  }

  @is_reshaped = @bench.advance(studio.cloth.bundle, hand.unfinished, hand.is_down, seconds)
  @is_moving = @is_reshaped or @place != :table or @fade > 0.0
  @fade = max(@fade - seconds / fade_time, 0.0)
  @seconds += seconds
  if @share_of(:vat) > 0.0 {
    @water.advance(studio.phase == :soaking, studio.squeezes, seconds)
  }
}

// How much of a place is showing, from 0 to 1.
pub fn Scene.share_of(self, place: Place) -> F64 {
  (if place == @place { 1.0 - @fade } else { 0.0 })
    + (if place == @last_place { @fade } else { 0.0 })
}

pub fn Scene.mesh(self) -> List<Vertex> { @bench.camera.view_of(@bench.pose()) }

// The bundle looks smaller as it sinks, and when it's squeezed.
pub fn Scene.cloth_scale(self) -> F64 {
  in_vat = mix(0.95, 0.84, eased(@water.depth)) * (1.0 - 0.17 * @water.squeeze())
  mix(1.0, in_vat, eased(@share_of(:vat)))
}

// It also turns lazily there.
pub fn Scene.cloth_turn(self) -> F64 { @share_of(:vat) * 0.07 * (@seconds * 0.7).sin() }
