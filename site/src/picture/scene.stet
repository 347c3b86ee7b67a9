// Everything on the stage that moves by itself. It follows the studio, and never changes it.
import ../rules/moves { Move }
import ../rules/noise { eased, mix }
import ../rules/phase { Phase }
import ../rules/point { Point }
import ../rules/studio { Studio }
import ../rules/waterline { Waterline }
import ./bench { Bench }
import ./drips { Drips, Drop }
import ./flap { Flap }
import ./mesh { Vertex }
import ./surface { Surface }
import ./water { Water }

pub type Place = table | vat | yard

table place_of(phase: Phase) -> Place {
  :tying               => :table
  :soaking or :lifted  => :vat
  :opening or :hanging => :yard
}

const fade_time = 0.5
const peg_time = 0.4
const steady_time = 0.25
const wind = 620.0

// What the hand is doing on the stage.
pub data Hand {
  // Whether it's dragging out a move or a waterline, even if the drag is still as short as a tap.
  is_stroking: Bool = false,
  unfinished: Move? = none,
  unfinished_waterline: Waterline? = none,
  is_steadying: Bool = false,
  shakes_at: Point? = none,
}

// The cloth while it's pegged up.
data Hung { flap: Flap, drips: Drips }

pub type Scene {
  pub readonly bench: Bench,
  pub readonly water: Water = Water(),
  pub readonly place: Place = :table,
  // The place that's fading away, and how much of it is left.
  pub readonly last_place: Place = :table,
  pub readonly fade: F64 = 0.0,
  pub readonly seconds: F64 = 0.0,
  // These say what the last frame changed, since a cloth at rest needn't be drawn again.
  pub readonly is_reshaped: Bool = true,
  pub readonly is_moving: Bool = true,
  // On the table and the line this is none, and every patch shows its own dye.
  pub readonly surface: Surface? = none,
  // The line that the hand is dragging, or else the cloth's own.
  waterline: Waterline? = none,
  // This goes from 0 to 1 as the dripping bundle is held still, for its waterline to be moved.
  pub readonly steadied: F64 = 0.0,
  hung: Hung? = none,
  // How far the cloth has got from the bench's pose to the line's, from 0 to 1.
  pegged: F64 = 0.0,
  // A calm scene leaves out the motion that's only for show.
  is_calm: Bool,
}

pub fn Scene.new(studio: Studio, is_calm: Bool) -> Scene {
  Scene { bench: Bench(studio.cloth.bundle), is_calm }
}

pub fn Scene.advance(edit self, studio: Studio, hand: Hand, seconds: F64) {
  if place_of(studio.phase) != @place {
    (@last_place, @place, @fade) = (@place, place_of(studio.phase), 1.0)
  }

  @is_reshaped = @bench.advance(studio.cloth.bundle, hand.unfinished, hand.is_stroking, seconds)
  if studio.phase == :opening {
    if edit @surface is some(surface) { surface.open_to(@bench.moves_left()) }
  } else if @place != :vat {
    @surface = none
  } else if @surface?.moves != studio.cloth.bundle.moves {
    @surface = Surface(studio.cloth.bundle)
  }

  if studio.phase == :hanging or @hung is not none { @hang(studio, hand, seconds) }
  waterline = hand.unfinished_waterline else studio.cloth.waterline
  @is_moving = @is_reshaped or @place != :table or @fade > 0.0 or waterline != @waterline
  @waterline = waterline
  @fade = max(@fade - seconds / fade_time, 0.0)
  @steadied = (
    @steadied + seconds / if hand.is_steadying { steady_time } else { -steady_time }
  ).clamp(0.0, 1.0)
  if not @is_calm { @seconds += seconds }
  if @share_of(:vat) > 0.0 {
    @water.advance(studio.phase == :soaking, studio.squeezes, seconds)
  }
}

fn Scene.hang(edit self, studio: Studio, hand: Hand, seconds: F64) {
  is_hanging = studio.phase == :hanging
  if @hung is none {
    @hung = Hung {
      flap: Flap(if @is_calm { 0.0 } else { 1.0 }),
      drips: Drips(not studio.is_idle()),
    }
  }

  if edit @hung is some(hung) {
    hung.flap.advance(hand.shakes_at, if @is_calm { 0.0 } else { wind }, seconds)
    hung.drips.advance(hung.flap, studio.cloth.dyes, seconds)
  }

  @is_reshaped = true
  @pegged = (@pegged + seconds / if is_hanging { peg_time } else { -peg_time }).clamp(0.0, 1.0)
  if @pegged == 0.0 and not is_hanging { @hung = none }
}

pub fn Scene.pegs_shown(self) -> F64 { @pegged.powi(4) }

pub fn Scene.drops(self) -> List<Drop> {
  if @hung is some(hung) { hung.drips.drops } else { [] }
}

pub fn Scene.vigor(self) -> F64 { @hung?.flap.vigor() else 0.0 }

// How much of a place is showing, from 0 to 1.
pub fn Scene.share_of(self, place: Place) -> F64 {
  (if place == @place { 1.0 - @fade } else { 0.0 })
    + (if place == @last_place { @fade } else { 0.0 })
}

// How much of the picture shows the bundle down in the water, from 0 to 1.
pub fn Scene.share_sunk(self) -> F64 { @share_of(:vat) * @water.depth }

// A cloth on the line has no creases, so fewer and larger triangles will do for it.
pub fn Scene.stride(self) -> Int {
  if @pegged == 1.0 { 3 } else { 1 }
}

pub fn Scene.mesh(self) -> List<Vertex> {
  hung = @hung else return @bench.mesh()
  on_line = hung.flap.mesh()
  if @pegged == 1.0 { return on_line }

  on_bench = @bench.mesh()
  List.filled_by(on_line.size, i => on_bench[i] + (on_line[i] - on_bench[i]) * eased(@pegged))
}

// The bundle looks smaller as it sinks, and when it's squeezed.
pub fn Scene.cloth_scale(self) -> F64 {
  in_vat = mix(0.95, 0.84, eased(@water.depth)) * (1.0 - 0.17 * @water.squeeze())
  mix(1.0, in_vat, eased(@share_of(:vat)))
}

// It turns lazily in the vat, and is shaken from side to side as it's opened.
pub fn Scene.cloth_turn(self) -> F64 {
  shaken = if @place == :yard { @share_of(:yard) * (1.0 - @pegged) } else { 0.0 }
  swayed = @share_of(:vat) * (1.0 - eased(@steadied))
  swayed * 0.07 * (@seconds * 0.7).sin() + shaken * 0.09 * (@seconds * 13.0).sin()
}

// Where a place on the table is drawn, now that the bundle has sunk and turned.
fn Scene.to_stage(self, on_table: Point) -> Point {
  (@bench.camera.to_stage(on_table) * @cloth_scale()).turned(@cloth_turn())
}

pub fn Scene.to_table(self, on_stage: Point) -> Point {
  @bench.camera.to_table(on_stage.turned(-@cloth_turn()) / @cloth_scale())
}

pub fn Scene.waterline_on_stage(self) -> Waterline? {
  line = try @waterline
  Waterline { from: @to_stage(line.from), to: @to_stage(line.to) }
}
