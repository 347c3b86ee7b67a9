// How a bundle looks as it lies, and as it moves from one shape to the next.
import math { pi }
import ../rules/bindings { Band, grips_of }
import ../rules/grid { home_of, patch_count }
import ../rules/moves { Layout }
import ../rules/noise { eased, hills }
import ../rules/point { Point }
import ./mesh { Vertex, smoothed }

// The rules see flat layers with straight edges. This makes them limp.
pub fn pose_of(layout: Layout) -> List<Vertex> {
  grips = grips_of(layout.pile, layout.bindings)
  heights = smoothed(smoothed(List.filled_by(patch_count, patch => {
    home = home_of(patch)
    thickness = F64(layout.depths[patch]).sqrt()
    relief = thickness * 2.6 + wrinkle(home) + min(thickness, 3.5) * crinkle(home)
    relief * (1.0 - F64(grips[patch]) / 250.0)
  })))

  // Smoothing rounds off the creases, which would otherwise show the patches as teeth.
  places = List.filled_by(patch_count, patch => limp_place(layout, patch))
  (xs, ys) = (smoothed(places.map(at => at.x)), smoothed(places.map(at => at.y)))
  List.filled_by(patch_count, patch => {
    order = F64(layout.pile.spots[patch].layer)
    Vertex { x: xs[patch], y: ys[patch], height: heights[patch], order }
  })
}

fn limp_place(layout: Layout, patch: Int) -> Point {
  spot = layout.pile.spots[patch]
  var at = spot.at + slack(spot.at, home_of(patch))
  for binding in layout.bindings {
    if binding is :band(band) and band.holds(spot) { at += cinch(band, spot.at) }
  }

  at
}

// Ridges are sharper than hollows, as they are in a cloth that has been dropped.
pub fn wrinkle(home: Point) -> F64 {
  ridge = hills((home.x + home.y * 0.6) / 34.0, (home.y - home.x * 0.5) / 70.0, 11)
  2.6 * hills(home.x / 30.0, home.y / 24.0, 12) - 5.0 * (ridge * ridge + 0.004).sqrt()
}

// A thick bundle has finer wrinkles too.
fn crinkle(home: Point) -> F64 {
  -0.9 * hills((home.x - home.y * 0.7) / 17.0, (home.y + home.x * 0.4) / 11.0, 17).abs()
}

// All the layers wander together, and each wanders a little by itself.
fn slack(at: Point, home: Point) -> Point {
  Point {
    x: 1.1 * hills(at.x / 40.0, at.y / 26.0, 13) + 0.6 * hills(home.x / 19.0, home.y / 19.0, 14),
    y: 1.1 * hills(at.x / 26.0, at.y / 40.0, 15) + 0.6 * hills(home.x / 19.0, home.y / 19.0, 16),
  }
}

// How far a band draws in the cloth at a point, to make a waist.
pub fn cinch(band: Band, at: Point) -> Point {
  span = band.to - band.from
  along = span.direction()
  offset = at - (band.from + band.to) / 2.0
  away = offset.dot(along.quarter_turned()) / (3.0 + span.length() * 0.08)
  pull = if band.is_tight { 0.16 } else { 0.06 }
  along * (-pull * offset.dot(along).clamp(-span.length(), span.length()) / (1.0 + away * away))
}

// A pose that's on its way to another.
pub type Morph {
  from: List<Vertex>,
  pub readonly to: List<Vertex>,
  progress: F64 = 1.0,
  is_stroking: Bool = false,
}

pub fn Morph.new(pose: List<Vertex>) -> Morph { Morph { from: pose, to: pose } }

// During a stroke, the cloth has to keep up with the hand. Otherwise it swings through the air.
pub fn Morph.head_for(edit self, take pose: List<Vertex>, is_stroking: Bool) {
  self = Morph { from: @pose(), to: pose, progress: 0.0, is_stroking }
}

pub fn Morph.advance(edit self, seconds: F64) {
  @progress = min(@progress + seconds / if @is_stroking { 0.08 } else { 0.5 }, 1.0)
}

pub fn Morph.is_done(self) -> Bool { @progress == 1.0 }

pub fn Morph.part_done(self) -> F64 {
  if @is_stroking { @progress } else { eased(@progress) }
}

pub fn Morph.pose(self) -> List<Vertex> {
  part = @part_done()
  swing = if @is_stroking { 0.0 } else { (part * pi).sin() }
  List.filled_by(patch_count, patch => {
    journey = @to[patch] - @from[patch]
    lift = journey.at().length() * swing
    @from[patch] + journey * part + Vertex { y: -0.12 * lift, height: 0.5 * lift }
  })
}
