// Bands and blocks, and how hard they press on each patch.
import math { tau }
import ./dye { Grip, full_grip }
import ./grid { neighbors_of, patch_count }
import ./pile { Pile, Spot }
import ./point { Point }

// A band goes right around the pile, or around one tuft of it if `tuft` isn't 0. Then it passes
// under the tuft's `lowest_layer`, and so also holds any cloth that lies over the tuft there.
pub data Band { from: Point, to: Point, tuft: Int, lowest_layer: Int = 0, is_tight: Bool }

pub type Shape = round | square | triangle

// A pair of blocks, one on each side of the pile. `corner` is a point on the outline.
pub data Block { shape: Shape, center: Point, corner: Point }

pub type Binding = band(Band) | block(Block)

// This is wider than the slip between two layers that touch, so dye can't step over a band.
pub const band_width = 2.6
pub const string_width = 1.2
const string_grip = 70.0
const smallest_block = 4.0

// The pressure dies away over this distance from a binding's edge.
const falloff = 2.5

// The band that a stroke ties, or none if its line misses the cloth. It's as long as the cloth is
// wide there, however long the stroke was.
pub fn band_across(pile: Pile, from: Point, to: Point, is_tight: Bool) -> Band? {
  along = (to - from).direction()
  crossed = pile.spots.filter(spot => (spot.at - from).dot(along.quarter_turned()).abs() < 1.0)
  tuft = tuft_showing(crossed, (from + to) / 2.0, along)
  held = crossed.filter(spot => tuft == 0 or spot.tuft == tuft)
  reaches = held.map(spot => (spot.at - from).dot(along))
  Band {
    from: from + along * ((try reaches.min()) - 1.0),
    to: from + along * ((try reaches.max()) + 1.0),
    tuft,
    lowest_layer: if tuft == 0 { 0 } else { try held.map(spot => spot.layer).min() },
    is_tight,
  }
}

// The topmost tuft that can be seen along a line, within eight patches of a point on it, or 0.
fn tuft_showing(crossed: [Spot], point: Point, along: Point) -> Int {
  var on_top = List<Spot>()
  for step in -7..=7 {
    here = crossed.filter(spot => ((spot.at - point).dot(along) - F64(step)).abs() < 1.0)
    on_top.push(here.max_by(spot => spot.layer) else continue)
  }

  on_top.filter(spot => spot.tuft != 0).max_by(spot => spot.layer)?.tuft else 0
}

// The block that a stroke from its center sets, or none if it would miss the cloth.
pub fn block_on(pile: Pile, shape: Shape, center: Point, to: Point) -> Block? {
  corner = center + (to - center).direction() * max(center.distance_to(to), smallest_block)
  block = Block { shape, center, corner }
  outline = block.outline()
  if pile.spots.any(spot => block.distance_to(outline, spot.at) <= 0.0) { block } else { none }
}

// The block's corners in order. A round one has none.
pub fn Block.outline(self) -> List<Point> {
  count = match @shape {
    :round => 0
    :square => 4
    :triangle => 3
  }

  arm = @corner - @center
  List.filled_by(count, i => {
    @center + Point.toward(arm.angle() + tau * F64(i) / F64(count)) * arm.length()
  })
}

// How far a point is outside the block. It's negative inside.
fn Block.distance_to(self, outline: [Point], point: Point) -> F64 {
  var previous =
    outline.last() else return @center.distance_to(point) - @center.distance_to(@corner)

  var distance = F64.min_value()
  for corner in outline {
    distance = max(distance, (corner - point).dot((corner - previous).direction().quarter_turned()))
    previous = corner
  }

  distance
}

// How hard each patch is pressed, by whichever binding presses it hardest.
pub fn grips_of(pile: Pile, bindings: [Binding]) -> List<Grip> {
  claim result.size == patch_count
  claim every patch, grip in result { is_hardest(grip, pile, bindings, patch) }

  var grips = List<Grip>.filled(patch_count, 0)
  for binding in bindings {
    for patch, grip in binding.grips(pile) { grips[patch] = max(grips[patch], grip) }
  }

  grips
}

// Whether this is the grip of the binding that presses the patch hardest, or 0 if there's none.
pub spec fn is_hardest(grip: Grip, pile: Pile, bindings: [Binding], patch: Int) -> Bool {
  require 0 <= patch < patch_count

  (every binding in bindings { binding.grips(pile)[patch] <= grip })
    and (grip == 0 or any binding in bindings { binding.grips(pile)[patch] == grip })
}

// How hard this binding would press each patch by itself.
pub fn Binding.grips(self, pile: Pile) -> List<Grip> {
  claim result.size == patch_count

  match self {
    :band(band) => band.grips(pile)
    :block(block) => block.grips(pile)
  }
}

fn Block.grips(self, pile: Pile) -> List<Grip> {
  claim result.size == patch_count

  // Whatever is inside the outline is fully clamped, in every layer.
  claim every patch, spot in pile.spots {
    if @distance_to(@outline(), spot.at) <= 0.0 { result[patch] == full_grip }
  }

  outline = @outline()
  pile.spots.map(spot => grip_at(@distance_to(outline, spot.at), F64(full_grip)))
}

fn Band.grips(self, pile: Pile) -> List<Grip> {
  claim result.size == patch_count

  // Whatever a tight band holds is fully clamped for the band's whole width, in every layer.
  claim every patch, spot in pile.spots {
    offset = (spot.at - @from).dot((@to - @from).direction().quarter_turned())
    if @is_tight and @holds(spot) and offset.abs() <= band_width / 2.0 {
      result[patch] == full_grip
    }
  }

  across = (@to - @from).direction().quarter_turned()
  offsets = pile.spots.map(spot => (spot.at - @from).dot(across))
  (width, grip) = if @is_tight { (band_width, F64(full_grip)) } else { (string_width, string_grip) }
  List.filled_by(patch_count, patch => {
    if not @holds(pile.spots[patch]) { return 0 }

    // Where the cloth is stretched, a band can pass between two neighbors. It holds them both.
    spans_band = neighbors_of(patch).any(other => (offsets[other] < 0.0) != (offsets[patch] < 0.0))
    grip_at(if spans_band { 0.0 } else { offsets[patch].abs() - width / 2.0 }, grip)
  })
}

fn grip_at(distance: F64, most: F64) -> Grip {
  claim if distance <= 0.0 and most == 100.0 { result == full_grip }

  (most * (1.0 - distance / falloff).clamp(0.0, 1.0)).to_int_clamped(0, full_grip)
}

pub fn Band.holds(self, spot: Spot) -> Bool {
  if @tuft == 0 or spot.tuft == @tuft { return true }
  span = @to - @from
  spot.layer > @lowest_layer and 0.0 <= (spot.at - @from).dot(span) <= span.dot(span)
}
