// How far a bundle is lowered into the vat.
import ./dye { Immersion, Strength, full_strength }
import ./grid { patch_count }
import ./pile { Pile }
import ./point { Point }

// Wet cloth draws the dye up this far out of the water.
const wicking_reach = 6.0

// The dye is full at `from` and ends at `to`. The line itself runs through `to`, square to those
// two.
pub data Waterline { from: Point, to: Point }

// The direction that leads out of the water.
pub fn Waterline.upward(self) -> Point { (@to - @from).direction() }

// This is negative under the water. It's rounded to a billionth of a patch, so that a patch that's
// exactly on a slanted line is measured as on it.
pub fn Waterline.distance_past(self, at: Point) -> F64 {
  ((at - @to).dot(@upward()) * 1e9).round() / 1e9
}

pub fn Waterline.count_under(self, pile: Pile) -> Int {
  pile.spots.count(spot => @distance_past(spot.at) < 0.0)
}

pub fn Waterline.percent_under(self, pile: Pile) -> Int {
  (@count_under(pile) * 100).ceil_div(patch_count)
}

// With no waterline, all of the pile is under, where the vat is at full strength.
pub fn immersions_of(pile: Pile, waterline: Waterline?) -> List<Immersion> {
  claim result.size == patch_count

  line = waterline else return List.filled(patch_count, Immersion.under(full_strength))
  pile.spots.map(spot => line.immersion_at(spot.at))
}

fn Waterline.immersion_at(self, at: Point) -> Immersion {
  past = @distance_past(at)
  if past > wicking_reach { return :in_air }
  if past < 0.0 { :under(@strength_at(-past)) } else { :wicking }
}

fn Waterline.strength_at(self, depth: F64) -> Strength {
  (F64(full_strength) * depth / @from.distance_to(@to)).round().to_int_clamped(0, full_strength)
}
