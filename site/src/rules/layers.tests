import ./folds { folded, pleated }
import ./footprints { footprints_of }
import ./grid { patch_at }
import ./helpers { four_pleats }
import ./point { Point }

fn stacked(pile: Pile) -> Stacking { stacking_of(pile, footprints_of(pile)) }

fn four_leaves() -> Pile { pleated(Pile.flat(), four_pleats.from, four_pleats.to) }

test "all of a flat cloth is outside, and nothing lies against it" {
  stacking = stacked(Pile.flat())
  expect stacking.is_outside.all(is_outside => is_outside)
  expect (stacking.under + stacking.over).all(other => other is none)
}

test "in a stack of pleats, a patch lies against its mirror images in the next leaves" {
  stacking = stacked(four_leaves())
  stack = [10, 53, 74, 117].map(column => patch_at(40, column))
  expect stack.map(patch => stacking.under[patch]) == [none, stack[0], stack[1], stack[2]]
  expect stack.map(patch => stacking.over[patch]) == [stack[1], stack[2], stack[3], none]
  expect stack.map(patch => stacking.is_outside[patch]) == [true, false, false, true]

  depths = depths_of(four_leaves())
  expect stack.map(patch => depths[patch]) == [0, 1, 2, 3]
}

test "an inner leaf is open only at its creases and its hems" {
  is_outside = stacked(four_leaves()).is_outside
  expect is_outside[patch_at(40, 63)] and is_outside[patch_at(0, 53)]
  expect not is_outside[patch_at(40, 59)] and not is_outside[patch_at(4, 53)]
}

// A patch that's halfway between two cells may be put in either, however the sums round.
const under_half = 0.5 - 1e-9

// This compares with a search of every patch, on folds at any slant.
fn expect_as_searched(seeds: [u8; 8], sample: u8) {
  points = List.filled_by(4, i => Point { x: F64(seeds[2 * i] / 2), y: F64(seeds[2 * i + 1] / 2) })
  pile = pleated(folded(Pile.flat(), points[0], points[1]), points[2], points[3])
  stacking = stacked(pile)
  for patch in Int(sample)..patch_count by 2003 {
    spot = pile.spots[patch]
    near = pile.spots.filter(other => other.at.distance_to(spot.at) < 2.2).map(other => other.layer)
    on = pile.spots
      .filter(other => other.at.distance_to(spot.at) < under_half)
      .map(other => other.layer)
    if stacking.under[patch] is some(under) {
      layer = pile.spots[under].layer
      expect near.has(layer) and layer < spot.layer
      expect not on.any(other => layer < other < spot.layer)
    } else {
      expect stacking.is_outside[patch] and not on.any(other => other < spot.layer)
    }

    if stacking.over[patch] is some(over) {
      layer = pile.spots[over].layer
      expect near.has(layer) and layer > spot.layer
      expect not on.any(other => spot.layer < other < layer)
    } else {
      expect stacking.is_outside[patch] and not on.any(other => other > spot.layer)
    }
  }
}

test "a patch is buried if other layers overlap it on both sides" (seeds: [u8; 8], sample: u8) {
  expect_as_searched(seeds, sample)
}

test "the stacking agrees with a search where a patch is halfway between two cells" {
  expect_as_searched([2, 2, 0, 0, 2, 2, 2, 2], 0)
}
