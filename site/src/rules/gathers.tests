import ./folds { folded }
import ./footprints { footprints_of }
import ./grid { home_of, neighbors_of, patch_at, patch_count }
import ./layers { depths_of, stacking_of }

const middle = Point { x: 64.0, y: 64.0 }

fn right_of_middle(distance: F64) -> Point { middle + Point { x: distance } }
fn area_of(pile: Pile) -> F64 { pile.bounds().width() * pile.bounds().height() }

// The furthest apart that two neighbors in the weave have ended up.
fn longest_thread(pile: Pile) -> F64 {
  var longest = 0.0
  for patch in 0..patch_count {
    for other in neighbors_of(patch) {
      longest = max(longest, pile.spots[patch].at.distance_to(pile.spots[other].at))
    }
  }

  longest
}

test "a tuck runs forward, back, forward on top and back" {
  expect [0.25, 0.4375, 0.75, 0.9375, 1.0].map(position => tuck(position, 0.75))
    == [(0, 0.25), (1, 0.3125), (2, 0.5), (1, 0.5625), (0, 0.5)]
}

test "a longer scrunch makes a smaller and thicker wad" {
  light = scrunched(Pile.flat(), middle, right_of_middle(15.0))
  hard = scrunched(Pile.flat(), middle, right_of_middle(50.0))
  expect area_of(hard) * 2.0 < area_of(light) < area_of(Pile.flat())
  expect depths_of(hard).sum() > depths_of(light).sum() * 3
}

test "a pinch puts its tip under the hand, and each ring of cloth at one place along the tuft" {
  pile = pinched(Pile.flat(), middle, right_of_middle(30.0))
  expect pile.spots[patch_at(64, 64)].at == right_of_middle(30.0)
  for patch, spot in pile.spots {
    radius = home_of(patch).distance_to(middle)
    if 0.0 < radius < 29.9 {
      expect spot.tuft == 1 and spot.at.x.is_near(94.0 - radius, 1e-9)
    }

    if radius > 30.1 { expect spot.tuft == 0 }
  }
}

test "a twist turns the hem further than the middle" {
  pile = twisted(Pile.flat(), middle, right_of_middle(50.0))
  turns = [70, 120].map(column => (pile.spots[patch_at(64, column)].at - middle).angle())
  expect turns[1].floor_mod(tau) > turns[0] + 1.5
}

test "gathering doesn't tear the cloth" (reach: u8) {
  to = right_of_middle(F64(reach) / 2.0)
  expect longest_thread(scrunched(Pile.flat(), middle, to)) < 12.0
  expect longest_thread(twisted(Pile.flat(), middle, to)) < 12.0
  expect longest_thread(pinched(Pile.flat(), middle, to)) < 12.0
}

// Which way up the cloth lies, going only by where its threads run. It's none at a crease or a hem.
fn is_face_up(pile: Pile, patch: Int) -> Bool? {
  spots = neighbors_of(patch).map(other => pile.spots[other])
  [above, left, right, below] = spots else return none
  if spots.any(spot => spot.layer != pile.spots[patch].layer) { return none }
  (right.at - left.at).quarter_turned().dot(below.at - above.at) > 0.0
}

fn each_gather_of(pile: Pile, from: Point, to: Point) -> List<Pile> {
  [scrunched(pile, from, to), twisted(pile, from, to), pinched(pile, from, to)]
}

// Cloth can't pass through itself, so going down a stack, it's face up and face down by turns. That
// needn't hold beside a hem or the edge of a narrow tuck, which is up to 7% of a twist's contacts.
test "gathered layers lie face to face and back to back" {
  for pile in each_gather_of(Pile.flat(), middle, right_of_middle(each(30.0, 50.0))) {
    var alternates = List<Bool>()
    for patch, under in stacking_of(pile, footprints_of(pile)).under {
      upper = is_face_up(pile, patch) else continue
      lower = is_face_up(pile, under else continue) else continue
      alternates.push(upper != lower)
    }

    expect alternates.size > 1500
    expect alternates.count(does => not does) * 100 < alternates.size * 8
  }
}

test "a tuft lies on top of the rest of the cloth" (reach: u8) {
  spots = pinched(Pile.flat(), middle, right_of_middle(F64(reach) / 4.0)).spots
  lowest = spots.filter(spot => spot.tuft == 1).map(spot => spot.layer).min() else -1
  expect spots.all(spot => spot.tuft == 1 or spot.layer < lowest)
}

// A tuck's line wavers, and here and there it doubles back, which turns up to 3% of a twist over.
test "two layers that are gathered together swap places just where they're turned over" {
  half = folded(Pile.flat(), Point {}, Point { x: 127.0 })
  from = Point { x: 95.0, y: 64.0 }
  for pile in each_gather_of(half, from, from + Point { y: each(15.0, 30.0, 50.0) }) {
    var agrees = List<Bool>()
    for row in 0..128 {
      for column in 64..128 {
        (lower, upper) = (patch_at(row, column), patch_at(row, 127 - column))
        is_up = is_face_up(pile, lower) else continue
        agrees.push(is_up == (pile.spots[lower].layer < pile.spots[upper].layer))
      }
    }

    expect agrees.size > 3000
    expect agrees.count(does => not does) * 100 < agrees.size * 3
  }
}

test "the cloth that was on top is on the outside of a tuft" {
  half = folded(Pile.flat(), Point {}, Point { x: 127.0 })
  pile = pinched(half, Point { x: 95.0, y: 64.0 }, Point { x: 95.0, y: 94.0 })
  tuft = List
    .filled_by(patch_count, patch => patch)
    .filter(patch => pile.spots[patch].tuft == 1)
    .sorted_by(patch => pile.spots[patch].layer)
  expect half.spots[tuft[0]].layer == 1 and half.spots[tuft[tuft.size - 1]].layer == 1
}
