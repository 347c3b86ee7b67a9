import ./folds { folded }
import ./gathers { pinched }
import ./grid { home_of, patch_at }
import ./helpers { point }

fn in_half() -> Pile { folded(Pile.flat(), point(0.0, 0.0), point(127.0, 0.0)) }

fn grips_of_band(pile: Pile, from: Point, to: Point, is_tight: Bool) -> List<Grip> {
  grips_of(pile, [:band(band_across(pile, from, to, is_tight) else panic("it crosses the cloth"))])
}

fn clamped_by(shape: Shape, corner: Point) -> Int {
  grips_of(Pile.flat(), [:block(Block { shape, center: point(63.5, 63.5), corner })])
    .count(grip => grip == full_grip)
}

test "a short stroke ties a band right across the cloth" {
  expect band_across(Pile.flat(), point(40.0, 60.0), point(40.0, 65.0), true)
    == Band { from: point(40.0, -1.0), to: point(40.0, 128.0), tuft: 0, is_tight: true }
}

test "a band or a block that misses the cloth isn't tied" {
  expect band_across(in_half(), point(20.0, 0.0), point(20.0, 90.0), true) is none
  expect block_on(in_half(), :round, point(20.0, 50.0), point(40.0, 50.0)) is none
  expect block_on(in_half(), :round, point(50.0, 50.0), point(70.0, 50.0)) is not none
}

test "a tight band clamps every layer, and eases off to each side" {
  grips = grips_of_band(in_half(), point(100.0, 0.0), point(100.0, 9.0), true)
  expect [100, 101, 102, 103, 104].map(column => Int(grips[patch_at(70, column)]))
    == [100, 100, 72, 32, 0]
  expect grips[patch_at(70, 27)] == full_grip
}

test "a string never clamps fully" {
  expect grips_of_band(in_half(), point(100.0, 0.0), point(100.0, 9.0), false).max() == 70
}

test "a block clamps the area of its shape" {
  expect (clamped_by(:round, point(83.5, 63.5)) - 1257).abs() < 15
  expect clamped_by(:square, point(83.5, 83.5)) == 40 * 40
  expect (clamped_by(:triangle, point(63.5, 33.5)) - 1169).abs() < 15
}

test "a band around a tuft clamps a ring, and not the cloth that the tuft lies on" {
  middle = point(64.0, 64.0)
  pile = pinched(Pile.flat(), middle, point(94.0, 64.0))
  grips = grips_of_band(pile, point(74.0, 60.0), point(74.0, 68.0), true)
  for patch, grip in grips {
    off_ring = (home_of(patch).distance_to(middle) - 20.0).abs()
    if off_ring < 1.2 { expect grip == full_grip }
    if off_ring > 4.0 { expect grip == 0 }
  }
}

test "where two bindings cross, the harder one holds, whichever came first" {
  band = Band { from: point(60.0, -1.0), to: point(60.0, 128.0), tuft: 0, is_tight: true }
  string = Band { from: point(-1.0, 60.0), to: point(128.0, 60.0), tuft: 0, is_tight: false }
  disc = Block { shape: :round, center: point(20.0, 60.0), corner: point(30.0, 60.0) }
  bindings = [Binding.band(band), :block(disc), :band(string)]
  for order in [bindings[..], bindings.reversed()[..]] {
    grips = grips_of(Pile.flat(), order)
    expect [20, 60, 100].map(column => Int(grips[patch_at(60, column)])) == [100, 100, 70]
  }
}

// The tuft runs from (64, 64) to (94, 64).
fn tufted() -> Pile { pinched(Pile.flat(), point(64.0, 64.0), point(94.0, 64.0)) }

test "a band goes right across the cloth if the tuft that's there is hidden" {
  // The first fold covers the tuft, and the second turns the cloth over on it.
  (from, to) = each((point(74.0, 0.0), point(74.0, 100.0)), (point(74.0, 0.0), point(74.0, 400.0)))
  pile = folded(tufted(), from, to)
  tip = pile.spots[patch_at(64, 64)].at
  grips = grips_of_band(pile, point(74.0, tip.y - 4.0), point(74.0, tip.y + 4.0), true)
  for patch, spot in pile.spots {
    if (spot.at.x - 74.0).abs() < 1.0 { expect grips[patch] == full_grip }
  }
}

test "a band around a tuft that's half covered holds what covers it, and doesn't go right across" {
  // The tuft is from 60 to 68 down, and this lays the top hem on it as far as 65.
  before = tufted()
  pile = folded(before, point(74.0, 0.0), point(74.0, 84.0))
  grips = grips_of_band(pile, point(74.0, 60.0), point(74.0, 68.0), true)
  var covering = List<Grip>()
  for patch, spot in pile.spots {
    is_lifted = before.spots[patch].at.y < 42.0
    if is_lifted and spot.at.distance_to(point(74.0, 62.0)) < 1.0 { covering.push(grips[patch]) }
    if (spot.at.y - 64.0).abs() > 6.0 and spot.tuft == 0 { expect grips[patch] == 0 }
  }

  expect covering.min() == full_grip
}

test "the middle of a stroke decides whether a band goes around a tuft, and not what it crosses" {
  pile = tufted()
  downs = pile.spots
    .filter(spot => spot.tuft != 0 and (spot.at.x - 74.0).abs() < 0.5)
    .map(spot => spot.at.y.round())
  expect downs.min() == 60.0 and downs.max() == 68.0

  for (from, to, count, is_around) in [
    (72.0, 76.0, 332, true),
    (20.0, 108.0, 332, true),
    (56.0, 104.0, 731, false),
  ] {
    grips = grips_of_band(pile, point(74.0, from), point(74.0, to), true)
    clamped = List.filled_by(patch_count, patch => patch).filter(patch => grips[patch] == full_grip)
    expect clamped.size == count and clamped.all(patch => pile.spots[patch].tuft != 0) == is_around
  }
}
