// These compare the rules' outside with the cloth that's drawn on top.
import ../rules/grid { patch_at, side }
import ../rules/helpers { tied }
import ../rules/samples { Sample }
import ./camera { Camera }
import ./mesh { bounds_of }
import ./pose { pose_of }
import ./raster { Raster, bare }

const twist = Move(:twist, (63.5, 63.5), (113.5, 63.5))

fn each_tying() -> List<Move> {
  each(Sample.all.map(sample => sample.tying().moves) + [[twist, twist]])
}

// The patch that's drawn at each pixel of the bundle.
fn drawn(bundle: Bundle) -> List<Int> {
  pose = pose_of(bundle.layout)
  mesh = Camera.framing(bounds_of(pose)).view_of(pose)
  raster = Raster.of(mesh, bounds_of(mesh), 1)
  var patches = List<Int>()
  for pixel, order in raster.orders {
    if order == bare { continue }
    row = raster.rows[pixel].round().to_int_clamped(0, side - 1)
    patches.push(patch_at(row, raster.columns[pixel].round().to_int_clamped(0, side - 1)))
  }

  patches
}

fn percent_of(patches: [Int], is_so: fn(Int) -> Bool) -> Int {
  patches.count(is_so) * 100 / patches.size
}

test "what's drawn of a folded cloth is its outside, but for the edges of its folds" {
  bundle = tied(each(Sample.stars, Sample.moons).tying().moves).bundle
  expect percent_of(drawn(bundle), patch => bundle.contacts[patch].is_outside) >= 95
}

// Each layer is drawn a little out of line, which hides some of the edges of the one on top.
test "the cloth that the rules have on top is drawn on top" {
  bundle = tied(each_tying()).bundle
  over = stacking_of(bundle.layout.pile, footprints_of(bundle.layout.pile)).over
  on_top = List.filled_by(patch_count, patch => patch).filter(patch => over[patch] is none)
  seen = Set.of(drawn(bundle))
  expect percent_of(on_top, patch => seen.has(patch)) >= 90
}

test "a covered patch that's drawn is painted with the dye of cloth that's just above it" {
  bundle = tied(each_tying()).bundle
  (spots, shown, patches) = (bundle.layout.pile.spots, Surface(bundle).shown, drawn(bundle))
  expect patches.all(
    patch => shown[patch] == patch or spots[shown[patch]].layer > spots[patch].layer
  )
  expect percent_of(patches, patch => spots[patch].at.distance_to(spots[shown[patch]].at) < 6.0)
    >= 95
}
