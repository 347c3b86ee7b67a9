import ../rules/cloth { Cloth }
import ../rules/dye { Dye }
import ../rules/grid { patch_at, patch_count }

// This makes four leaves, each 32 columns wide.
const four_pleats = Move { tool: :pleat, from: Point { x: -0.5 }, to: Point { x: 31.5 } }

// The column whose dye is shown on a patch of the second leaf, or none if the scene has no surface.
fn Scene.column_shown(edit self, studio: Studio) -> Int? {
  @advance(studio, Hand {}, 0.1)
  dyes = List.filled_by(patch_count, patch => Dye { blue: patch % 128 })
  (try @surface).dyes_shown(dyes)[patch_at(40, 53)].blue
}

test "a patch shows another's dye only at the vat, and only for the bundle that's there" {
  var studio = Studio()
  var scene = Scene(studio, true)
  studio.tie(four_pleats)
  expect scene.column_shown(studio) is none
  studio.dip()
  expect scene.column_shown(studio) == 117

  // There's no frame between these two dips.
  studio.start_on(Cloth(), 0)
  studio.dip()
  expect scene.column_shown(studio) == 53

  while not studio.can_lift() { studio.pass_moment() }
  studio.lift()
  studio.shake_open()
  expect scene.column_shown(studio) is none
}
