import ../rules/cloth { Cloth }
import ../rules/dye { Dye }
import ../rules/grid { patch_at, patch_count }
import ../rules/helpers { Grab, four_pleats, grabbed, lifted, turnovers }
import ../rules/samples { Sample }

// The column whose dye is shown on a patch of the second leaf, or none if the scene has no surface.
fn Scene.column_shown(edit self, studio: Studio) -> Int? {
  @advance(studio, Hand {}, 0.1)
  dyes = List.filled_by(patch_count, patch => Dye { blue: patch % 128 })
  (try @surface).dyes_shown(dyes)[patch_at(40, 53)].blue
}

test "a patch shows another's dye only from the vat to the line, and only for that bundle" {
  var studio = Studio()
  var scene = Scene(studio, true)
  studio.tie(four_pleats)
  expect scene.column_shown(studio) is none
  studio.dip()
  expect scene.column_shown(studio) == 117

  // There's no frame between these two dips.
  studio.start_on(Cloth(), 0)
  studio.dip()
  expect scene.column_shown(studio) == 53

  while not studio.can_lift() { studio.pass_moment() }
  studio.lift()
  studio.shake_open()
  studio.pass_moment()
  expect scene.column_shown(studio) is none
}

// Each patch has its own amount of blue, so the amount that's shown on it says whose dye that is.
const numbered = List.filled_by(patch_count, patch => Dye { blue: patch * 1000 })

fn Scene.blues_in_next_frame(edit self, studio: Studio) -> List<Int> {
  @advance(studio, Hand {}, 0.1)
  (@surface?.dyes_shown(numbered) else numbered).map(dye => dye.blue)
}

fn expect_gradual_opening(moves: [Move]) {
  var studio = lifted(moves)
  var scene = Scene(studio, true)
  tied = copy studio.cloth.bundle.layout.pile
  at_vat = scene.blues_in_next_frame(studio)
  var last = copy at_vat, has_moved = false
  studio.shake_open()
  loop {
    now = scene.blues_in_next_frame(studio)
    if not studio.cloth.bundle.layout.pile.lies_as(tied) { has_moved = true }
    for patch, own in numbered {
      step = (last[patch] - own.blue).abs() - (now[patch] - own.blue).abs()
      expect 0 <= step <= if has_moved { (at_vat[patch] - own.blue).abs() / 3 } else { 0 }
    }

    last = now
    if studio.phase == :hanging { break }
    studio.pass_moment()
  }

  expect last == numbered.map(dye => dye.blue)
}

test "a sample's face holds until the cloth moves, and then goes by steps to its own dye" {
  set_time_limit(120s)
  expect_gradual_opening(each(Sample.all).tying().moves)
}

test "any bundle's face holds until it moves, and then fades to its own dye" (grabs: [Grab; 3]) {
  set_time_limit(120s)
  expect_gradual_opening(grabbed(Cloth(), grabs).bundle.moves)
}

test "the face of a bundle with all 20 moves holds until it moves, and then fades to its own dye" {
  set_time_limit(120s)
  moves = Sample.whirlpool.tying().moves
  expect_gradual_opening(moves[..1] + turnovers(16) + moves[1..])
}

test "a patch shows its own dye once it's uncovered, though others are still covered" {
  var studio = lifted([four_pleats, Move { tool: :fold, from: Point {}, to: Point { y: 127.0 } }])
  var scene = Scene(studio, true)

  // These are in the top leaf and the second, in the half that the fold covers.
  (upper, lower, cover) = (patch_at(100, 117), patch_at(100, 53), patch_at(27, 10))
  var blues = scene.blues_in_next_frame(studio)
  expect blues[upper] == blues[lower] == cover * 1000

  studio.shake_open()
  for _ in 0..5 {
    studio.pass_moment()
    blues = scene.blues_in_next_frame(studio)
  }

  expect blues[upper] == upper * 1000 and blues[lower] == (cover + lower) * 500
}

test "a point on the swaying bundle is read back as its place, and a hand can hold it still" {
  studio = lifted([four_pleats])
  var scene = Scene(studio, false)
  for _ in 0..10 { scene.advance(studio, Hand {}, 0.2) }
  corner = Point { x: 31.0, y: 127.0 }
  expect scene.cloth_turn() > 0.06
  expect scene.to_table(scene.to_stage(corner)).distance_to(corner) < 1e-9

  scene.advance(studio, Hand { is_steadying: true }, 0.25)
  expect scene.cloth_turn() == 0.0
}
