import ./dye { Dye }
import ./grid { patch_at }
import ./point { Point }
import ./recipes { Recipe }

// This makes four leaves, each 32 columns wide.
const four_pleats = Move { tool: :pleat, from: Point { x: -0.5 }, to: Point { x: 31.5 } }

fn Studio.wait(edit self, moments: Int, shaking: F64 = 0.0) {
  for _ in 0..moments { @pass_moment(shaking: shaking) }
}

fn Studio.gauge(self) -> Int { @percent_turned() else panic("some dye got in") }

fn lifted(moves: [Move], squeezes: Int) -> Studio {
  var studio = Studio()
  for move in moves { studio.tie(move) }
  studio.dip()
  for _ in 0..squeezes { studio.squeeze() }
  studio.wait(50)
  studio.lift()
  studio
}

test "a bundle comes undone a move at a time, and then all of its dye turns" {
  fold = Move { tool: :fold, from: Point {}, to: Point { y: 127.0 } }
  var studio = lifted([four_pleats, fold], 3)
  wet = copy studio.cloth.dyes
  expect studio.gauge() == 0

  studio.shake_open()
  for moves_left in [1, 0] {
    studio.wait(5)
    expect studio.phase == :opening and studio.cloth.bundle.moves.size == moves_left
  }

  studio.wait(1)
  expect studio.phase == :hanging and studio.gauge() < 10 and not studio.is_resting()
  studio.wait(250)
  expect studio.gauge() == 100 and studio.is_resting()
  expect studio.cloth.dyes == wet.map(dye => Dye { blue: dye.green })
}

test "left bundled, only the outside turns" {
  var studio = lifted([four_pleats], 9)
  studio.wait(300)
  expect studio.cloth.dyes[patch_at(60, 16)] == Dye { blue: 10_000 }
  expect studio.cloth.dyes[patch_at(60, 48)].blue == 0
  expect 50 < studio.gauge() < 75
}

test "shaking turns it sooner" {
  var still = lifted([], 0)
  still.shake_open()
  var shaken = copy still
  still.wait(30)
  shaken.wait(30, shaking: 1.0)
  expect shaken.gauge() > still.gauge() + 20
}

test "the reach counts the patches that have dye" {
  block = Move { tool: :square, from: Point { x: 63.5, y: 63.5 }, to: Point { x: 95.5, y: 95.5 } }
  expect lifted([block], 0).percent_reached() == 75
}

test "each step is taken only in its turn" {
  var studio = Studio()
  studio.squeeze()
  studio.lift()
  studio.shake_open()
  expect studio.phase == :tying and studio.squeezes == 0

  studio.tie(four_pleats)
  studio.dip()
  studio.dip()
  studio.undo()
  studio.tie(four_pleats)
  studio.take_down()
  studio.lift()
  for _ in 0..300 { studio.squeeze() }
  expect (studio.phase, studio.dips, studio.squeezes) == (Phase.soaking, 1, 255)
  expect studio.cloth.bundle.moves == [four_pleats]

  studio.wait(8)
  studio.lift()
  studio.dip()
  expect (studio.phase, studio.dips, studio.squeezes) == (Phase.soaking, 1, 255)
}

test "a recipe replaces whatever was tied, and is then dipped if that was asked for" {
  for recipe in Recipe.all {
    var studio = Studio()
    studio.tie(four_pleats)
    studio.follow(recipe.moves())
    studio.tie(four_pleats)
    studio.dip()
    expect studio.phase == :tying and not studio.is_resting()
    studio.wait(30)
    expect (studio.phase, studio.dips) == (Phase.soaking, 1)
    expect studio.cloth.bundle.moves == recipe.moves()
  }
}

test "undoing stops a recipe, and the dip that was to follow it" {
  var studio = Studio()
  studio.follow(Recipe.spiderweb.moves())
  studio.dip()
  studio.wait(6)
  studio.undo()
  studio.wait(30)
  expect studio.is_in_hand() and studio.cloth.bundle.moves == Recipe.spiderweb.moves()[..1]
}

test "dipping again the same way doubles the blue in every patch" {
  var studio = lifted(Recipe.moons.moves(), 0)
  studio.shake_open()
  studio.wait(300)
  once = copy studio.cloth.dyes

  studio.dip_again()
  while studio.phase != :soaking { studio.pass_moment() }
  studio.wait(50)
  studio.lift()
  studio.shake_open()
  studio.wait(300)
  expect studio.cloth.dyes == once.map(dye => Dye { blue: 2 * dye.blue })
}

test "another cloth has a new version of its dye, so that it's drawn" {
  var studio = Studio()
  studio.start_on(Cloth.dyed(List.filled(patch_count, Dye { blue: 9000 })), 1)
  expect studio.dye_version != Studio().dye_version and studio.is_resting()
}

test "undoing an open cloth, or changing its plan, leaves its dye alone" {
  dyes = List.filled_by(patch_count, patch => Dye { green: patch % 9000, blue: patch })
  var studio = Studio()
  studio.start_on(Cloth.dyed(dyes), 1)
  studio.undo()
  studio.tie(four_pleats)
  studio.follow(Recipe.moons.moves())
  studio.dip()
  studio.undo()
  expect studio.cloth.is_open() and studio.cloth.dyes == dyes
}

test "the soonest second dip from the line adds nine tenths as much blue again" {
  var studio = lifted([], 0)
  studio.shake_open()
  while studio.phase != :soaking {
    studio.pass_moment()
    studio.dip_again()
  }

  studio.wait(50)
  studio.lift()
  studio.wait(300)
  expect studio.dips == 2 and studio.cloth.dyes.sum(dye => dye.blue) / patch_count / 100 == 190
}

test "a cloth that's taken down still green can be dipped at once" {
  var studio = lifted([], 2)
  studio.shake_open()
  studio.wait(1)
  studio.take_down()
  studio.dip()
  expect (studio.phase, studio.dips, studio.squeezes) == (Phase.soaking, 2, 0)
}

type Step = band | miss | undo | sample | wait

// The model says, of each move that the bundle has, whether it was made by hand.
test "only the moves that a hand made, and that are still there, are counted" (steps: [Step; 7]) {
  set_time_limit(120s)
  band = Move { tool: :band, from: Point { x: 20.0 }, to: Point { x: 20.0, y: 9.0 } }
  var studio = Studio(), model = List<Bool>()
  for step in steps {
    match step {
      :band => studio.tie(band)
      :miss => studio.tie(Move { ..band, tool: :twist, from: Point { x: -99.0 } }) catch _ {}
      :undo => studio.undo()
      :sample => studio.follow([four_pleats, band])
      :wait => studio.wait(5)
    }

    moves = studio.cloth.bundle.moves.size
    model = List.filled_by(moves, i => model.get(i) else (step == :band))
    expect studio.hand_moves == model.count(is_by_hand => is_by_hand)
  }
}

test "the moves that Dip it again makes weren't made by hand" {
  var studio = lifted(Recipe.moons.moves(), 0)
  studio.shake_open()
  studio.wait(200)
  studio.dip_again()
  studio.wait(11)
  expect (studio.phase, studio.cloth.bundle.moves.size, studio.hand_moves) == (Phase.tying, 3, 0)
}
