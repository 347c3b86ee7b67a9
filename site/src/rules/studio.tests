import fnv
import ./dye { Dye }
import ./grid { home_of, patch_at, side }
import ./helpers { four_pleats, lifted, point }
import ./samples { Sample }
import ./shades { deepest_shade }
import ./stroke { waterline_of }

fn Studio.wait(edit self, moments: Int, shaking: F64 = 0.0) {
  for _ in 0..moments { @pass_moment(shaking: shaking) }
}

fn Studio.soak(edit self, moments: Int = 50) {
  @dip()
  @wait(moments)
}

fn Studio.open_and_turn(edit self) {
  @lift()
  @shake_open()
  while not @is_idle() { @pass_moment() }
}

fn Studio.drag_waterline(edit self, from: (F64, F64), to: (F64, F64)) {
  line = waterline_of(point(from.0, from.1), point(to.0, to.1)) else panic("the drag is no tap")
  @set_waterline(line)
}

fn lifted_sample(sample: Sample) -> Studio {
  var studio = Studio()
  studio.follow(sample.tying())
  studio.wait(20)
  studio.soak()
  studio.lift()
  studio
}

fn Studio.percent_under(self) -> Int? { @cloth.waterline?.percent_under(@cloth.bundle.layout.pile) }

fn Studio.row(self, row: Int) -> List<Dye> { @rows(row, row) }

fn Studio.rows(self, first: Int, last: Int) -> List<Dye> {
  @cloth.dyes[patch_at(first, 0)..patch_at(last + 1, 0)]
}

// This changes if a single patch's green or blue does.
fn Studio.dye_hash(self) -> Int {
  Int(fnv.hash_32(@cloth.dyes.map(dye => "{dye.green} {dye.blue}").join(" ")))
}

// Whether each patch has no green, and this share of a dip in blue, to within 1%.
fn have_blue(dyes: [Dye], percent: Int) -> Bool {
  dyes.all(dye => dye.green == 0 and (dye.blue - percent * 100).abs() <= 100)
}

fn are_white(dyes: [Dye]) -> Bool { dyes.all(dye => dye == Dye {}) }

// ---- The steps of the round ----

test "each step is taken only in its turn" {
  var studio = Studio()
  studio.squeeze()
  studio.lift()
  studio.shake_open()
  expect studio.phase == :tying and studio.squeezes == 0

  studio.tie(four_pleats)
  studio.dip()
  studio.dip()
  studio.undo()
  studio.tie(four_pleats)
  studio.take_down()
  studio.lift()
  for _ in 0..300 { studio.squeeze() }
  expect (studio.phase, studio.dips, studio.squeezes) == (Phase.soaking, 1, 255)
  expect studio.cloth.bundle.moves == [four_pleats]

  studio.wait(8)
  studio.lift()
  studio.dip()
  expect (studio.phase, studio.dips, studio.squeezes) == (Phase.soaking, 1, 255)
}

test "the reach counts the patches that have dye" {
  block = Move(:square, (63.5, 63.5), (95.5, 95.5))
  expect lifted([block], 0).percent_reached() == 75
}

test "another cloth has a new version of its dye, so that it's drawn" {
  var studio = Studio()
  studio.start_on(Cloth.dyed(List.filled(patch_count, Dye { blue: 9000 })), 1)
  expect studio.dye_version != Studio().dye_version and studio.is_idle()
}

test "undoing an open cloth, or changing its plan, leaves its dye alone" {
  dyes = List.filled_by(patch_count, patch => Dye { green: patch % 9000, blue: patch })
  var studio = Studio()
  studio.start_on(Cloth.dyed(dyes), 1)
  studio.undo()
  studio.tie(four_pleats)
  studio.follow(Sample.moons.tying())
  studio.dip()
  studio.undo()
  expect studio.cloth.is_open() and studio.cloth.dyes == dyes
}

// ---- Tying by hand, and from a plan ----

test "a sample replaces whatever was tied, and is then dipped if that was asked for" {
  for sample in Sample.all {
    var studio = Studio()
    studio.tie(four_pleats)
    studio.follow(sample.tying())

    // Dawn has no moves to wait for.
    if sample != :dawn { studio.tie(four_pleats) }
    studio.dip()
    expect studio.phase == if sample == :dawn { Phase.soaking } else { Phase.tying }
    expect not studio.is_idle()
    studio.wait(30)
    expect (studio.phase, studio.dips) == (Phase.soaking, 1)
    expect studio.cloth.bundle.moves == sample.tying().moves
    expect studio.cloth.waterline == sample.tying().waterline
  }
}

test "undoing stops a sample, and the dip that was to follow it" {
  var studio = Studio()
  studio.follow(Sample.spiderweb.tying())
  studio.dip()
  studio.wait(6)
  studio.undo()
  studio.wait(30)
  expect studio.is_in_hand() and studio.cloth.bundle.moves == Sample.spiderweb.tying().moves[..1]
}

type Step = band | miss | undo | sample | wait

// The model says, of each move that the bundle has, whether it was made by hand.
test "only the moves that a hand made, and that are still there, are counted" (steps: [Step; 7]) {
  set_time_limit(120s)
  band = Move(:band, (20.0, 0.0), (20.0, 9.0))
  var studio = Studio(), model = List<Bool>()
  for step in steps {
    match step {
      :band => studio.tie(band)
      :miss => studio.tie(Move { ..band, tool: :twist, from: point(-99.0, 0.0) }) catch _ {}
      :undo => studio.undo()
      :sample => studio.follow(Tying { moves: [four_pleats, band] })
      :wait => studio.wait(5)
    }

    moves = studio.cloth.bundle.moves.size
    model = List.filled_by(moves, i => model.get(i) else (step == :band))
    expect studio.hand_moves == model.count(is_by_hand => is_by_hand)
  }
}

test "the moves that Dip it again makes weren't made by hand" {
  var studio = lifted(Sample.moons.tying().moves)
  studio.shake_open()
  studio.wait(200)
  studio.dip_again()
  studio.wait(11)
  expect (studio.phase, studio.cloth.bundle.moves.size, studio.hand_moves) == (Phase.tying, 3, 0)
}

// ---- Turning blue ----

test "a bundle comes undone a move at a time, and then all of its dye turns" {
  fold = Move(:fold, (0.0, 0.0), (0.0, 127.0))
  var studio = lifted([four_pleats, fold], squeezes: 3)
  wet = copy studio.cloth.dyes
  expect studio.percent_turned() == 0

  studio.shake_open()
  for moves_left in [1, 0] {
    studio.wait(5)
    expect studio.phase == :opening and studio.cloth.bundle.moves.size == moves_left
  }

  studio.wait(1)
  expect studio.phase == :hanging and studio.percent_turned() < 10 and not studio.is_idle()
  studio.wait(250)
  expect studio.percent_turned() == 100 and studio.is_idle()
  expect studio.cloth.dyes == wet.map(dye => Dye { blue: dye.green })
}

test "left bundled, only the outside turns" {
  var studio = lifted([four_pleats], squeezes: 9)
  studio.wait(300)
  expect studio.cloth.dyes[patch_at(60, 16)] == Dye { blue: 10_000 }
  expect studio.cloth.dyes[patch_at(60, 48)].blue == 0
  expect 50 < studio.percent_turned() < 75
}

test "a cloth that's flapped turns sooner" {
  var still = lifted([])
  still.shake_open()
  var shaken = copy still
  still.wait(30)
  shaken.wait(30, shaking: 1.0)
  expect shaken.percent_turned() > still.percent_turned() + 20
}

// ---- Dipping again ----

test "dipping again the same way doubles the blue in every patch" {
  var studio = lifted(Sample.moons.tying().moves)
  studio.shake_open()
  studio.wait(300)
  once = copy studio.cloth.dyes

  studio.dip_again()
  while studio.phase != :soaking { studio.pass_moment() }
  studio.wait(50)
  studio.lift()
  studio.shake_open()
  studio.wait(300)
  expect studio.cloth.dyes == once.map(dye => Dye { blue: 2 * dye.blue })
}

test "the soonest second dip from the line adds nine tenths as much blue again" {
  var studio = lifted([])
  studio.shake_open()
  while studio.phase != :soaking {
    studio.pass_moment()
    studio.dip_again()
  }

  studio.wait(50)
  studio.lift()
  studio.wait(300)
  expect studio.dips == 2 and studio.cloth.dyes.sum(dye => dye.blue) / patch_count / 100 == 190
}

test "a cloth that's taken down still green can be dipped at once" {
  var studio = lifted([], squeezes: 2)
  studio.shake_open()
  studio.wait(1)
  studio.take_down()
  studio.dip()
  expect (studio.phase, studio.dips, studio.squeezes) == (Phase.soaking, 2, 0)
}

// ---- Setting a waterline ----

test "a waterline outlasts a refusal and a binding, but not a shaping or the undoing of one" {
  var studio = Studio()
  studio.drag_waterline((63.5, 127.5), (63.5, 63.5))
  expect studio.drag_waterline((63.5, 140.0), (63.5, 130.0)) fails Refusal.none_under
  expect studio.percent_under() == 50
  studio.tie(Move(:band, (20.0, 0.0), (20.0, 9.0)))
  expect studio.percent_under() == 50
  expect studio.tie(four_pleats) fails Refusal.is_bound
  expect studio.percent_under() == 50

  // The second Undo has no move to take back.
  for _ in 0..2 {
    studio.undo()
    expect studio.percent_under() == 50
  }

  studio.tie(four_pleats)
  expect studio.cloth.waterline is none
  studio.undo()
  expect studio.cloth.waterline is none

  studio.tie(four_pleats)
  studio.drag_waterline((0.0, 127.5), (0.0, 63.5))
  expect studio.hand_moves == 1
  studio.undo()
  expect studio.cloth.is_open() and studio.cloth.waterline is none
}

test "a bundle of 20 moves takes a waterline, and another cloth has none" {
  set_time_limit(120s)
  var studio = Studio()
  for _ in 0..20 { studio.tie(Move(:band, (20.0, 0.0), (20.0, 9.0))) }
  studio.drag_waterline((63.5, 127.5), (63.5, 63.5))
  expect studio.percent_under() == 50 and studio.cloth.bundle.moves.size == 20
  studio.start_on(Cloth(), 0)
  expect studio.cloth.waterline is none
}

test "Dip it again sets its line once the bundle is tied, unless Undo stops it" {
  var studio = Studio()
  studio.tie(four_pleats)
  studio.tie(Move(:band, (0.0, 20.0), (9.0, 20.0)))
  studio.drag_waterline((0.0, 127.5), (0.0, 95.5))
  studio.soak()
  studio.open_and_turn()
  studio.dip_again()
  studio.wait(1)
  var stopped = copy studio
  stopped.undo()
  stopped.wait(20)
  studio.wait(20)
  expect studio.phase == :soaking and studio.percent_under() == 25
  expect stopped.is_in_hand() and stopped.cloth.waterline is none
}

// ---- Dipping as far as a waterline ----

test "a hem that's lowered into the vat comes out in a fade" {
  var studio = Studio()
  studio.drag_waterline((63.5, 127.5), (63.5, 63.5))
  studio.soak()
  expect studio.percent_under() == 50 and studio.percent_reached() == 42
  studio.open_and_turn()
  for (row, percent) in [(127, 99), (96, 51), (80, 26)] {
    expect have_blue(studio.row(row), percent)
  }

  expect are_white(studio.rows(0, 63)) and deepest_shade(studio.cloth.dyes) == :hanada
}

test "a drag that starts off the cloth leaves none of it at full strength" {
  var studio = Studio()
  studio.drag_waterline((155.0, 63.5), (63.5, 63.5))
  studio.soak()
  studio.open_and_turn()
  expect have_blue(List.filled_by(side, row => studio.cloth.dyes[patch_at(row, 127)]), 69)
  expect deepest_shade(studio.cloth.dyes) == :asagi
}

test "dye wicks unevenly past the waterline, and no squeezing takes it further than 6" {
  set_time_limit(120s)
  var studio = Studio()
  studio.drag_waterline((63.5, 65.5), (63.5, 63.5))
  studio.soak()
  expect studio.rows(66, 127).all(dye => dye.green == 10_000) and are_white(studio.row(58))
  expect studio.row(63).all(dye => dye.green > 0)
  expect Set.of(studio.row(63).map(dye => Int(dye.green))).size > 50

  for (squeezes, moments) in [(30, 200), (255, 600)] {
    for _ in 0..squeezes { studio.squeeze() }
    studio.wait(moments)
    expect studio.row(58).all(dye => dye.green > 5000) and are_white(studio.rows(0, 57))
    expect studio.cloth.dyes.all(dye => dye.blue == 0)
  }
}

test "three dips, each less deep, leave four bands" {
  set_time_limit(120s)
  var studio = Studio()
  for (end, percent) in [(31.5, 75), (63.5, 50), (95.5, 25)] {
    studio.drag_waterline((63.5, end + 2.0), (63.5, end))
    expect studio.percent_under() == percent
    studio.soak()
    studio.open_and_turn()
    studio.take_down()
    expect studio.cloth.waterline is none
  }

  for dips, row in [10, 48, 80, 112] { expect have_blue(studio.row(row), dips * 100) }
  expect deepest_shade(studio.cloth.dyes) == :kon
}

test "one end turns in the air while the other soaks, and Dip it again uses the later line" {
  set_time_limit(120s)
  var studio = Studio()
  studio.drag_waterline((63.5, 97.5), (63.5, 95.5))
  studio.soak()
  studio.lift()
  var dripping = copy studio
  studio.drag_waterline((63.5, 29.5), (63.5, 31.5))
  expect studio.phase == :lifted

  studio.soak(moments: 40)
  dripping.wait(40)
  expect studio.dips == 1 and studio.row(112) == dripping.row(112)
  studio.wait(260)
  expect have_blue(studio.row(112), 100) and are_white(studio.row(64))
  expect studio.row(10).all(dye => dye == Dye { green: 10_000 })

  // The cloth never goes in with this line.
  studio.lift()
  studio.drag_waterline((63.5, 70.0), (63.5, 60.0))
  studio.open_and_turn()
  studio.dip_again()
  studio.wait(50)
  studio.open_and_turn()
  expect have_blue(studio.row(10), 200) and have_blue(studio.row(112), 100)
  expect are_white(studio.row(64))
}

test "a dip of only a clamped corner takes no dye, and all of it can then go back for dip 2" {
  var studio = Studio()
  studio.tie(Move(:disc, (127.0, 127.0), (87.0, 127.0)))
  studio.drag_waterline((127.0, 127.0), (115.0, 115.0))
  studio.soak()

  // The line can't be changed in the vat.
  studio.remove_waterline()
  studio.drag_waterline((63.5, 127.5), (63.5, 63.5))
  studio.lift()
  expect studio.percent_under() == 2 and studio.took_no_dye()

  studio.remove_waterline()
  studio.soak()
  expect studio.dips == 2
  for patch, dye in studio.cloth.dyes {
    expect (dye.green == 0) == (home_of(patch).distance_to(point(127.0, 127.0)) <= 40.0)
  }
}

test "Flowers is Stars with one corner under, and comes out as its swatch does" {
  set_time_limit(120s)
  var studio = Studio()
  if each(true, false) {
    studio.follow(Sample.flowers.tying())
  } else {
    for next in Sample.stars.tying().moves { studio.tie(next) }
    studio.drag_waterline((90.0, 63.5), (80.0, 63.5))
  }

  studio.dip()
  while studio.phase != :soaking { studio.pass_moment() }
  expect studio.percent_under() == 23 and studio.cloth.bundle.thickness == 32
  for _ in 0..3 { studio.squeeze() }
  studio.wait(30)
  studio.open_and_turn()
  expect studio.cloth.dyes == Sample.flowers.swatch()
}

// ---- Skipping the wait ----

test "five dips, with the wait skipped at the vat, leave five dips of blue" {
  set_time_limit(120s)
  var studio = Studio()
  for dips in 1..=5 {
    studio.soak()
    studio.lift()
    studio.skip_wait()
    expect (studio.phase, studio.dips, studio.percent_turned()) == (Phase.lifted, dips, 100)
    expect have_blue(studio.cloth.dyes, dips * 100) and not studio.can_skip_wait()
  }

  expect deepest_shade(studio.cloth.dyes) == :kachi
}

test "skipping the wait leaves Dawn dripping, with its fade and its line" {
  var studio = lifted_sample(:dawn)
  studio.skip_wait()
  expect have_blue(studio.row(127), 100) and have_blue(studio.row(64), 50)
  expect are_white(studio.rows(0, 7))
  expect studio.phase == :lifted and studio.cloth.waterline == Sample.dawn.tying().waterline
}

// Moons has three moves to undo, so it has hung for a second after 26 moments.
test "dripping, opening or hanging, skipping the wait gives just what 30 seconds would" {
  set_time_limit(180s)
  var skipped = lifted_sample(each(Sample.moons, Sample.clouds, Sample.flowers))
  if each(none, some(0), some(7), some(26)) is some(moments) {
    skipped.shake_open()
    skipped.wait(moments)
  }

  var waited = copy skipped
  expect skipped.can_skip_wait()
  skipped.skip_wait()
  waited.wait(300)
  expect skipped.cloth.dyes == waited.cloth.dyes
    and skipped.percent_turned() == waited.percent_turned()
  expect (skipped.phase, skipped.dips) == (waited.phase, 1)
  expect not skipped.can_skip_wait() and not waited.can_skip_wait()
}

test "a wad's inside stays green through a skip, so it goes back for the same dip" {
  var studio = lifted(Sample.clouds.tying().moves, squeezes: 2)
  studio.skip_wait()
  expect studio.percent_turned() < 50 and not studio.can_skip_wait()
  studio.dip()
  expect (studio.dips, studio.squeezes) == (1, 2)
}

test "there's no wait to skip in the vat or on the table, though the cloth is green" {
  var studio = Studio()
  studio.soak()
  if each(true, false) {
    studio.lift()
    studio.shake_open()
    studio.wait(1)
    studio.take_down()
  }

  green = copy studio.cloth.dyes
  studio.skip_wait()
  expect green[0].green > 0 and studio.cloth.dyes == green and not studio.can_skip_wait()
}

// ---- The exact dye of every patch ----

// The hashes pin down how each sample is tied, how thirsty its threads are, and how it soaks.
test "a sample that's dipped whole has exactly this dye, as it opens and once it has turned" {
  set_time_limit(120s)
  (sample, opening, turned) = each(
    (Sample.clouds, 660_120_305, 3_364_464_555),
    (Sample.spiderweb, 4_284_808_424, 285_715_793),
    (Sample.stars, 1_980_672_012, 3_142_230_259),
    (Sample.moons, 3_622_611_168, 1_091_075_509),
    (Sample.whirlpool, 1_548_131_836, 12_538_689),
    (Sample.rings, 3_452_523_118, 2_022_268_725),
  )

  var studio = lifted(sample.tying().moves)
  studio.wait(200)
  studio.shake_open()
  studio.wait(10)
  expect studio.dye_hash() == opening
  studio.wait(300)
  expect studio.dye_hash() == turned
}

// The hashes pin down the weather, since each is taken while the cloth is only partly turned.
test "with no skip, a cloth turns at exactly this pace, at the vat, on the line and on the table" {
  set_time_limit(120s)
  (sample, dripping, flapped, taken_down) = each(
    (Sample.moons, 2_690_884_967, 281_049_101, 4_015_465_052),
    (Sample.dawn, 636_467_971, 421_754_541, 3_181_372_826),
    (Sample.flowers, 3_683_230_450, 285_567_622, 2_781_019_024),
  )

  var studio = lifted_sample(sample)
  studio.wait(30)
  expect studio.dye_hash() == dripping
  studio.shake_open()
  studio.wait(40, shaking: 0.5)
  expect studio.dye_hash() == flapped
  studio.take_down()
  studio.wait(10)
  expect studio.dye_hash() == taken_down
}
