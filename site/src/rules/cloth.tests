import math { pi }
import ./grid { home_of, patch_at, side }
import ./helpers { Grab, four_pleats, grabbed, tied, try_grab, turnovers }
import ./moves { Tool }
import ./pile { Spot }
import ./point { Point }

fn leave(edit cloth: Cloth, surroundings: Surroundings) {
  breezes = List<Breeze>.filled(patch_count, 200)
  for _ in 0..60 { cloth.wait_in(surroundings, breezes) }
}

fn open(edit cloth: Cloth) {
  while not cloth.is_open() { cloth.untie() }
}

test "out of the vat, a bundle turns blue outside and stays green inside until it's opened" {
  var cloth = tied([four_pleats])
  (outer, inner) = (patch_at(60, 16), patch_at(60, 48))
  leave(edit cloth, :vat(4))
  expect cloth.dyes.all(dye => dye.blue == 0)
  wet = copy cloth.dyes
  expect wet[outer].green > wet[inner].green > 0

  leave(edit cloth, :air)
  expect cloth.dyes[outer] == Dye { blue: wet[outer].green } and cloth.dyes[inner] == wet[inner]

  open(edit cloth)
  leave(edit cloth, :air)
  expect cloth.dyes == wet.map(dye => Dye { blue: dye.green })
}

test "one block leaves a white mark in every leaf" {
  var cloth = tied([four_pleats, Move(:disc, (10.0, 30.0), (15.0, 30.0))])
  leave(edit cloth, :vat(255))
  open(edit cloth)
  for column in 0..side {
    is_white = cloth.dyes[patch_at(30, column)].green == 0
    expect is_white == (column is 5..=15 | 48..=58 | 69..=79 | 112..=122)
  }
}

test "a band leaves a white line, and a string a pale one" {
  var cloth = tied([Move(:band, (30.0, 0.0), (30.0, 9.0)), Move(:string, (90.0, 0.0), (90.0, 9.0))])
  leave(edit cloth, :vat(0))
  expect [30, 60, 90].map(column => Int(cloth.dyes[patch_at(50, column)].green))
    == [0, 10_000, 3000]
}

test "each dip adds to the blue" {
  var cloth = Cloth()
  for dips in 1..=3 {
    leave(edit cloth, :vat(0))
    leave(edit cloth, :air)
    expect cloth.dyes.all(dye => dye == Dye { blue: 10_000 * dips })
  }
}

test "a move is refused if it misses, if it would fold a band, or if there are too many" {
  band = Move(:band, (5.0, 5.0), (9.0, 5.0))
  expect tied([Move(:fold, (-90.0, 0.0), (-50.0, 0.0))]) fails Refusal.misses
  expect tied([Move(:twist, (-9.0, 0.0), (50.0, 0.0))]) fails Refusal.no_hold
  expect tied([band, four_pleats]) fails Refusal.is_bound
  expect tied([band; 20]).bundle.moves.size == 20
  expect tied([band; 21]) fails Refusal.is_full
}

test "a pleat that's wider than the cloth misses it" {
  expect tied([Move(:pleat, (-8.3, 0.0), (145.0, 0.0))]) fails Refusal.misses
}

// Folds the cloth exactly in half, across and down by turns.
fn halvings(count: Int) -> List<Move> {
  List.filled_by(count, i => {
    near_edge = 127.5 - 128.0 / F64(1 << (i / 2))
    if i % 2 == 0 {
      Move(:fold, (near_edge, 127.5), (127.5, 127.5))
    } else {
      Move(:fold, (127.5, near_edge), (127.5, 127.5))
    }
  })
}

test "the cloth can be folded in half eight times, but not nine" {
  expect tied(halvings(8)).bundle.thickness == 256

  // The ninth would be too narrow as well.
  expect tied(halvings(9)) fails Refusal.too_thick
}

test "300 layers are allowed, and 301 aren't" {
  // This is 20 leaves across by 15 down.
  var cloth = tied([
    Move(:pleat, (-0.5, 0.0), (12.3, 0.0)),
    Move(:fold, (-0.5, 0.0), (12.3, 0.0)),
    Move(:pleat, (0.0, -0.5), (0.0, 25.1)),
    Move(:pleat, (0.0, 7.3), (0.0, 17.3)),
  ])
  expect cloth.bundle.thickness == 300

  for tool in Tool.all.filter(tool => tool.is_binding) {
    cloth.tie(Move(tool, (9.0, 9.0), (9.0, 15.0)))
  }

  expect cloth.bundle.moves.size == 9 and cloth.bundle.thickness == 300

  scrunch = Move(:scrunch, (64.0, 64.0), (114.0, 64.0))
  expect tied([scrunch, Move(:scrunch, (55.0, 63.0), (105.0, 63.0))]).bundle.thickness == 300

  // This one would make 301.
  expect tied([scrunch, Move(:scrunch, (58.0, 69.0), (108.0, 69.0))]) fails Refusal.too_thick
}

test "every way of shaping can be too thick, but any other refusal comes first" {
  set_time_limit(120s)
  var thick = tied(halvings(8))
  var bound = tied(halvings(8) + [Move(:band, (123.0, 120.0), (123.0, 127.0))])
  var full = tied(turnovers(12) + halvings(8))
  for tool in Tool.all.filter(tool => not tool.is_binding) {
    shaping = if tool == :fold {
      halvings(9)[8]
    } else {
      Move(tool, (123.5, 123.5), (173.5, 123.5))
    }

    expect thick.tie(shaping) fails Refusal.too_thick
    expect bound.tie(shaping) fails Refusal.is_bound
    expect full.tie(shaping) fails Refusal.is_full
  }

  expect thick.tie(Move(:twist, (110.0, 123.5), (160.0, 123.5))) fails Refusal.no_hold
}

// Pleats the cloth from its middle, and then folds the strip in half lengthwise twice.
fn narrowings(pleat: F64, angle: F64 = 0.0) -> List<Move> {
  (middle, across) = (Point { x: 63.5, y: 63.5 }, Point.toward(angle) * pleat)
  [
    Move { tool: :pleat, from: middle, to: middle + across },
    Move { tool: :fold, from: middle + across, to: middle },
    Move { tool: :fold, from: middle + across / 2.0, to: middle },
  ]
}

test "a strip that's 5 wide can't be halved, whichever way it lies, but can be bound" {
  angle = each(0.0, pi / 4.0)
  moves = narrowings(10.0, angle: angle)
  var cloth = tied(moves[..2])
  expect cloth.tie(moves[2]) fails Refusal.too_narrow
  expect cloth.bundle.moves == moves[..2] and (angle != 0.0 or cloth.bundle.thickness == 26)
  for tool in Tool.all.filter(tool => tool.is_binding) { cloth.tie(Move { ..moves[0], tool }) }
  expect cloth.bundle.moves.size == 7
}

test "a strip may be exactly 4 wide, but not 3.75" {
  expect tied(narrowings(16.0)).bundle.thickness == 32
  expect tied(narrowings(15.0)) fails Refusal.too_narrow
}

test "at any angle, a strip may be exactly 4 wide, but not a hair less" {
  set_time_limit(120s)
  angle = F64(each(0..40)) * pi / 20.0
  expect tied(narrowings(16.0, angle: angle)).bundle.moves.size == 3
  expect tied(narrowings(15.99, angle: angle)) fails Refusal.too_narrow
}

type Coordinate = Int where -20 <= it <= 150
data Stroke { tool: Tool, ends: [Coordinate; 4] }

fn Stroke.move(self) -> Move {
  Move(@tool, (F64(@ends[0]), F64(@ends[1])), (F64(@ends[2]), F64(@ends[3])))
}

test "no contact reaches across a tight band" (strokes: [Stroke; 3], last: Stroke) {
  var cloth = Cloth()
  for stroke in strokes {
    if not stroke.tool.is_binding {
      cloth.tie(stroke.move()) catch _ {}
    }
  }

  cloth.tie(Stroke { ..last, tool: :band }.move()) catch :misses { return }
  (layout, contacts) = (cloth.bundle.layout, cloth.bundle.contacts)
  :band(band) = layout.bindings[0] else panic("a band was tied")
  across = (band.to - band.from).quarter_turned()
  sides = layout.pile.spots.map(spot => (spot.at - band.from).dot(across) < 0.0)
  is_free = List.filled_by(patch_count, patch => {
    not contacts[patch].is_clamped()
      and (band.tuft == 0 or layout.pile.spots[patch].tuft == band.tuft)
  })

  for patch, contact in contacts {
    for other in contact.beside + contact.against {
      if is_free[patch] and is_free[other] { expect sides[patch] == sides[other] }
    }
  }
}

// The strokes are doubled, to be as long as a wide screen allows.
test "any tying stays small and thin, and opens with each patch in its place" (grabs: [Grab; 6]) {
  set_time_limit(120s)
  var cloth = Cloth()
  for grab in grabs {
    try_grab(edit cloth, grab, grab.drag() * 2.0)
    bounds = cloth.bundle.layout.pile.bounds()
    expect bounds.width() < 500.0 and bounds.height() < 500.0
    expect cloth.bundle.thickness <= 300
  }

  open(edit cloth)
  expect cloth.bundle.layout.pile.spots[patch_at(3, 100)].at == Point { x: 100.0, y: 3.0 }
  expect cloth.bundle.contacts.all(contact => contact.is_exposed())
}

// A band can go under a tuft, but it's drawn on top of everything. So whatever lies between it and
// the cloth that it clamps is clamped too.
test "no band passes through cloth" (pinch: Grab, grabs: [Grab; 2], band: Grab) {
  set_time_limit(120s)
  shapings = [Grab { ..pinch, tool: :pinch }] + grabs.filter(grab => not grab.tool.is_binding)
  var cloth = grabbed(Cloth(), shapings, scale: 1.0 / 3.0)

  spots = copy cloth.bundle.layout.pile.spots
  tufts = spots.filter(spot => spot.tuft != 0)
  middle = tufts[Int(band.patch) % tufts.size].at
  along = band.drag().direction()
  cloth.tie(Move { tool: :band, from: middle - along * 2.0, to: middle + along * 2.0 })

  :band(around) = cloth.bundle.layout.bindings[0] else panic("a band was tied")
  var clamped = List<Spot>(), free = List<Spot>()
  for patch, spot in spots {
    offset = spot.at - (around.from + around.to) / 2.0
    if offset.dot(along.quarter_turned()).abs() < 0.9
        and offset.dot(along).abs() < around.from.distance_to(around.to) / 2.0 - 0.1 {
      if cloth.bundle.contacts[patch].is_clamped() { clamped.push(spot) } else { free.push(spot) }
    }
  }

  expect not clamped.is_empty()
  for upper in free {
    expect not clamped.any(
      lower => lower.layer < upper.layer and lower.at.distance_to(upper.at) < 1.0
    )
  }
}

// The stroke starts off the cloth, and is long enough that it often has no crease on it.
test "a shaping that's taken moves some cloth" (tool: Tool, start: u8, reach: u8, slant: i8) {
  if tool.is_binding { return }
  from = (-1.0 - F64(start) / 7.0, 64.0)
  cloth = tied([Move(tool, from, (100.0 + F64(reach), 64.0 + F64(slant) / 7.0))]) catch _ { return }
  var furthest = 0.0
  for patch, spot in cloth.bundle.layout.pile.spots {
    furthest = max(furthest, spot.at.distance_to(home_of(patch)))
  }

  expect furthest > 1e-9
}

// How far the cloth reaches in a direction.
fn span_of(spots: [Spot], along: Point) -> F64 {
  reaches = spots.map(spot => spot.at.dot(along))
  (reaches.max() else 0.0) - (reaches.min() else 0.0)
}

// A strip is already nearly too narrow, so this shapes one with strokes that run across it.
test "no shaping leaves a strip less than 4 wide" (slant: i8, pleat: u8, grabs: [Grab; 4]) {
  set_time_limit(120s)
  across = Point.toward(F64(slant) / 40.0)
  var cloth = tied(narrowings(10.0 + F64(pleat) / 32.0, angle: across.angle())[..2])
  for grab in grabs.filter(grab => not grab.tool.is_binding) {
    try_grab(edit cloth, grab, across * (F64(grab.x) / 3.0))
    for turn in 0..12 {
      along = Point.toward(across.angle() + F64(turn) * pi / 12.0)
      expect span_of(cloth.bundle.layout.pile.spots, along) > 4.0 - 1e-9
    }
  }
}

// This measures from the line in its own way, and leaves a hair for the rounding.
test "whatever is tied, dye stops 6 past the waterline and nothing under it turns" (
  grabs: [Grab; 3],
  drag: Grab,
  squeezes: u8,
) {
  set_time_limit(120s)
  wet = List.filled_by(patch_count, patch => Dye { green: patch % 7 * 1000 })
  var cloth = grabbed(Cloth.dyed(wet), grabs)
  before = copy cloth
  from = drag.start_on(cloth)
  (angle, length) = (F64(drag.x) / 40.0, 2.0 + F64(drag.y).abs() / 4.0)
  cloth.set_waterline(Waterline { from, to: from + Point.toward(angle) * length })
  breezes = List<Breeze>.filled(patch_count, 200)
  for _ in 0..12 { cloth.wait_in(:vat(squeezes), breezes) }
  for patch, spot in cloth.bundle.layout.pile.spots {
    past = spot.at.distance_to(from) * ((spot.at - from).angle() - angle).cos() - length
    (was, now) = (before.dyes[patch], cloth.dyes[patch])
    if past > 6.000_001 { expect now.green + now.blue == was.green }
    if past < 5.999_999 { expect now.blue == 0 }
  }
}
