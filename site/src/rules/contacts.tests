// These hold the contacts up to the cloth as one unbroken surface, without using footprints.
import ./cloth { Cloth }
import ./grid { patch_at, side }
import ./helpers { Grab, four_pleats, grabbed, tied }
import ./moves { Move, Tool }
import ./point { Point }
import ./samples { Sample }

// Half of a square of the weave.
data Triangle { corners: [Point; 3] }

// The layers that a triangle's corners are in. They differ where it goes around a crease.
type Level = [Int; 3]

fn area_of(a: Point, b: Point, c: Point) -> F64 {
  ((b.x - a.x) * (c.y - a.y) - (b.y - a.y) * (c.x - a.x)).abs() / 2.0
}

fn Triangle.has(self, at: Point) -> Bool {
  [a, b, c] = @corners
  whole = area_of(a, b, c)
  whole > 1e-3 and area_of(at, b, c) + area_of(a, at, c) + area_of(a, b, at) < whole * (1.0 + 1e-11)
}

fn whole(number: F64) -> Int { (number + 0.5).floor().to_int_clamped() }

// The levels that the surface has at each point whose x and y are whole numbers.
fn levels_at_points(pile: Pile) -> Map<(Int, Int), List<Level>> {
  var levels = Map<(Int, Int), List<Level>>()
  for row in 1..side {
    for column in 1..side {
      (right, below) = (patch_at(row - 1, column), patch_at(row, column - 1))
      for third in [patch_at(row - 1, column - 1), patch_at(row, column)] {
        (a, b, c) = (pile.spots[right], pile.spots[below], pile.spots[third])
        triangle = Triangle { corners: [a.at, b.at, c.at] }
        for x in whole(min(a.at.x, min(b.at.x, c.at.x)))..=whole(max(a.at.x, max(b.at.x, c.at.x))) {
          for y in whole(min(a.at.y, min(b.at.y, c.at.y)))..=whole(
            max(a.at.y, max(b.at.y, c.at.y))
          ) {
            if triangle.has(Point { x: F64(x), y: F64(y) }) {
              levels.get_or_insert((x, y), []).push([a.layer, b.layer, c.layer])
            }
          }
        }
      }
    }
  }

  levels
}

// A point that's a hair short of halfway to the next whole number may be rounded either way.
fn readings_at(levels: Map<(Int, Int), List<Level>>, at: Point) -> List<List<Level>> {
  var readings = List<List<Level>>()
  for x in whole(at.x)..=whole(at.x + 1e-9) {
    for y in whole(at.y)..=whole(at.y + 1e-9) { readings.push(levels.get((x, y)) else []) }
  }

  readings
}

// The levels that are at a point, however it's rounded.
fn levels_at(levels: Map<(Int, Int), List<Level>>, at: Point) -> List<Level> {
  readings = readings_at(levels, at)
  readings[0].filter(level => readings.all(reading => reading.has(level)))
}

const sides = [Point { x: 1.5 }, Point { x: -1.5 }, Point { y: 1.5 }, Point { y: -1.5 }]

// Counts the contacts that pass through a layer, and the buried patches that are called outside.
fn faults_in(layout: Layout) -> (Int, Int) {
  (spots, levels) = (layout.pile.spots, levels_at_points(layout.pile))
  var through = 0, buried = 0
  for patch, contact in contacts_of(layout) {
    own = spots[patch].layer
    here = levels_at(levels, spots[patch].at)
    through += contact.against.count(other => {
      (low, high) = (min(own, spots[other].layer), max(own, spots[other].layer))
      here.any(level => level.all(layer => low < layer < high))
    })

    if contact.is_outside
        and here.any(level => level.all(layer => layer < own))
        and here.any(level => level.all(layer => layer > own))
        and sides.all(step => not levels_at(levels, spots[patch].at + step).is_empty()) {
      buried += 1
    }
  }

  (through, buried)
}

test "in a sample, no contact passes through a layer, and no buried patch is outside" {
  expect faults_in(tied(each(Sample.all).tying().moves).bundle.layout) == (0, 0)
}

// A binding would stop any shaping after it, so none is generated.
type Shaping = Grab where not it.tool.is_binding

fn shaped(grabs: [Grab]) -> Layout { grabbed(Cloth(), grabs).bundle.layout }

test "after two long twists, no contact passes through a layer, and no buried patch is outside" {
  twist = Grab { tool: :twist, patch: 8256, x: 60, y: 0 }
  expect faults_in(shaped([twist, twist])) == (0, 0)
}

test "halfway between two cells, no contact passes through a layer, and no buried patch is outside" {
  grabs = [Tool.twist, :pleat, :pleat].map(tool => Grab { tool, patch: 0, x: 0, y: 0 })
  expect faults_in(shaped(grabs)) == (0, 0)

  slanting = Grab { tool: :pleat, patch: 0, x: 1, y: 1 }
  upright = Grab { tool: :pleat, patch: 2, x: 0, y: 0 }
  expect faults_in(shaped([slanting, upright, slanting])) == (0, 0)
}

test "after any shaping, no contact passes through a layer, and no buried patch is outside" (
  grabs: [Shaping; 3],
) {
  set_time_limit(120s)
  expect faults_in(shaped(grabs)) == (0, 0)
}

test "a patch that's under a stretched crease isn't outside" {
  contacts = contacts_of(shaped([
    Grab { tool: :pinch, patch: 1280, x: -1, y: -3 },
    Grab { tool: :twist, patch: 2558, x: 24, y: 21 },
    Grab { tool: :twist, patch: 16_051, x: -3, y: 62 },
  ]))

  expect [4985, 5755, 10_423].all(patch => not contacts[patch].is_outside)
}

// The proofs would still hold if no contact were found, or if every footprint were far too large.
test "contacts agree with a search of every patch" (grabs: [Shaping; 3], sample: u8) {
  set_time_limit(120s)
  layout = shaped(grabs)
  (spots, contacts) = (layout.pile.spots, contacts_of(layout))
  levels = levels_at_points(layout.pile)
  for patch in Int(sample)..patch_count by 1009 {
    (own, at) = (spots[patch].layer, spots[patch].at)
    on = spots.filter(other => other.at.distance_to(at) < 0.5 - 1e-9).map(other => other.layer)
    near = spots.filter(other => other.at.distance_to(at) < 2.2).map(other => other.layer)
    stretched = readings_at(levels, at).flat_map(reading => reading).flat_map(level => level)
    touched = contacts[patch].against.map(other => spots[other].layer)
    for way in [-1, 1] {
      if not contacts[patch].is_outside {
        expect (near + stretched).any(layer => (layer - own) * way > 0)
      }

      // It touches the next layer that's on it or a nearer one, unless stretched cloth is in the
      // way.
      for layer in on.filter(layer => (layer - own) * way > 0) {
        expect (touched + stretched).any(next => 0 < (next - own) * way <= (layer - own) * way)
      }
    }
  }
}

test "where layers line up, each patch touches the ones that touch it" {
  contacts = contacts_of(tied([four_pleats, Move(:pleat, (0.0, -0.5), (0.0, 31.5))]).bundle.layout)
  expect contacts.sum(contact => contact.against.size) == 2 * 15 * 32 * 32
  for patch, contact in contacts {
    expect contact.against.all(other => contacts[other].against.has(patch))
  }
}
