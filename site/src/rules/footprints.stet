// The table is ruled into cells the size of a patch. This works out which cells each patch is on.
import ./grid { patch_at, patch_count, side }
import ./pile { Pile }
import ./point { Bounds, Point }

// A patch this near to the pile's outline is on the outside, whichever layer it's in.
const edge_reach = 1.5

// The table has room around the pile for those looks to the side.
const margin = 4.0

pub type Table { corner: Point, width: Int, pub readonly cell_count: Int }

pub fn Table.new(pile: Pile) -> Table {
  bounds = pile.bounds()
  corner = Point { x: bounds.left.floor() - margin, y: bounds.top.floor() - margin }
  width = (bounds.width() + 2.0 * margin).to_int_clamped()
  height = (bounds.height() + 2.0 * margin).to_int_clamped()
  Table { corner, width, cell_count: width * height }
}

// The middle of each cell is at whole numbers.
fn Table.cell(self, x: F64, y: F64) -> Int {
  (y - @corner.y + 0.5).to_int_clamped() * @width + (x - @corner.x + 0.5).to_int_clamped()
}

// The cells that are just beyond a point, on each side of it.
pub fn Table.cells_beside(self, at: Point) -> [Int; 4] {
  [
    @cell(at.x + edge_reach, at.y),
    @cell(at.x - edge_reach, at.y),
    @cell(at.x, at.y + edge_reach),
    @cell(at.x, at.y - edge_reach),
  ]
}

// The cell that a patch is in, and those that it spreads over.
pub data Footprint { cell: Int, around: List<Int> }

pub spec fn Footprint.covers(self, cell: Int) -> Bool { cell == @cell or @around.has(cell) }

// A layer that lies at a slant would leave gaps if each patch covered only its own cell.
pub fn unstretched_footprints_of(pile: Pile) -> List<Footprint> {
  claim result.size == patch_count

  table = Table(pile)
  pile.spots.map(spot => {
    (left, right) = (spot.at.x.floor(), spot.at.x.ceil())
    (top, bottom) = (spot.at.y.floor(), spot.at.y.ceil())
    Footprint {
      cell: table.cell(spot.at.x, spot.at.y),
      around: [
        table.cell(left, top),
        table.cell(right, top),
        table.cell(left, bottom),
        table.cell(right, bottom),
      ],
    }
  })
}

// Stretched cloth also covers the cells between its patches. Without those, dye and air would get
// through it as they would through a net.
pub fn footprints_of(pile: Pile) -> List<Footprint> {
  claim result.size == patch_count

  table = Table(pile)
  var footprints = unstretched_footprints_of(pile)
  for row in 1..side {
    for column in 1..side {
      patch = patch_at(row, column)
      stretch(edit footprints, table, pile, [patch - side - 1, patch - side, patch - 1])
      stretch(edit footprints, table, pile, [patch - side, patch, patch - 1])
    }
  }

  footprints
}

// Gives each cell between three patches to the nearest of them, even across a crease.
fn stretch(edit footprints: [Footprint], table: Table, pile: Pile, patches: [Int; 3]) {
  (a, b, c) = (pile.spots[patches[0]], pile.spots[patches[1]], pile.spots[patches[2]])
  var bounds = Bounds.at(a.at)
  bounds.include(b.at)
  bounds.include(c.at)
  for y in whole_from(bounds.top)..=whole_to(bounds.bottom) {
    for x in whole_from(bounds.left)..=whole_to(bounds.right) {
      middle = Point { x: F64(x), y: F64(y) }
      cell = table.cell(middle.x, middle.y)
      if patches.any(patch => footprints[patch].around.has(cell)) { continue }
      if not is_within(middle, a.at, b.at, c.at) { continue }

      nearest = patches.min_by(patch => pile.spots[patch].at.distance_to(middle))
      footprints[nearest else panic("there are three")].around.push(cell)
    }
  }
}

// A point on a triangle's edge counts as within it, whichever way the sums round.
const leeway = 1e-6

fn whole_from(low: F64) -> Int { (low - leeway).ceil().to_int_clamped() }
fn whole_to(high: F64) -> Int { (high + leeway).floor().to_int_clamped() }

fn is_within(point: Point, a: Point, b: Point, c: Point) -> Bool {
  (ab, bc, ca) = (side_of(point, a, b), side_of(point, b, c), side_of(point, c, a))
  min(ab, min(bc, ca)) >= -leeway or max(ab, max(bc, ca)) <= leeway
}

// The sign says which side of a line the point is on.
fn side_of(point: Point, from: Point, to: Point) -> F64 {
  (to - from).quarter_turned().dot(point - from)
}
