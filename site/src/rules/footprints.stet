// The table is ruled into cells the size of a patch. This works out which cells each patch is on.
import ./grid { patch_count }
import ./pile { Pile }
import ./point { Point }

// A patch this near to the pile's outline is on the outside, whichever layer it's in.
const edge_reach = 1.5

// The table has room around the pile for those looks to the side.
const margin = 4.0

pub type Table { corner: Point, width: Int, pub readonly cell_count: Int }

pub fn Table.new(pile: Pile) -> Table {
  bounds = pile.bounds()
  corner = Point { x: bounds.left.floor() - margin, y: bounds.top.floor() - margin }
  width = (bounds.width() + 2.0 * margin).to_int_clamped()
  height = (bounds.height() + 2.0 * margin).to_int_clamped()
  Table { corner, width, cell_count: width * height }
}

// The middle of each cell is at whole numbers.
fn Table.cell(self, x: F64, y: F64) -> Int {
  (y - @corner.y + 0.5).to_int_clamped() * @width + (x - @corner.x + 0.5).to_int_clamped()
}

// The cells that are just beyond a point, on each side of it.
pub fn Table.cells_beside(self, at: Point) -> [Int; 4] {
  [
    @cell(at.x + edge_reach, at.y),
    @cell(at.x - edge_reach, at.y),
    @cell(at.x, at.y + edge_reach),
    @cell(at.x, at.y - edge_reach),
  ]
}

// The cell that a patch is in, and those that it spreads over.
pub data Footprint { cell: Int, around: List<Int> }

pub spec fn Footprint.covers(self, cell: Int) -> Bool { cell == @cell or @around.has(cell) }

// A layer that lies at a slant would leave gaps if each patch covered only its own cell.
pub fn footprints_of(pile: Pile) -> List<Footprint> {
  claim result.size == patch_count

  table = Table(pile)
  pile.spots.map(spot => {
    (left, right) = (spot.at.x.floor(), spot.at.x.ceil())
    (top, bottom) = (spot.at.y.floor(), spot.at.y.ceil())
    Footprint {
      cell: table.cell(spot.at.x, spot.at.y),
      around: [
        table.cell(left, top),
        table.cell(right, top),
        table.cell(left, bottom),
        table.cell(right, bottom),
      ],
    }
  })
}
