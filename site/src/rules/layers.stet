// Finds which patches of a pile lie against which, and which are on its outside. It lays the pile
// down a layer at a time on a table of cells, each of which remembers the last patch to cover it.
import ./grid { patch_count }
import ./pile { Pile }
import ./point { Point }

// A patch this near to the pile's outline is on the outside, whichever layer it's in.
const edge_reach = 1.5

const around = [
  Point { x: edge_reach },
  Point { x: -edge_reach },
  Point { y: edge_reach },
  Point { y: -edge_reach },
]

// The table has room around the pile for those looks to the side.
const margin = 4.0

pub data Stacking { under: List<Int?>, over: List<Int?>, is_outside: List<Bool> }

pub fn stacking_of(pile: Pile) -> Stacking {
  layers = patches_by_layer(pile)
  (under, table) = lay_down(pile, layers)
  (over, _) = lay_down(pile, layers.reversed())
  is_outside = List.filled_by(patch_count, patch => {
    is_at_edge = around.any(step => table.holder(pile.spots[patch].at + step) is none)
    is_at_edge or under[patch] is none or over[patch] is none
  })

  Stacking { under, over, is_outside }
}

// How many layers of cloth lie under each patch.
pub fn depths_of(pile: Pile) -> List<Int> {
  layers = patches_by_layer(pile)
  (under, _) = lay_down(pile, layers)
  var depths = List.filled(patch_count, 0)
  for layer in layers {
    for patch in layer {
      if under[patch] is some(other) { depths[patch] = depths[other] + 1 }
    }
  }

  depths
}

fn patches_by_layer(pile: Pile) -> List<List<Int>> {
  var layers = List.filled(pile.layer_count, List<Int>())
  for patch, spot in pile.spots { layers[spot.layer].push(patch) }
  layers
}

// Returns the patch that each one landed on, and the table as it is at the end.
fn lay_down(pile: Pile, layers: [List<Int>]) -> (List<Int?>, Table) {
  var table = Table(pile)
  var landed_on = List<Int?>.filled(patch_count, none)
  for layer in layers {
    for patch in layer { landed_on[patch] = table.holder(pile.spots[patch].at) }
    for patch in layer { table.cover_around(pile.spots[patch].at, patch) }

    // Where several patches of a layer cover one cell, it goes to the one that's in it.
    for patch in layer { table.cover(pile.spots[patch].at, patch) }
  }

  (landed_on, table)
}

type Table { corner: Point, width: Int, holders: List<Int?> }

fn Table.new(pile: Pile) -> Table {
  bounds = pile.bounds()
  corner = Point { x: bounds.left.floor() - margin, y: bounds.top.floor() - margin }
  width = (bounds.width() + 2.0 * margin).to_int_clamped()
  height = (bounds.height() + 2.0 * margin).to_int_clamped()
  Table { corner, width, holders: List<Int?>.filled(width * height, none) }
}

fn Table.cell(self, x: F64, y: F64) -> Int {
  (y - @corner.y + 0.5).to_int_clamped() * @width + (x - @corner.x + 0.5).to_int_clamped()
}

fn Table.holder(self, at: Point) -> Int? { @holders[@cell(at.x, at.y)] }
fn Table.cover(edit self, at: Point, patch: Int) { @holders[@cell(at.x, at.y)] = patch }

// A layer that lies at a slant would leave gaps if each patch covered only its own cell.
fn Table.cover_around(edit self, at: Point, patch: Int) {
  @holders[@cell(at.x.floor(), at.y.floor())] = patch
  @holders[@cell(at.x.ceil(), at.y.floor())] = patch
  @holders[@cell(at.x.floor(), at.y.ceil())] = patch
  @holders[@cell(at.x.ceil(), at.y.ceil())] = patch
}
