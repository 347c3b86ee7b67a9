// Finds which patches of a pile lie against which, and which are on its outside. It lays the pile
// down a layer at a time on a table of cells, each of which remembers the last patch to cover it.
import ./footprints { Footprint, Table, unstretched_footprints_of }
import ./grid { patch_count }
import ./pile { Pile }

pub data Stacking { under: List<Int?>, over: List<Int?>, is_outside: List<Bool> }

// Whether any cloth covers a cell, in a layer that's between these two.
spec fn has_cloth(pile: Pile, footprints: [Footprint], cell: Int, low: Int, high: Int) -> Bool {
  require footprints.size == patch_count

  any patch in 0..patch_count {
    low < pile.spots[patch].layer < high and footprints[patch].covers(cell)
  }
}

// Whether another layer's patch covers the cell that this one is in, with no cloth between them.
pub spec fn lies_against(pile: Pile, footprints: [Footprint], patch: Int, other: Int) -> Bool {
  require footprints.size == patch_count and 0 <= patch < patch_count

  if not (0 <= other < patch_count) { return false }
  (cell, a, b) = (footprints[patch].cell, pile.spots[patch].layer, pile.spots[other].layer)
  a != b
    and footprints[other].covers(cell)
    and not has_cloth(pile, footprints, cell, min(a, b), max(a, b))
}

// Whether a patch has no cloth under it, or none over it, or bare table just beside it.
pub spec fn is_on_outside(pile: Pile, footprints: [Footprint], patch: Int) -> Bool {
  require footprints.size == patch_count and 0 <= patch < patch_count

  (spot, cell) = (pile.spots[patch], footprints[patch].cell)
  not has_cloth(pile, footprints, cell, -1, spot.layer)
    or not has_cloth(pile, footprints, cell, spot.layer, pile.layer_count)
    or any beside in Table(pile).cells_beside(spot.at) {
      not has_cloth(pile, footprints, beside, -1, pile.layer_count)
    }
}

pub fn stacking_of(pile: Pile, footprints: [Footprint]) -> Stacking {
  proved require footprints.size == patch_count
  claim result.under.size == result.over.size == result.is_outside.size == patch_count
  claim every patch in 0..patch_count {
    result.is_outside[patch] == is_on_outside(pile, footprints, patch)
  }

  claim every patch, spot in pile.spots {
    match result.under[patch] {
      some(other) =>
        lies_against(pile, footprints, patch, other) and pile.spots[other].layer < spot.layer
      none => not has_cloth(pile, footprints, footprints[patch].cell, -1, spot.layer)
    }
  }

  claim every patch, spot in pile.spots {
    match result.over[patch] {
      some(other) =>
        lies_against(pile, footprints, patch, other) and pile.spots[other].layer > spot.layer
      none => not has_cloth(pile, footprints, footprints[patch].cell, spot.layer, pile.layer_count)
    }
  }

  table = Table(pile)
  (under, holders) = lay_down(footprints, table.cell_count, patches_by_layer(pile, false))
  (over, _) = lay_down(footprints, table.cell_count, patches_by_layer(pile, true))
  is_outside = List.filled_by(patch_count, patch => {
    is_at_edge = table.cells_beside(pile.spots[patch].at).any(cell => holders[cell] is none)
    is_at_edge or under[patch] is none or over[patch] is none
  })

  Stacking { under, over, is_outside }
}

// How many layers of cloth lie under each patch. This runs for each frame of a drag, and leaves out
// a layer that's stretched too thin to have a patch there.
pub fn depths_of(pile: Pile) -> List<Int> {
  layers = patches_by_layer(pile, false)
  (under, _) = lay_down(unstretched_footprints_of(pile), Table(pile).cell_count, layers)
  var depths = List.filled(patch_count, 0)
  for layer in layers.patches {
    for patch in layer {
      if under[patch] is some(other) { depths[patch] = depths[other] + 1 }
    }
  }

  depths
}

// The order to lay the patches down in: each one's turn, and the patches that go at each turn.
type Layers { turns: List<Int>, patches: List<List<Int>> }
  claim @turns.size == patch_count
  claim every patch, turn in @turns { 0 <= turn < @patches.size and @patches[turn].has(patch) }
  claim every turn, layer in @patches {
    every patch in layer { 0 <= patch < patch_count and @turns[patch] == turn }
  }

fn patches_by_layer(pile: Pile, is_top_first: Bool) -> Layers {
  claim result.patches.size == pile.layer_count
  claim every patch, spot in pile.spots {
    result.turns[patch] == if is_top_first { pile.layer_count - 1 - spot.layer } else { spot.layer }
  }

  turns = pile.spots.map(spot => if is_top_first {
    pile.layer_count - 1 - spot.layer
  } else {
    spot.layer
  })

  var patches = List.filled(pile.layer_count, List<Int>())
  for patch, turn in turns { patches[turn].push(patch) }
  Layers { turns, patches }
}

// Whether `holder` is among the last patches to cover a cell before some turn, or none if none did.
spec fn is_last_on(
  cell: Int,
  holder: Int?,
  turn: Int,
  footprints: [Footprint],
  turns: [Int],
) -> Bool {
  require footprints.size == turns.size

  match holder {
    some(last) => 0 <= last < turns.size
      and turns[last] < turn
      and footprints[last].covers(cell)
      and every patch in 0..turns.size {
        not (turns[last] < turns[patch] < turn and footprints[patch].covers(cell))
      }
    none => every patch in 0..turns.size {
      not (turns[patch] < turn and footprints[patch].covers(cell))
    }
  }
}

// Returns the patch that each one landed on, and the one that holds each cell at the end.
fn lay_down(footprints: [Footprint], cell_count: Int, layers: Layers) -> (List<Int?>, List<Int?>) {
  proved require footprints.size == patch_count
  claim result.0.size == patch_count
  claim every patch, holder in result.0 {
    is_last_on(footprints[patch].cell, holder, layers.turns[patch], footprints, layers.turns)
  }

  claim every cell, holder in result.1 {
    is_last_on(cell, holder, layers.patches.size, footprints, layers.turns)
  }

  var holders = List<Int?>.filled(cell_count, none)
  var landed_on = List<Int?>.filled(patch_count, none)
  for turn, layer in layers.patches {
    invariant every cell, holder in holders {
      is_last_on(cell, holder, turn, footprints, layers.turns)
    }

    invariant every patch, holder in landed_on {
      layers.turns[patch] >= turn
        or is_last_on(footprints[patch].cell, holder, layers.turns[patch], footprints, layers.turns)
    }

    land(edit landed_on, holders, footprints, layer)
    cover(edit holders, footprints, layer)
  }

  (landed_on, holders)
}

fn land(edit landed_on: [Int?], holders: [Int?], footprints: [Footprint], layer: [Int]) {
  proved require landed_on.size == footprints.size
  claim every patch, holder in landed_on {
    if layer.has(patch) {
      holders.get(footprints[patch].cell) == some(holder)
    } else {
      holder == (old landed_on)[patch]
    }
  }

  for patch in layer { landed_on[patch] = holders[footprints[patch].cell] }
}

// Whether a patch of the layer has the cell, and covers it.
spec fn is_taken(cell: Int, holder: Int?, footprints: [Footprint], layer: [Int]) -> Bool {
  holder is some(patch)
    and 0 <= patch < footprints.size
    and layer.has(patch)
    and footprints[patch].covers(cell)
}

fn cover(edit holders: [Int?], footprints: [Footprint], layer: [Int]) {
  proved require every patch in layer { 0 <= patch < footprints.size }
  claim every cell, holder in holders {
    is_taken(cell, holder, footprints, layer)
      or (holder == (old holders)[cell]
        and every patch in layer { not footprints[patch].covers(cell) })
  }

  for at, patch in layer {
    invariant every cell, holder in holders {
      is_taken(cell, holder, footprints, layer)
        or (holder == (old holders)[cell]
          and every done in layer[..at] { not footprints[done].around.has(cell) })
    }

    give(edit holders, footprints[patch].around, patch)
  }

  // Where several patches of a layer cover one cell, it goes to the one that's in it.
  spec spread = holders[..]
  for at, patch in layer {
    invariant every cell, holder in holders {
      is_taken(cell, holder, footprints, layer)
        or (holder == spread[cell] and every done in layer[..at] { footprints[done].cell != cell })
    }

    holders[footprints[patch].cell] = patch
  }
}

fn give(edit holders: [Int?], cells: [Int], patch: Int) {
  claim every cell, holder in holders {
    holder == if cells.has(cell) { some(patch) } else { (old holders)[cell] }
  }

  for cell in cells { holders[cell] = patch }
}
