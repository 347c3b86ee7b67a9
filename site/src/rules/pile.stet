// Where each patch lies on the table, and in which layer.
import ./grid { home_of, patch_count, side }
import ./point { Bounds, Point }
import ./width { width_of }

pub data Spot {
  at: Point,
  // Where two patches overlap, the one with the higher layer is on top.
  layer: Int = 0,
  // Which pinched-up tuft the patch is part of, counting from 1, or 0 if it's in none.
  tuft: Int = 0,
}

// Where a move sends a part of the cloth. The move cuts the pile into sheets, each of which keeps
// its own layers in order, or in reverse if it's flipped. A higher sheet lands on a lower one.
pub data Landing { at: Point, sheet: Int = 0, is_flipped: Bool = false, is_tuft: Bool = false }

pub type Pile { pub readonly spots: List<Spot>, pub readonly layer_count: Int, tuft_count: Int = 0 }
  claim @spots.size == patch_count
  claim every spot in @spots { 0 <= spot.layer < @layer_count }

// Whether every patch is in its own row and column, with nothing on top of it.
pub spec fn Pile.is_flat(self) -> Bool {
  every patch, spot in @spots {
    identical(spot, Spot { at: Point { x: F64(patch % side), y: F64(patch / side) } })
  }
}

pub fn Pile.flat() -> Pile {
  claim result.is_flat()

  Pile { spots: List.filled_by(patch_count, patch => Spot { at: home_of(patch) }), layer_count: 1 }
}

pub fn Pile.bounds(self) -> Bounds {
  var bounds = Bounds.at(@spots[0].at)
  for spot in @spots { bounds.include(spot.at) }
  bounds
}

pub fn Pile.width(self) -> F64 { width_of(@spots.map(spot => spot.at)) }

// Whether a hand at this point could take hold of the cloth.
pub fn Pile.is_near(self, point: Point) -> Bool {
  @spots.any(spot => spot.at.distance_to(point) < 4.0)
}

// Whether each patch is at the same place in both piles, but for how the sums round.
pub fn Pile.lies_as(self, other: Pile) -> Bool {
  for patch, spot in @spots {
    if spot.at.distance_to(other.spots[patch].at) > 1e-6 { return false }
  }

  true
}

// The pile after a move that sends each position on the table to a landing.
pub fn Pile.rearranged(self, land: fn(Point) -> Landing) -> Pile {
  @landed(@spots.map(spot => land(spot.at)))
}

// Every move makes its pile here, so these claims are about the layers after any of them.
fn Pile.landed(self, landings: [Landing]) -> Pile {
  proved require landings.size == patch_count
  claim every patch, landing in landings { identical(result.spots[patch].at, landing.at) }

  // A higher sheet lands on a lower one.
  claim every a in 0..patch_count {
    every b in 0..patch_count {
      if landings[a].sheet < landings[b].sheet { result.spots[a].layer < result.spots[b].layer }
    }
  }

  // Within a sheet, no layer passes through another, splits or merges.
  claim every a in 0..patch_count {
    every b in 0..patch_count {
      if landings[a].sheet == landings[b].sheet
          and landings[a].is_flipped == landings[b].is_flipped {
        (result.spots[a].layer < result.spots[b].layer)
          == if landings[a].is_flipped {
            @spots[a].layer > @spots[b].layer
          } else {
            @spots[a].layer < @spots[b].layer
          }
      }
    }
  }

  (layers, layer_count) = ranks(List.filled_by(patch_count, patch => {
    (landing, layer) = (landings[patch], @spots[patch].layer)
    landing.sheet * @layer_count + if landing.is_flipped { @layer_count - 1 - layer } else { layer }
  }))

  tuft_count = @tuft_count + if landings.any(landing => landing.is_tuft) { 1 } else { 0 }
  spots = List.filled_by(patch_count, patch => {
    tuft = if landings[patch].is_tuft { tuft_count } else { @spots[patch].tuft }
    Spot { at: landings[patch].at, layer: layers[patch], tuft }
  })

  Pile { spots, layer_count, tuft_count }
}

// Renumbers the heights from 0 with no gaps, and says how many different ones there are. Without
// this, the layers' numbers would double with every fold.
fn ranks(heights: [Int]) -> (List<Int>, Int) {
  claim result.0.size == heights.size and every rank in result.0 { 0 <= rank < result.1 }
  claim every a in 0..heights.size {
    every b in 0..heights.size { (result.0[a] < result.0[b]) == (heights[a] < heights[b]) }
  }

  lowest = heights.min() else 0
  highest = heights.max() else 0
  var is_used = List.filled(highest - lowest + 1, false)
  for height in heights { is_used[height - lowest] = true }

  var rank_of = List<Int>(), count = 0
  for at, used in is_used {
    invariant every j in 0..at {
      every i in 0..j { not is_used[i] or rank_of[i] < rank_of[j] }
    }

    rank_of.push(count)
    if used { count += 1 }
  }

  (heights.map(height => rank_of[height - lowest]), count)
}

expect ranks([7, -2, 7, 3]) == ([2, 0, 2, 1], 3)
