// The moves that make straight creases.
import ./pile { Landing, Pile }
import ./point { Point }

const narrowest_pleat = 10.0

// Cloth that's this near to a crease is taken up in going around it.
const bend = 0.75

// Folds the pile so that what's at `from` lands on `to`.
pub fn folded(pile: Pile, from: Point, to: Point) -> Pile {
  along = (to - from).direction()
  middle = (from + to) / 2.0
  pile.rearranged(at => {
    offset = (at - middle).dot(along)
    landed = if offset.abs() < bend { 0.0 } else { offset.abs() }
    is_lifted = offset < 0.0
    Landing {
      at: at + along * (landed - offset),
      sheet: if is_lifted { 1 } else { 0 },
      is_flipped: is_lifted,
    }
  })
}

// Folds the pile back and forth like a fan, into a strip that reaches from `from` to `to`.
pub fn pleated(pile: Pile, from: Point, to: Point) -> Pile {
  along = (to - from).direction()
  width = max(from.distance_to(to), narrowest_pleat)
  pile.rearranged(at => {
    offset = (at - from).dot(along)
    (sheet, across) = zigzag(offset / width)
    landed = match across * width {
      near if near < bend => 0.0
      far if far > width - bend => width
      between => between
    }

    Landing { at: at + along * (landed - offset), sheet, is_flipped: sheet % 2 != 0 }
  })
}

// Folds the number line back and forth onto the span from 0 to 1. Returns which leaf of the fan a
// number is in, and where it lands.
pub fn zigzag(position: F64) -> (Int, F64) {
  leaf = position.floor().to_int_clamped()
  rest = position - position.floor()
  (leaf, if leaf % 2 == 0 { rest } else { 1.0 - rest })
}
