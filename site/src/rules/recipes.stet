// Some ways of tying that dyers have long used. Each is only a list of moves that a hand could
// make.
import ./cloth { Cloth }
import ./dye { Breeze, Dye }
import ./grid { patch_count }
import ./moves { Move, Tool }
import ./point { Point }

pub table Recipe | title: Str {
  clouds         | "Clouds"
  spiderweb      | "Spiderweb"
  stars          | "Stars"
  moons          | "Moons"
  whirlpool      | "Whirlpool"
  rings          | "Rings"
}

pub fn Recipe.moves(self) -> List<Move> {
  match self {
    :clouds => [stroke(:scrunch, (60, 66), (110, 66))]
    :spiderweb => [
      stroke(:pinch, (63.5, 63.5), (158, 63.5)),
      stroke(:band, (146, 60), (146, 67)),
      stroke(:band, (130, 60), (131, 67)),
      stroke(:band, (113, 60), (112, 67)),
      stroke(:band, (94, 60), (94, 67)),
    ]
    :stars => [
      stroke(:pleat, (63.5, 63.5), (63.5, 95.5)),
      stroke(:pleat, (63.5, 63.5), (95.5, 63.5)),
      stroke(:fold, (95.5, 63.5), (63.5, 95.5)),
    ]
    :moons => [
      stroke(:pleat, (42.2, 0), (84.8, 0)),
      stroke(:pleat, (0, 42.2), (0, 84.8)),
      stroke(:disc, (63.5, 63.5), (77, 63.5)),
    ]
    :whirlpool => [
      stroke(:twist, (63.5, 63.5), (113.5, 63.5)),
      stroke(:band, (63.5, 53.5), (63.5, 73.5)),
      stroke(:band, (54.8, 58.5), (72.2, 68.5)),
      stroke(:band, (54.8, 68.5), (72.2, 58.5)),
    ]
    :rings => [
      stroke(:fold, (0, 63.5), (127, 63.5)),
      stroke(:fold, (95.5, 0), (95.5, 127)),
      stroke(:pinch, (95.5, 95.5), (115, 76)),
      stroke(:band, (97, 88), (103, 94)),
      stroke(:band, (105, 80), (111, 86)),
    ]
  }
}

// How the recipe comes out of one dip with a few squeezes, once it has all turned.
pub fn Recipe.sample(self) -> List<Dye> {
  var cloth = Cloth()
  for move in @moves() {
    cloth.tie(move) catch _ { panic("a recipe's moves all take") }
  }

  breezes = List<Breeze>.filled(patch_count, 0)
  for _ in 0..30 { cloth.wait_in(:vat(3), breezes) }
  cloth.dyes.map(dye => Dye { blue: dye.green })
}

fn stroke(tool: Tool, from: (F64, F64), to: (F64, F64)) -> Move {
  Move { tool, from: Point { x: from.0, y: from.1 }, to: Point { x: to.0, y: to.1 } }
}

test "every recipe leaves both white and deep blue" (recipe: Recipe) {
  sample = recipe.sample()
  expect sample.count(dye => dye.blue < 2000) > 1200 and sample.count(dye => dye.blue > 8000) > 1200
}
