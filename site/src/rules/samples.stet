// Some ways of tying that dyers have long used. Each is only a list of moves that a hand could
// make, and perhaps a waterline.
import ./cloth { Cloth }
import ./dye { Breeze, Dye }
import ./grid { patch_count }
import ./moves { Move }
import ./point { Point }
import ./tying { Tying }
import ./waterline { Waterline }

pub table Sample | title: Str {
  clouds         | "Clouds"
  spiderweb      | "Spiderweb"
  stars          | "Stars"
  moons          | "Moons"
  whirlpool      | "Whirlpool"
  rings          | "Rings"
  dawn           | "Dawn"
  flowers        | "Flowers"
}

pub fn Sample.tying(self) -> Tying { Tying { moves: @moves(), waterline: @waterline() } }

fn Sample.moves(self) -> List<Move> {
  match self {
    :clouds => [Move(:scrunch, (60, 66), (110, 66))]
    :spiderweb => [
      Move(:pinch, (63.5, 63.5), (158, 63.5)),
      Move(:band, (146, 60), (146, 67)),
      Move(:band, (130, 60), (131, 67)),
      Move(:band, (113, 60), (112, 67)),
      Move(:band, (94, 60), (94, 67)),
    ]
    :stars | :flowers => [
      Move(:pleat, (63.5, 63.5), (63.5, 95.5)),
      Move(:pleat, (63.5, 63.5), (95.5, 63.5)),
      Move(:fold, (95.5, 63.5), (63.5, 95.5)),
    ]
    :moons => [
      Move(:pleat, (42.2, 0), (84.8, 0)),
      Move(:pleat, (0, 42.2), (0, 84.8)),
      Move(:disc, (63.5, 63.5), (77, 63.5)),
    ]
    :whirlpool => [
      Move(:twist, (63.5, 63.5), (113.5, 63.5)),
      Move(:band, (63.5, 53.5), (63.5, 73.5)),
      Move(:band, (54.8, 58.5), (72.2, 68.5)),
      Move(:band, (54.8, 68.5), (72.2, 58.5)),
    ]
    :rings => [
      Move(:fold, (0, 63.5), (127, 63.5)),
      Move(:fold, (95.5, 0), (95.5, 127)),
      Move(:pinch, (95.5, 95.5), (115, 76)),
      Move(:band, (97, 88), (103, 94)),
      Move(:band, (105, 80), (111, 86)),
    ]
    :dawn => []
  }
}

fn Sample.waterline(self) -> Waterline? {
  match self {
    :dawn => Waterline { from: Point { x: 63.5, y: 119.5 }, to: Point { x: 63.5, y: 7.5 } }
    :flowers => Waterline { from: Point { x: 90.0, y: 63.5 }, to: Point { x: 80.0, y: 63.5 } }
    else => none
  }
}

// How the sample comes out of one dip with a few squeezes, once it has all turned.
pub fn Sample.swatch(self) -> List<Dye> {
  var cloth = Cloth()
  for move in @moves() {
    cloth.tie(move) catch _ { panic("a sample's moves all take") }
  }

  if @waterline() is some(line) {
    cloth.set_waterline(line) catch _ { panic("a sample's waterline leaves some cloth under") }
  }

  breezes = List<Breeze>.filled(patch_count, 0)
  for _ in 0..30 { cloth.wait_in(:vat(3), breezes) }
  cloth.dyes.map(dye => Dye { blue: dye.green })
}

test "every sample leaves both white and deep blue" (sample: Sample) {
  swatch = sample.swatch()
  expect swatch.count(dye => dye.blue < 2000) > 1200

  // Less than a quarter of Flowers goes under.
  expect swatch.count(dye => dye.blue > 8000) > if sample == :flowers { 700 } else { 1200 }
}
