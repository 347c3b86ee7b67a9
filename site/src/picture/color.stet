// What dye looks like.
import ../rules/dye { Dye, full_strength }
import ../rules/noise { mix }

// Each part is from 0 to 255.
pub data Color { red: F64, green: F64, blue: F64 }
pub Color is vector

pub const cotton = Color { red: 248.0, green: 245.0, blue: 236.0 }

// More and more dips come near to this, and never reach it.
const deepest = Color { red: 10.0, green: 15.0, blue: 44.0 }

// Dye is a filter. The blue takes red light first, and the green takes blue light, so a patch
// that's half turned is emerald.
pub fn color_of(dye: Dye) -> Color {
  dips = depth_of(dye.blue)
  wet = depth_of(dye.green)
  left = cotton - deepest
  Color {
    red: (deepest.red + left.red / (1.0 + dips * (4.2 + dips * 0.6))) / (1.0 + wet * 0.36),
    green: (deepest.green + left.green / (1.0 + dips * (1.7 + dips * 0.25))) / (1.0 + wet * 0.24),
    blue: (deepest.blue + left.blue / (1.0 + dips * (0.62 + dips * 0.16))) / (1.0 + wet * 2.6),
  }
}

// One full dip is 1. Weak dye shows less than its share, which gives a stain its pale halo.
fn depth_of(amount: Int) -> F64 {
  dips = F64(amount) / F64(full_strength)
  2.0 * dips * dips / (1.0 + dips)
}

pub fn blend(from: Dye, to: Dye, part: F64) -> Dye {
  Dye {
    green: mix(F64(from.green), F64(to.green), part).to_int_clamped(),
    blue: mix(F64(from.blue), F64(to.blue), part).to_int_clamped(),
  }
}

pub fn Color.css(self, opacity: F64 = 1.0) -> Text {
  "rgb({@red.to_fixed(0)} {@green.to_fixed(0)} {@blue.to_fixed(0)} / {opacity.to_fixed(2)})"
}

expect color_of(Dye {}) == cotton
expect color_of(Dye { green: full_strength }).css() == "rgb(182 198 66 / 1.00)"
expect color_of(Dye { blue: full_strength }).css() == "rgb(51 93 152 / 1.00)"

test "more blue is darker in every part" (blue: u16, more: u16) {
  before = color_of(Dye { blue })
  after = color_of(Dye { blue: Int(blue) + Int(more) + 1 })
  expect after.red < before.red and after.green < before.green and after.blue < before.blue
}
