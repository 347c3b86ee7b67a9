// Japanese dyers have names for the shades of indigo. These are a few, from pale to dark.
import ./dye { Dye, full_strength }

// A patch earns the name with this many tenths of a full dip of blue.
pub table Shade | title: Str | tenths: Int {
  asagi         | "Asagi"    | 5
  hanada        | "Hanada"   | 9
  ai            | "Ai"       | 18
  kon           | "Kon"      | 27
  kachi         | "Kachi"    | 45
}

pub fn Shade.dye(self) -> Dye { Dye { blue: @tenths * full_strength / 10 } }

pub fn deepest_shade(dyes: [Dye]) -> Shade? {
  Shade.all.last_where(shade => dyes.any(dye => dye.blue >= shade.dye().blue))
}

expect deepest_shade([Dye { green: 9000, blue: 4999 }]) is none
expect deepest_shade([Dye {}, Dye { blue: 20_000 }, Dye { blue: 10_000 }]) == :ai
