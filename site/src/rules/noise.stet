// Repeatable unevenness, for fibers, wrinkles and wood.

// A number from -1 to 1 that looks random, but is the same each time for the same place and seed.
pub fn speckle(x: Int, y: Int, seed: Int) -> F64 {
  var bits =
    (u32.wrap(x) *% 0x9e37_79b1) ^ (u32.wrap(y) *% 0x85eb_ca6b) ^ (u32.wrap(seed) *% 0x27d4_eb2f)
  bits = (bits ^ (bits >> 15)) *% 0x2c1b_3c6d
  bits = (bits ^ (bits >> 12)) *% 0x297a_2d39
  F64(bits >> 8) / 8_388_608.0 - 1.0
}

// Rolling hills from -1 to 1, about one unit apart.
pub fn hills(x: F64, y: F64, seed: Int) -> F64 {
  (column, row) = (x.floor().to_int_clamped(), y.floor().to_int_clamped())
  (across, down) = (eased(x - x.floor()), eased(y - y.floor()))
  upper = mix(speckle(column, row, seed), speckle(column + 1, row, seed), across)
  lower = mix(speckle(column, row + 1, seed), speckle(column + 1, row + 1, seed), across)
  mix(upper, lower, down)
}

pub fn mix(from: F64, to: F64, part: F64) -> F64 { from + (to - from) * part }

// Goes from 0 to 1 as `part` does, but starts and stops gently.
pub fn eased(part: F64) -> F64 {
  t = part.clamp(0.0, 1.0)
  t * t * (3.0 - 2.0 * t)
}

test "hills stay in range" (x: i16, y: i16, seed: Int) {
  expect hills(F64(x) / 7.0, F64(y) / 7.0, seed).abs() <= 1.0
}
