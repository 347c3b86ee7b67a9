import fnv
import ./grid { home_of, patch_at, side }
import ./helpers { tied }

// The hash is of every patch's dye, so it changes if a single one comes out differently.
test "each sample keeps its thickness and its pattern" {
  set_time_limit(120s)
  for (sample, layers, hash) in [
    (Sample.clouds, 27, 3_296_140_367),
    (Sample.spiderweb, 22, 1_756_589_756),
    (Sample.stars, 32, 2_684_635_533),
    (Sample.moons, 9, 3_141_859_882),
    (Sample.whirlpool, 9, 2_804_032_916),
    (Sample.rings, 104, 3_295_569_065),
  ] {
    expect tied(sample.moves()).bundle.thickness == layers
    expect Int(fnv.hash_32(sample.swatch().map(dye => "{dye.blue}").join(" "))) == hash
  }
}

test "Dawn fades from a blue bottom hem to a white top" {
  swatch = Sample.dawn.swatch()
  for column in 0..side {
    blues = List.filled_by(side, row => swatch[patch_at(row, column)].blue)
    expect blues == blues.sorted() and blues[0] == 0 and blues[127] == 10_000
    expect 4500 < blues[64] < 5500
  }
}

test "Flowers has four flowers, and no dye in its middle or its hems" {
  swatch = Sample.flowers.swatch()
  hearts = [(31, 31), (95, 31), (31, 95), (95, 95)].map(((row, column)) => patch_at(row, column))
  expect hearts.all(heart => swatch[heart].blue > 9000)
  for patch, dye in swatch {
    if dye.blue > 0 {
      expect hearts.any(heart => home_of(heart).distance_to(home_of(patch)) < 30.0)
    }
  }
}
