import fnv

// The hash is of every patch's dye, so it changes if a single one comes out differently.
test "each sample keeps its thickness and its pattern" {
  set_time_limit(120s)
  for (recipe, layers, hash) in [
    (Recipe.clouds, 27, 3_296_140_367),
    (Recipe.spiderweb, 22, 1_756_589_756),
    (Recipe.stars, 32, 2_684_635_533),
    (Recipe.moons, 9, 3_141_859_882),
    (Recipe.whirlpool, 9, 2_804_032_916),
    (Recipe.rings, 104, 3_295_569_065),
  ] {
    var cloth = Cloth()
    for move in recipe.moves() { cloth.tie(move) }
    expect cloth.bundle.thickness == layers
    expect Int(fnv.hash_32(recipe.sample().map(dye => "{dye.blue}").join(" "))) == hash
  }
}
