import ./genes { Genome }

test "the fence asks for every colored flower that genes can make, and no other" {
  // Only which genes have a dominant copy shows, so these are all the blooms that there are.
  possible =
    List.filled_by(256, copies => petals.bloom(Genome { from_mother: u8(copies), from_father: 0 }))
  expect possible.all(bloom => bloom.is_white() or wanted.has(bloom))
  expect wanted.all(bloom => possible.has(bloom))
}

test "each look has a name of its own" {
  expect wanted.map(bloom => label(bloom, :daylight)).join(", ")
    == "Pink, Crimson, Purple, Blue, Pink rim, Crimson rim, Purple rim, Blue rim, "
      + "Crimson star, Purple star, Blue star, Crimson crown, Purple crown, Blue crown"
}

test "whites are counted together by day, and apart under the lamp" {
  blooms = [Pigment.purple, :ice, :purple, :green, :green].map(Bloom.plain)
  expect tally(blooms, :daylight).map(it => "{it.count} {it.label}") == ["3 White", "2 Purple"]
  expect tally(blooms, :lamplight).map(it => "{it.count} {it.label}")
    == ["2 Purple", "2 Green glow", "1 Icy glow"]
}
