fn lacking(missing: [Gene]) -> Genome {
  var copies: u8 = 0xff
  for gene in missing { copies &= ~gene.bit() }

  Genome { from_mother: copies, from_father: copies }
}

test "a whole chain makes blue, and a break stops at the pigment before it" {
  expect bloom(lacking([])) == Bloom.plain(:blue)
  expect steps.map(step => bloom(lacking([step])))
    == [Pigment.ice, :green, :amber, :pink, :crimson, :purple].map(Bloom.plain)
}

test "an early break hides a later one" {
  expect bloom(lacking([:amber, :purple])) == Bloom.plain(:green)
}

test "two different breaks, one from each parent, repair each other" {
  mended = Genome { from_mother: ~Gene.green.bit(), from_father: ~Gene.pink.bit() }
  expect bloom(mended) == Bloom.plain(:blue)
}

test "the switches keep a step to the rim, to the rays, or together to the tips" {
  expect bloom(lacking([:rim_switch]))
    == Bloom { field: :amber, ray: :amber, rim: :blue, tip: :blue }
  expect bloom(lacking([:ray_switch])) == Bloom { field: :pink, ray: :blue, rim: :pink, tip: :blue }
  expect bloom(lacking([:rim_switch, :ray_switch]))
    == Bloom { field: :amber, ray: :amber, rim: :pink, tip: :blue }
}

test "a switch can't turn on a step that is broken" {
  expect bloom(lacking([:ray_switch, :crimson])) == Bloom.plain(:pink)
  expect bloom(lacking([:rim_switch, :green])) == Bloom.plain(:ice)
}
