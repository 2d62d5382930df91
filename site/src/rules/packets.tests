import ./petals { Bloom }

test "every garden has all three breaks, in one to three packets each" (seed: u32) {
  var rng = random.new(seed)
  breaks = deal(edit rng)
  for kind in Break.all { expect 1 <= breaks.count(it => it == kind) <= 3 }
}

test "any packet can have any break, and all 450 deals come up" {
  var rng = random.new(1), deals = Set<Breaks>()
  for _ in 0..10_000 { deals.add(deal(edit rng)) }

  // 90 deals have two packets for each break, and 360 have one, two and three.
  expect deals.size == 450
}

test "two packets with different breaks make purple, and half of Frost's are blue" (seed: u32) {
  var rng = random.new(seed)
  pod = Pod.random(edit rng)
  for mother in Packet.all {
    for father in Packet.all.filter(it => it != mother) {
      blooms = List.filled_by(
        16,
        pot => petals.bloom(pod.seed(mother.genome(:first), father.genome(:third), pot)),
      )
      blues = if mother == :frost or father == :frost { 8 } else { 0 }
      expect blooms.count(it => it == Bloom.plain(:blue)) == blues
      expect blooms.count(it => it == Bloom.plain(:purple)) == 16 - blues
    }
  }
}
