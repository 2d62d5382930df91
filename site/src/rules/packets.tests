import ./petals { Bloom }

test "every garden has all three breaks, in one to three packets each" (seed: u32) {
  var rng = random.new(seed)
  breaks = deal(edit rng)
  for kind in Break.all { expect 1 <= breaks.count(it => it == kind) <= 3 }
}

test "two packets with different breaks make purple, and half of Frost's are blue" (seed: u32) {
  var rng = random.new(seed)
  pod = Pod.random(edit rng)
  for mother in Packet.all {
    for father in Packet.all.filter(it => it != mother) {
      blooms = List.filled_by(
        16,
        pot => petals.bloom(pod.seed(mother.genome(:first), father.genome(:third), pot)),
      )
      blues = if mother == :frost or father == :frost { 8 } else { 0 }
      expect blooms.count(it => it == Bloom.plain(:blue)) == blues
      expect blooms.count(it => it == Bloom.plain(:purple)) == 16 - blues
    }
  }
}
