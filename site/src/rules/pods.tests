import ./petals

test "over many pods, each pot has Mendel's odds of nine colored to seven white" {
  hybrid = Genome { from_mother: 0b1111_1110, from_father: 0b1111_1101 }
  var rng = random.new(1), colored = [0; 16]
  for _ in 0..1600 {
    pod = Pod.random(edit rng)
    for pot in 0..16 {
      if not petals.bloom(pod.seed(hybrid, hybrid, pot)).is_white() { colored[pot] += 1 }
    }
  }

  // The mean is 900, and these limits are four standard deviations from it.
  expect colored.all(count => 820 < count < 980)
}

// Each copy that this plant gives shows which way its coin fell.
const carrier = Genome { from_mother: 0xff, from_father: 0 }

test "every gene in every pot has Mendel's odds of one to two to one" {
  var rng = random.new(2), counts = [[[0; 3]; 8]; 16]
  for _ in 0..1600 {
    pod = Pod.random(edit rng)
    for pot in 0..16 {
      seed = pod.seed(carrier, carrier, pot)
      for gene in Gene.all {
        dominant = [seed.from_mother, seed.from_father].count(it => genes.is_dominant(it, gene))
        counts[pot][Int(gene)][dominant] += 1
      }
    }
  }

  // The means are 400, 800 and 400, and these limits are about five standard deviations away.
  for pot in counts {
    for [neither, one, both] in pot {
      expect 315 < neither < 485 and 700 < one < 900 and 315 < both < 485
    }
  }
}

test "no coin in a pod follows another, whichever parent, gene or pair it's for" {
  // Each of the 128 coins has a bit for how it fell in each of 1,600 pods.
  var rng = random.new(3), falls = List.filled(128, [u64(0); 25])
  for trial in 0..1600 {
    pod = Pod.random(edit rng)
    for coin in 0..128 {
      seed = pod.seed(carrier, carrier, coin / 16)
      copies = if coin % 16 < 8 { seed.from_mother } else { seed.from_father }
      if genes.is_dominant(copies, Gene.all[coin % 8]) {
        falls[coin][trial / 64] |= u64(1) << (trial % 64)
      }
    }
  }

  for a in 0..128 {
    for b in 0..a {
      var differences = 0
      for word in 0..25 {
        differences += (falls[a][word] ^ falls[b][word]).count_ones()
      }

      expect 700 < differences < 900
    }
  }
}
