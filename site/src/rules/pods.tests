import ./petals

test "over many pods, each pot has Mendel's odds of nine colored to seven white" {
  hybrid = Genome { from_mother: 0b1111_1110, from_father: 0b1111_1101 }
  var rng = random.new(1), colored = [0; 16]
  for _ in 0..1600 {
    pod = Pod.random(edit rng)
    for pot in 0..16 {
      if not petals.bloom(pod.seed(hybrid, hybrid, pot)).is_white() { colored[pot] += 1 }
    }
  }

  // The mean is 900, and these limits are four standard deviations from it.
  expect colored.all(count => 820 < count < 980)
}
