const carrier = Genome { from_mother: 0xff, from_father: 0 }

test "each coin picks one of its own parent's two copies" {
  mother = Genome { from_mother: 0b1111_0000, from_father: 0b1100_1100 }
  child = seed(mother, carrier, Tosses { mother: 0b1010_1010, father: 0b0000_0110 })
  expect child == Genome { from_mother: 0b1110_0100, from_father: 0b0000_0110 }
}

test "two carriers of two breaks have nine working seeds in sixteen" {
  var working = 0
  for toss in 0..16 {
    child = seed(carrier, carrier, Tosses { mother: u8(toss / 4), father: u8(toss % 4) })
    if child.has_dominant(:green) and child.has_dominant(:amber) { working += 1 }
  }

  expect working == 9
}

test "a parent can't give a copy that it doesn't have" {
  parent = Genome { from_mother: 0b011, from_father: 0b001 }
  expect parent.could_give(0b011) and parent.could_give(0b001)
  expect not parent.could_give(0b101)
  expect not parent.could_give(0b010)
}
