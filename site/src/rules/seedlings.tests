const growing = Seedling(2, 5)
const tipped = Seedling(2, 5).after_tipping_out(7)

test "a seedling's tray is growing until one more cross has finished, unless it's tipped out" {
  expect growing.source(1) is none and tipped.source(1) is none
  expect growing.source(2) == :growing and growing.source(3) == :finished(2)
  expect tipped.source(each(2, 3)) == :tipped_out(7)
  expect growing.cross_number() == 2 and tipped.cross_number() is none
}

test "trays are sown in the order of their numbers, and the tipped ones of a number come first" {
  in_order = [Seedling(1, 9), tipped, growing.after_tipping_out(8), growing, Seedling(3, 0)]
  (a, b) = (each(0..5), each(0..5))
  expect in_order[a].is_sown_before(in_order[b]) == (a < b)
}
