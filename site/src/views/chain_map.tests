import test_tabs { css }
import ../playing { open_garden }
import ../rules/helpers { crane, frost, keep_with, known_garden, raise }

with test_tabs

test "the map leaves an order open until a cross settles it" {
  var garden = known_garden()
  expect open_garden(garden).count(css(".stage")) == 0

  raise(edit garden, crane, frost)
  tab = open_garden(garden)
  expect tab.texts(css(".stage")) == ["A B order?", "Purple Blue order?"]
  expect tab.has_text(css(".next-step"), "Which color comes first?")

  (blue, purple) =
    (keep_with(edit garden, Bloom.plain(:blue)), keep_with(edit garden, Bloom.plain(:purple)))
  raise(edit garden, blue, blue)
  raise(edit garden, purple, purple, luck: 2)  // Not every pod has a crimson, but this one does.
  later = open_garden(garden)
  expect later.texts(css(".stage")) == ["A B order?", "Crimson", "Purple", "Blue"]
  expect later.has_text(css(".next-step"), "5 of 7 pigments found.")
  later.click("2 clues to the order")
  expect later.texts(css(".clues li")).last()
    == "Crimson comes before purple. In cross 3, both parents showed purple, and a seedling stopped at crimson."
}
