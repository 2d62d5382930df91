import test_tabs { css }
import ../playing { NoLayout, grow, open_garden }
import ../rules/breeder { fill_the_fence }
import ../rules/helpers { crane, frost, keep, keep_with, known_garden, lace, raise, shell, vega }
import ./steady { Layout }

with test_tabs, Layout = NoLayout {}

test "the map leaves an order open until a cross settles it" {
  var garden = known_garden()
  expect open_garden(garden).count(css(".stage")) == 0

  raise(edit garden, crane, frost)
  tab = open_garden(garden)
  expect tab.texts(css(".stage")) == ["A B order?", "Purple Blue order?"]
  expect tab.has_text(css(".next-step"), "Which color comes first?")

  (blue, purple) =
    (keep_with(edit garden, Bloom.plain(:blue)), keep_with(edit garden, Bloom.plain(:purple)))
  raise(edit garden, blue, blue)
  raise(edit garden, purple, purple, luck: 2)  // Not every pod has a crimson, but this one does.
  later = open_garden(garden)
  expect later.texts(css(".stage")) == ["A B order?", "Crimson", "Purple", "Blue"]
  expect later.has_text(css(".next-step"), "5 of 7 pigments found.")
  later.click("2 clues to the order")
  expect later.texts(css(".clues li")).last()
    == "Crimson comes before purple. In cross 3, both parents showed purple, and a seedling stopped at crimson."
}

test "a switch is noted only once its pattern has bloomed" {
  (packet, words) = each((lace, "only in the rim."), (vega, "only in the rays."))
  var garden = known_garden()
  raise(edit garden, packet, frost)
  expect open_garden(garden).count(css(".switch-note")) == 0

  hybrid = keep_with(edit garden, Bloom.plain(:purple))
  for luck in 1..=3 { raise(edit garden, hybrid, hybrid, luck: luck) }
  tab = open_garden(garden)
  expect tab.count(css(".switch-note")) == 1 and tab.has_text(css(".switch-note"), words)
}

test "a crown alone shows both switches, and that pink comes before its tips" {
  var garden = known_garden()
  raise(edit garden, vega, lace)
  hybrid = keep(edit garden, 0)
  raise(edit garden, hybrid, hybrid, luck: 46)  // This pod has a crown, but no rim or star.
  patterns = garden.records()[1].blooms.map(looks.pattern)
  expect patterns.has(:crown) and not patterns.has(:rim) and not patterns.has(:star)

  tab = open_garden(garden)
  expect tab.count(css(".switch-note")) == 2
  tab.click("1 clue to the order")
  expect tab.texts(css(".clues li")).has(
    "Pink comes before purple. In cross 2, a flower stopped at pink in its rim, and went on to purple at its tips."
  )
}

test "a crown's clue doesn't say that its white rays are purple" {
  var garden = known_garden()
  raise(edit garden, vega, lace)
  hybrid = keep(edit garden, 0)
  raise(edit garden, hybrid, hybrid, luck: 46)
  pot = garden.records()[1].blooms.find(looks.crown(:purple)) else panic("there's no crown")
  tab = open_garden(garden)
  tab.click("1 clue to the order")
  expect tab.has_text(css(".clues"), "In cross 2,") and not tab.has_text(css(".clues"), "its rays")
  tab.click("Pot {pot + 1}: Purple crown")
  expect tab.texts(css(".portrait"))[1]
    == "Pot {pot + 1} Ground: white Rays: white Rim: pink Tips: purple"
}

test "the regions that a clue names have its two pigments, in every flower that gives one" {
  bloom = looks.wanted.filter(it => looks.pattern(it) is :star | :crown)[each(0..6)]
  clue = Clue { earlier: bloom.rim, later: bloom.tip, reason: :held_back, cross: 0 }
  regions = [
    (" ground", bloom.field),
    (" rays", bloom.ray),
    (" rim", bloom.rim),
    (" tips", bloom.tip),
  ]
  named = regions.filter(((word, _)) => explain(clue).contains(word))
  expect named.map(((_, pigment)) => pigment) == [clue.earlier, clue.later]
}

test "the chain isn't called mapped while its whites are out of order" {
  var garden = known_garden()
  fill_the_fence(edit garden)
  raise(edit garden, shell, frost)
  tab = open_garden(garden)
  expect tab.texts(css(".stage")) == ["A B C order?", "Pink", "Crimson", "Purple", "Blue"]
  expect tab.has_text(css(".next-step"), "By day, the whites look alike.")
  expect tab.has_text(css(".guide"), "Can you finish the notebook's chain too?")

  grow(tab, "Lace", "Shell")
  expect tab.has_text(css(".next-step"), "Which glow comes first?")
}
