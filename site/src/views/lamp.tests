import test_tabs { css }
import ../playing { grow, open_garden, tally, white }
import ../rules/garden { Garden }
import ../rules/helpers { crane, frost, keep_with, known_garden, lace, moon, raise, shell, vega }
import ../rules/petals { Bloom }

with test_tabs

fn nearly_sorted() -> Garden {
  var garden = known_garden()
  for (mother, father) in [
    (moon, crane),
    (shell, lace),
    (moon, frost),
    (shell, frost),
    (moon, shell),
  ] {
    raise(edit garden, mother, father)
  }

  garden
}

test "the lamp comes once the packets are sorted, and only then do whites differ" {
  tab = open_garden(nearly_sorted())
  expect not tab.is_visible("Moth lamp")
  expect tab.count(css(`.stage .tip[fill="` + white + `"]`)) == 3

  grow(tab, "Vega", "Moon")
  expect tally(tab) == ["16 White"] and tab.has_text(css(".guide"), "lends you her moth lamp")
  tab.click("Moth lamp")
  expect tally(tab) == ["16 Amber glow"] and tab.is_visible("Pot 1: Amber glow")
  expect tab.count(css(`.tray .tip[fill="#ffcd57"]`)) == 16
  expect tab.count(css(`.packets .tip[fill="#ffcd57"]`)) == 3
  tab.click("Moth lamp")
  expect tally(tab) == ["16 White"]
}

test "a white whose seedlings glow differently puts two breaks in order" {
  var garden = nearly_sorted()
  hybrid = keep_with(edit garden, Bloom.plain(:purple))
  raise(edit garden, hybrid, hybrid, luck: 4)  // Its first amber hides the icy break too.
  amber = keep_with(edit garden, Bloom.plain(:amber))
  raise(edit garden, amber, amber, luck: 2)
  tab = open_garden(garden)
  expect not tab.has_text(css(".notebook"), "2 clues")

  grow(tab, "Vega", "Moon")
  tab.click("2 clues to the order")
  expect tab.has_text(css(".clues"), "Icy glow comes before amber glow. In cross 7,")
}
