import test_tabs { css, open_tab }
import ../playing {
  NoLayout, grow, open_garden, open_known_garden, pollinate, purple, tally, white,
}
import ../rules/helpers { keep, known_garden, lace, moon, raise, shell, vega }
import ./steady { Layout }

with test_tabs, Layout = NoLayout {}

test "two whites make purple or white, and the tally counts what the pots show" {
  tab = open_known_garden()
  grow(tab, "Moon", "Shell")
  expect tab.is_visible("Cross 1: Moon × Shell")
  expect tab.texts(css(".heading p")) == ["Seeds from Moon, pollen from Shell"]
  expect tally(tab) == ["16 Purple"] and tab.count(css(`.tray use[fill="` + purple + `"]`)) == 64

  grow(tab, "Moon", "Crane")
  expect tab.is_visible("Cross 2: Moon × Crane")
  expect tally(tab) == ["16 White"] and tab.count(css(`.tray use[fill="` + white + `"]`)) == 64
}

test "pots can be tended one at a time, and a reload loses none of it" {
  tab = open_known_garden()
  pollinate(tab, "Moon", "Shell")
  tab.click("Water pot 3")
  tab.click("Stake pot 3")
  tab.click("Water pot 16")
  tab.reload()
  expect tab.is_visible("Pot 3: Purple") and tab.is_visible("Stake pot 16")
  expect tab.has_text(css(".chores"), "14 of 16 to go.")
  expect tab.count(css(".tray .tip")) == 1 and tally(tab).is_empty()
}

test "a sweep waters the pots that it passes, once each, until the button is let go" {
  tab = open_known_garden()
  pollinate(tab, "Moon", "Shell")
  tab.hover("Water pot 1")
  tab.pointer_down()
  for pot in [2, 3, 2] { tab.hover(css(".tray li:nth-child({pot}) .pot")) }
  tab.hover(css("#bench-title"))
  tab.pointer_up()
  tab.hover("Water pot 5")
  expect tab.has_text(css(".chores"), "13 of 16 to go.") and tab.count(css(".tray .tip")) == 0
}

test "pollen can be shaken off the brush" {
  tab = open_known_garden()
  tab.click("Take pollen from Moon")
  tab.press("escape")
  tab.click("Take pollen from Lace")
  tab.click("Clean the brush")
  expect tab.is_visible("Take pollen from Moon") and not tab.is_visible(css(".tray"))
}

test "a growing tray has to be finished or tipped out before the next cross" {
  tab = open_known_garden()
  pollinate(tab, "Moon", "Shell")
  tab.click("Take pollen from Lace")
  expect tab.has_text(css(".toast"), "Raise these seedlings first")
  tab.click("Tip out the tray")
  grow(tab, "Lace", "Lace")
  expect tab.is_visible("Cross 1: Lace × Lace")
}

test "two tabs tend the same tray, and it's recorded once" {
  tab = open_known_garden()
  other = open_tab("/")
  other.click("Take pollen from Vega")
  pollinate(tab, "Moon", "Shell")
  expect other.is_visible("Take pollen from Vega")
  other.click("Water them all")
  tab.click("Stake them all")
  expect other.is_visible("Cross 1: Moon × Shell") and tally(other) == ["16 Purple"]
}

test "in a mixed tray, each pot draws its own seed, and keeping it keeps that seed" {
  var garden = known_garden()
  raise(edit garden, vega, lace)
  hybrid = keep(edit garden, 0)
  raise(edit garden, hybrid, hybrid, luck: 2)
  tab = open_garden(garden)
  expect tally(tab).size >= 3
  for pot, bloom in garden.records()[1].blooms {
    tab.click(css(".tray li:nth-child({pot + 1}) .keep"))
    for place in [".tray li:nth-child({pot + 1})", ".homegrown li:first-child"] {
      expect tab.attribute(css("{place} .rim"), "fill") == "{flower.paint(bloom.rim, :daylight)}"
      expect tab.attribute(css("{place} .ray"), "fill") == "{flower.paint(bloom.ray, :daylight)}"
    }
  }
}

test "the verdict tells a selfed white, a tray of look-alikes and a surprise apart" {
  var garden = known_garden()
  raise(edit garden, moon, shell)
  aoi = keep(edit garden, 0)
  (mother, father, words) = each(
    (moon, moon, "All white. Moon can't repair its own break."),
    (aoi, moon, "No surprises here"),
    (aoi, aoi, "Some look like neither parent."),
  )
  raise(edit garden, mother, father)
  expect open_garden(garden).has_text(css(".verdict"), words)
}

test "the heading draws the mother, and then the father" {
  tab = open_known_garden()
  grow(tab, "Moon", "Shell")
  tab.click("Keep pot 1")
  grow(tab, "Aoi", "Lace")
  expect tab.attribute(css(".heading .flower:first-child .tip"), "fill") == purple
  expect tab.attribute(css(".heading .flower:last-child .tip"), "fill") == white
}
