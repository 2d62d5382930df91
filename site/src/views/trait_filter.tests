import json
import test_tabs { BrowserTab, css, open_tab }
import ../playing { NoLayout, grow, keep_third_pot_early, open_garden, open_known_garden, shelf }
import ../rules/helpers { family_garden, keep, known_garden, raise, shell, vega }
import ./steady { Layout }

with test_tabs, Layout = NoLayout {}

fn toggle(tab: BrowserTab, name: Str) { tab.press_in(css(".toggle", text: name), "enter") }
fn chosen(tab: BrowserTab) -> List<Text> { tab.texts(css(".toggle[aria-pressed=true]")) }

test "the filter leaves the plants that show or hide every chosen trait, and counts the rest" {
  tab = open_garden(family_garden(5))
  expect tab.texts(css(".toggle")) == ["pink", "crimson", "purple", "blue", "rim", "star"]
  toggle(tab, "rim")
  expect shelf(tab) == ["Sora", "Hana", "Aoi"] and tab.is_visible("2 plants are left out.")
  toggle(tab, "pink")
  expect shelf(tab) == ["Sora"] and tab.is_visible("4 plants are left out.")
  toggle(tab, "rim")
  expect shelf(tab) == ["Sora", "Momo", "Kiku"] and chosen(tab) == ["pink"]
  tab.click("Show all")
  expect shelf(tab).size == 5 and chosen(tab).is_empty()
  toggle(tab, "blue")
  expect shelf(tab).is_empty() and tab.is_visible("5 plants are left out.")
  expect tab.count(css(".packets li")) == 6
}

test "the plant whose pollen is on the brush stays, and isn't counted as left out" {
  tab = open_garden(family_garden(5))
  tab.click("Take pollen from Kiku")
  toggle(tab, "rim")
  expect shelf(tab) == ["Sora", "Kiku", "Hana", "Aoi"] and tab.is_visible("1 plant is left out.")
  toggle(tab, "pink")
  expect shelf(tab) == ["Sora", "Kiku"]
  tab.click("Show all")
  toggle(tab, "blue")
  expect shelf(tab) == ["Kiku"] and tab.is_visible("4 plants are left out.")
  tab.click("Clean the brush")
  expect shelf(tab).is_empty()
}

test "a plant that was put away isn't counted, and a blue one passes for blue" {
  tab = open_garden(family_garden(7))
  tab.click("Put away Hana")
  toggle(tab, "blue")
  expect shelf(tab) == ["Ume"] and tab.is_visible("4 plants are left out.")
}

test "the filter outlasts a cross, in this tab or another, but not a reload" {
  tab = open_garden(family_garden(5))
  toggle(tab, "rim")
  grow(tab, "Moon", "Sora")
  grow(open_tab("/"), "Moon", "Vega")
  expect tab.is_visible("Cross 7: Moon × Vega") and chosen(tab) == ["rim"]
  tab.reload()
  expect chosen(tab).is_empty() and shelf(tab).size == 5
}

test "a new garden clears the filter, whichever tab starts over" {
  tab = open_garden(family_garden(5))
  toggle(tab, "blue")
  starter = if each(false, true) { open_tab("/") } else { tab }
  starter.click("New garden")
  starter.click("Start over")
  grow(tab, "Moon", "Moon")
  tab.click("Keep pot 1")
  expect shelf(tab) == ["Aoi"] and chosen(tab).is_empty()
}

test "a tab that wakes to a new garden, which has plants already, has no filter" {
  var garden = known_garden()
  raise(edit garden, vega, shell)
  _ = keep(edit garden, 0)
  tab = open_garden(family_garden(5))
  toggle(tab, "blue")
  tab.store(:local, "garden", json.encode(garden))
  expect shelf(tab) == ["Aoi"] and chosen(tab).is_empty()
}

test "a filter that's set during the first cross outlasts its tray" {
  tab = open_known_garden()
  keep_third_pot_early(tab, "Vega", "Shell")
  toggle(tab, "blue")
  tab.click(each("Stake them all", "Tip out the tray"))
  expect chosen(tab) == ["blue"]
  grow(tab, "Moon", "Lace")
  expect chosen(tab) == ["blue"]
}

test "a new garden clears the filter, though neither garden has finished a cross" {
  tab = open_known_garden()
  keep_third_pot_early(tab, "Vega", "Shell")
  toggle(tab, "blue")
  tab.click("New garden")
  tab.click("Start over")
  keep_third_pot_early(tab, "Moon", "Moon")
  expect shelf(tab) == ["Aoi"] and chosen(tab).is_empty()
}
