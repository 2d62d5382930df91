import test_tabs { css }
import ../playing { grow, open_known_garden, tally }

with test_tabs

test "kept seedlings stand on the shelf, newest first, and can be crossed" {
  tab = open_known_garden()
  grow(tab, "Moon", "Shell")
  tab.click("Keep pot 2")
  grow(tab, "Vega", "Crane")
  expect tab.attribute("Keep pot 2", "aria-pressed") == "false"
  tab.click("Keep pot 9")
  expect tab.texts(css(".homegrown li")) == ["Hana White Vega × Crane", "Aoi Purple Moon × Shell"]

  // Aoi hides Moon's break, which is Hana's too, and gives it to half of its seeds.
  grow(tab, "Aoi", "Hana")
  expect tally(tab).sorted() == ["8 Purple", "8 White"]
}

test "a plant that's put away leaves the brush too, and comes back under its own name" {
  tab = open_known_garden()
  grow(tab, "Moon", "Shell")
  tab.click("Keep pot 1")
  tab.click("Keep pot 2")
  tab.click("Take pollen from Aoi")
  tab.click("Put away Aoi")
  expect tab.texts(css(".homegrown b")) == ["Hana"] and tab.is_visible("Take pollen from Hana")
  tab.click("Keep pot 1")
  tab.click("Keep pot 2")
  expect tab.texts(css(".homegrown b")) == ["Aoi"]
}

test "a plant that's put away can be found again among its look-alikes" {
  tab = open_known_garden()
  grow(tab, "Moon", "Shell")
  tab.click("Keep pot 11")
  tab.click("Put away Aoi")
  tab.reload()
  tab.click(css(".keep", text: "Aoi"))
  expect tab.texts(css(".homegrown b")) == ["Aoi"]
}

test "putting one plant away leaves another's pollen on the brush" {
  tab = open_known_garden()
  grow(tab, "Moon", "Shell")
  tab.click("Keep pot 1")
  tab.click("Keep pot 2")
  tab.click("Take pollen from Aoi")
  tab.click("Put away Hana")
  expect tab.is_visible("Pollinate Aoi")
}
