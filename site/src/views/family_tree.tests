import test_tabs { BrowserTab, css }
import ../playing { open_garden, shelf }
import ../rules/helpers {
  aoi, family_garden, frost, hana, keep_with, known_garden, moon, raise, vega,
}
import ../rules/looks
import ../rules/petals { Bloom }

with test_tabs

fn parents(tab: BrowserTab) -> List<Text> { tab.texts(css(".tree > .couple > .branch > button")) }

fn grandparents(tab: BrowserTab, side: Int) -> List<Text> {
  tab.texts(css(".tree > .couple > .branch:nth-child({side}) .couple button"))
}

test "a tree goes back to the grandparents and no further, with what each hides" {
  tab = open_garden(family_garden(5))
  tab.click("Open Sora's page")
  expect tab.texts(css(".itself")) == ["Sora hides pink rim"]
  expect parents(tab) == ["Momo hides purple", "Hana hides ?"]
  expect grandparents(tab, 1) == ["Kiku hides pink", "Kiku hides pink"]
  expect grandparents(tab, 2) == ["Aoi hides rim", "Aoi hides rim"]
}

test "a packet has no ancestors, on its own page or in a tree" {
  tab = open_garden(family_garden(7))
  tab.click("Open Ume's page")
  expect parents(tab) == ["Frost hides purple", "Hana hides ?"]
  expect grandparents(tab, 1).is_empty() and grandparents(tab, 2).size == 2
  tab.click("Aoi, its father's mother")
  expect parents(tab) == ["Moon hides purple", "Lace hides purple rim"]
  tab.click("Moon, its mother")
  expect tab.is_visible("Moon came in a packet, so it has no ancestors here.")
  expect not tab.is_visible(css(".tree"))
}

test "a relative that was put away has a page, which puts it back on the shelf" {
  tab = open_garden(family_garden(5))
  tab.click("Put away Hana")
  tab.click("Open Sora's page")
  expect not tab.is_visible("Put back on the shelf")
  tab.press_in("Hana, its father", "enter")
  expect tab.texts(css(".plant-page h2")) == ["Hana"] and tab.is_focused(css(".plant-page header"))
  tab.press_in("Put back on the shelf", "enter")
  expect not tab.is_visible("Put back on the shelf") and tab.is_focused(css(".plant-page header"))
  tab.press("escape")
  expect shelf(tab) == ["Sora", "Momo", "Kiku", "Hana", "Aoi"]
  expect tab.is_focused("Open Sora's page")
}

test "what a plant hides stays clear of the sides of its own box" {
  set_time_limit(120s)
  var garden = known_garden()
  raise(edit garden, vega, frost)
  _ = keep_with(edit garden, Bloom.plain(:purple))
  raise(edit garden, aoi, aoi)
  _ = keep_with(edit garden, looks.star(:purple))
  raise(edit garden, hana, moon)
  _ = keep_with(edit garden, Bloom.plain(:amber))
  tab = open_garden(garden)
  tab.click("Open Kiku's page")
  expect tab.texts(css(".itself")) == ["Kiku hides purple star"]
  for width in [1280, 340] {
    tab.resize(width, 800)
    box = tab.bounding_box(css(".itself"))
    for word in tab.bounding_boxes(css(".itself .hides > span")) {
      expect word.x - box.x >= 8.0 and box.x + box.width - word.x - word.width >= 8.0
    }
  }
}
