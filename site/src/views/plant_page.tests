import json
import test_tabs { BrowserTab, css, wait }
import ../playing { NoLayout, keep_third_pot_early, open_garden, open_known_garden, pollinate }
import ../rules/helpers { aoi, family_garden, keep_with, kiku, known_garden, raise }
import ../rules/petals { Bloom }
import ./steady { Layout }

with test_tabs, Layout = NoLayout {}

fn proofs(tab: BrowserTab) -> List<Text> { tab.texts(css(".proofs li")) }

test "a page says which cross first proved each hidden trait, and how" {
  tab = open_garden(family_garden(6))
  tab.click("Open Sora's page")
  expect tab.texts(css(".plant-page :is(h2, .look)")) == ["Sora", "Purple"]
  expect proofs(tab) == [
    "pink came from its parent Momo, in cross 5, Momo × Hana",
    "rim came from its parent Hana, in cross 5, Momo × Hana",
  ]

  expect tab.is_visible("Sora may carry more than this.")
  tab.click("Close")
  tab.click("Open Lace's page")
  expect proofs(tab) == [
    "purple showed in a seedling, in cross 1, Moon × Lace",
    "rim showed in a seedling, in cross 6, Lace × Hana",
  ]
}

test "a page names both parents if both showed a trait, and a selfed parent once" {
  var garden = family_garden(4)
  raise(edit garden, aoi, kiku)
  _ = keep_with(edit garden, Bloom.plain(:amber))
  tab = open_garden(garden)
  tab.click("Open Sora's page")
  expect proofs(tab) == ["purple came from its parents Aoi and Kiku, in cross 5, Aoi × Kiku"]
  tab.click("Close")
  tab.click("Open Momo's page")
  expect proofs(tab) == ["purple came from its parent Kiku, in cross 4, Kiku × Kiku"]
}

test "a page with nothing on it says so" {
  tab = open_known_garden()
  tab.click("Open Vega's page")
  expect tab.is_visible("Nothing is proved yet, but Vega may carry more than it shows.")
  expect tab.is_visible("Vega hasn't been a parent yet.")
}

test "a page lists the crosses that its plant was a parent in, on either side" {
  tab = open_garden(family_garden(6))
  (name, second) = each(("Moon", "Cross 3, Moon × Shell"), ("Lace", "Cross 6, Lace × Hana"))
  tab.click("Open {name}'s page")
  expect tab.texts(css(".own-crosses button")) == ["Cross 1, Moon × Lace", second]
  expect tab.attribute(css(".own-crosses li:first-child .blooms"), "aria-label") == "16 Purple"
}

test "a page doesn't list a growing cross, even if a plant was kept from it" {
  tab = open_known_garden()
  keep_third_pot_early(tab, "Moon", "Lace")
  name = each("Moon", "Lace")
  tab.click("Open {name}'s page")
  expect tab.is_visible("{name} hasn't been a parent in a finished cross yet.")
  tab.click("Close")
  tab.click("Stake them all")
  tab.click("Open {name}'s page")
  expect tab.texts(css(".own-crosses button")) == ["Cross 1, Moon × Lace"]
}

test "pressing a cross brings its tray to the bench, unless one is growing there" {
  tab = open_garden(family_garden(5))
  tab.click("Open Moon's page")
  tab.click("Cross 3, Moon × Shell")
  expect tab.is_visible("Cross 3: Moon × Shell") and not tab.is_visible(css(".plant-page"))
  expect tab.is_focused(css("#bench"))

  pollinate(tab, "Vega", "Crane")
  tab.click("Open Moon's page")
  tab.click("Cross 3, Moon × Shell")
  expect tab.has_text(css(".toast"), "The tray is full.") and tab.is_visible(css(".plant-page"))
  expect tab.texts(css("#bench-title")) == ["Cross 6: Vega × Crane"]
}

test "opening and closing a page by keyboard leaves the brush alone" {
  tab = open_garden(family_garden(1))
  has_pollen = each(false, true)
  if has_pollen { tab.click("Take pollen from Moon") }
  tab.press_in("Open Aoi's page", "enter")
  expect tab.is_focused(css(".plant-page header"))
  tab.press("escape")
  expect not tab.is_visible(css(".plant-page")) and tab.is_focused("Open Aoi's page")
  expect tab.texts(css(".giving b")) == if has_pollen { ["Moon"] } else { [] }
  expect tab.texts(css("#bench-title")) == ["Cross 1: Moon × Lace"]
}

test "a page closes when another tab starts over, and stays closed" {
  tab = open_garden(family_garden(5))
  tab.click("Open Sora's page")
  for garden in [known_garden(), family_garden(5)] {
    tab.store(:local, "garden", json.encode(garden))
    expect not tab.is_visible(css(".plant-page"))
  }
}

test "the book on a card says what it opens" {
  tab = open_known_garden()
  tab.hover("Open Moon's page")
  wait(1s)
  expect tab.is_visible("Family and crosses")
}
