import test_tabs { BrowserTab, css }
import ../playing { NoLayout, grow, open_known_garden }
import ./steady { Layout }

with test_tabs, Layout = NoLayout {}

fn says(tab: BrowserTab, words: Str) -> Bool { tab.has_text(css(".guide"), words) }

test "the guide leads a newcomer from the first touch to the second generation" {
  tab = open_known_garden()
  expect says(tab, "Touch the flower on any packet")
  tab.click("Take pollen from Crane")
  expect says(tab, "Crane's packet says, “Found in a bed of crimsons.”")
  tab.click("Pollinate Moon")
  expect says(tab, "Water them.")
  tab.press("enter")
  expect says(tab, "Give each a cane")
  tab.press("enter")
  expect says(tab, "Still white.")

  grow(tab, "Moon", "Shell")
  expect says(tab, "Something new for the fence!")
  grow(tab, "Moon", "Vega")
  expect says(tab, "still wants the purple from cross 2.")
  tab.click("Show cross 2: Moon × Shell")
  tab.click("Keep pot 1")
  expect says(tab, "Touch one twice")
  grow(tab, "Aoi", "Moon")
  expect says(tab, "13 posts are still bare.")
}

test "the guide's button fetches the tray that has a wanted look" {
  tab = open_known_garden()
  grow(tab, "Moon", "Crane")
  grow(tab, "Moon", "Shell")
  expect not tab.is_visible("Fetch that tray")
  grow(tab, "Moon", "Vega")
  tab.press_in("Fetch that tray", "enter")
  expect tab.is_visible("Cross 2: Moon × Shell") and tab.is_focused(css("#bench"))
  expect says(tab, "Something new for the fence!") and not tab.is_visible("Fetch that tray")
}
