import test_tabs { css }
import ../playing { NoLayout, grow, open_known_garden, pollinate, tally }
import ./steady { Layout }

with test_tabs, Layout = NoLayout {}

test "the log lists each cross with its blooms, newest first, and can be searched by look" {
  tab = open_known_garden()
  grow(tab, "Moon", "Shell")
  grow(tab, "Vega", "Crane")
  expect tab.texts(css(".log td button")) == ["Vega × Crane", "Moon × Shell"]
  tab.type(css(".log input"), "purple")
  tab.press("enter")
  expect tab.texts(css(".log td button")) == ["Moon × Shell"]
  expect tab.attribute(css(".log .blooms"), "aria-label") == "16 Purple"
  expect tab.texts(css(".log .blooms")) == ["16"]
}

test "an old tray comes back to the bench, until the next cross is sown" {
  tab = open_known_garden()
  grow(tab, "Moon", "Shell")
  grow(tab, "Vega", "Crane")
  tab.click("Show cross 1: Moon × Shell")
  expect tally(tab) == ["16 Purple"]
  tab.click("Keep pot 5")
  expect tab.texts(css(".homegrown .caption")) == ["Aoi Purple Moon × Shell"]

  pollinate(tab, "Lace", "Shell")
  tab.click("Show cross 1: Moon × Shell")
  expect tab.has_text(css(".toast"), "Raise these seedlings first")
  tab.click("Water them all")
  tab.click("Stake them all")
  expect tab.is_visible("Cross 3: Lace × Shell")
}

test "each row counts the blooms of its own cross" {
  tab = open_known_garden()
  grow(tab, "Moon", "Crane")
  grow(tab, "Moon", "Frost")
  expect tab.texts(css(".log .blooms span")) == ["8", "8", "16"]
}
