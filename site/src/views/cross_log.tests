import test_tabs { css }
import ../playing { NoLayout, grow, open_garden, open_known_garden, pollinate, tally }
import ../rules/helpers { family_garden, keep, moon, raise, sora }
import ./steady { Layout }

with test_tabs, Layout = NoLayout {}

test "the log lists each cross with its blooms, newest first, and can be searched by look" {
  tab = open_known_garden()
  grow(tab, "Moon", "Shell")
  grow(tab, "Vega", "Crane")
  expect tab.texts(css(".log td button")) == ["Vega × Crane", "Moon × Shell"]
  tab.type(css(".log input"), "purple")
  tab.press("enter")
  expect tab.texts(css(".log td button")) == ["Moon × Shell"]
  expect tab.attribute(css(".log .blooms"), "aria-label") == "16 Purple"
  expect tab.texts(css(".log .blooms")) == ["16"]
}

test "an old tray comes back to the bench, until the next cross is sown" {
  tab = open_known_garden()
  grow(tab, "Moon", "Shell")
  grow(tab, "Vega", "Crane")
  tab.click("Show cross 1: Moon × Shell")
  expect tally(tab) == ["16 Purple"]
  tab.click("Keep pot 5")
  expect tab.texts(css(".homegrown .caption")) == ["Aoi Purple Moon × Shell"]

  pollinate(tab, "Lace", "Shell")
  tab.click("Show cross 1: Moon × Shell")
  expect tab.has_text(css(".toast"), "Raise these seedlings first")
  tab.click("Water them all")
  tab.click("Stake them all")
  expect tab.is_visible("Cross 3: Lace × Shell")
}

test "a sorted row brings back its own tray, and a reload forgets both the order and the tray" {
  tab = open_known_garden()
  grow(tab, "Moon", "Lace")
  grow(tab, "Vega", "Crane")
  grow(tab, "Crane", "Shell")
  tab.click(css(".log th button", text: "Parents"))
  expect tab.texts(css(".log td button")) == ["Crane × Shell", "Moon × Lace", "Vega × Crane"]
  tab.click(css(".log tbody tr:nth-child(2) button"))
  expect tab.texts(css("#bench-title")) == ["Cross 1: Moon × Lace"]
  tab.click("Keep pot 5")
  expect tab.texts(css(".homegrown .caption")) == ["Aoi Purple Moon × Lace"]

  tab.reload()
  expect tab.texts(css("#bench-title")) == ["Cross 3: Crane × Shell"]
  expect tab.texts(css(".log td button")) == ["Crane × Shell", "Vega × Crane", "Moon × Lace"]
}

test "each row counts the blooms of its own cross" {
  tab = open_known_garden()
  grow(tab, "Moon", "Crane")
  grow(tab, "Moon", "Frost")
  expect tab.texts(css(".log .blooms span")) == ["8", "8", "16"]
}

test "on a phone, each cross's parents are on one line, and the table still fits" {
  set_time_limit(120s)
  var garden = family_garden(7)
  raise(edit garden, moon, sora)
  for _ in 0..3 {
    raise(edit garden, sora, sora)
    for pot in 0..16 { _ = keep(edit garden, pot) }
  }

  raise(edit garden, :kept(42), :kept(42))
  tab = open_garden(garden)
  expect tab.is_visible("Show cross 8: Moon × Sora")
    and tab.is_visible("Show cross 12: Midori × Midori")
  tab.resize(1400, 800)
  line = tab.bounding_box("Show cross 8: Moon × Sora").height
  for width in [390, 340, 320] {
    tab.resize(width, 800)
    tab.scroll_by(css(".log h2"), 0, 5000)
    expect tab.bounding_boxes(css(".log td button")).all(it => it.height == line)
    expect not tab.overflows_horizontally(css("html, .log, .log div"))
  }
}
