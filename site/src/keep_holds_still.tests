// A second press in the same place has to undo the first, and not keep some other pot.
import json
import test_tabs { BoundingBox, BrowserTab, css, open_blank_tab, wait }
import ./playing { saved_garden }
import ./rules/garden { Garden }
import ./rules/helpers { keep, known_garden, lace, moon, raise, sprout, stake_all }

with test_tabs

fn open_by_touch(garden: Garden, width: Int, height: Int) -> BrowserTab {
  tab = open_blank_tab()
  tab.add_touch_screen()
  tab.resize(width, height)
  tab.store(:local, "garden", json.encode(garden))
  tab.visit("/")
  tab
}

// Scrolls the page until the target's top is this far down the screen, or as near as it goes.
fn bring_to(tab: BrowserTab, target: Str, y: F64) {
  tab.scroll_by(css(".guide"), 0, tab.bounding_box(target).y - y)
}

// Taps the middle of a place on the screen, whatever is there now, and lets the page settle.
fn tap_spot(tab: BrowserTab, spot: BoundingBox) {
  page = tab.bounding_box(css(".page"))
  tab.finger_down(css(".page"), spot.x + spot.width / 2.0, spot.y + spot.height / 2.0 - page.y)
  tab.finger_up()
  wait(1s)
}

// Each kept plant's pot, counting from 1, and whether it's on the shelf.
fn kept_pots(tab: BrowserTab) -> List<(Int, Bool)> {
  saved_garden(tab).kept_plants().map(it => (Int(it.origin.seedling.pot) + 1, it.is_on_shelf))
}

test "on a phone, three taps on one spot keep a pot, put it away and bring it back" {
  set_time_limit(120s)
  var garden = known_garden()
  sprout(edit garden, moon, lace)
  for pot in [2, 6] { garden.tend(pot, :stake) }
  if each(true, false) { stake_all(edit garden) }

  tab = open_by_touch(garden, 390, 844)
  bring_to(tab, css("#bench"), 300.0)
  expect (tab.bounding_box(css("#bench")).y - 300.0).abs() <= 1.0
  spot = tab.bounding_box("Keep pot 7")
  for is_on_shelf in [true, false, true] {
    tap_spot(tab, spot)
    expect kept_pots(tab) == [(7, is_on_shelf)]
  }
}

// The known garden with this many plants kept, and one more tray in bloom.
fn garden_with_plants(count: Int) -> Garden {
  var garden = known_garden()
  for at in 0..count {
    if at % 16 == 0 { raise(edit garden, moon, lace) }
    _ = keep(edit garden, at % 16)
  }

  raise(edit garden, moon, lace)
  garden
}

test "a long name moves no pot" {
  set_time_limit(120s)
  tab = open_by_touch(garden_with_plants(90), 768, 1024)
  places = tab.bounding_boxes(css(".pot"))
  expect places[7].y == places[0].y
  tap_spot(tab, tab.bounding_box("Keep pot 3"))
  expect tab.texts("Keep pot 3") == ["Midori 2"] and tab.bounding_boxes(css(".pot")) == places
}
