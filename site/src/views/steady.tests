// A second press in the same place has to be on the same card, or on the same pot's Keep.
import random
import test_tabs { BoundingBox, BrowserTab, css, wait }
import ../playing { card, grow, open_by_touch, open_garden, saved_garden }
import ../rules/breeder { finished_garden }
import ../rules/garden { Garden }
import ../rules/helpers { family_garden, keep, known_garden, lace, moon, raise, sprout, stake_all }

with test_tabs

// Presses a card twice without moving the pointer, and expects it to stay where it was.
fn press_twice(tab: BrowserTab, name: Str) {
  tab.point_at(css(card(name)), 30, 30)
  wait(1s)
  top = tab.bounding_box(css(card(name))).y
  tab.pointer_down()
  tab.pointer_up()
  expect tab.is_visible(css(".forecast"))
  expect (tab.bounding_box(css(card(name))).y - top).abs() <= 1.0
  tab.pointer_down()
  tab.pointer_up()
}

test "a flower stays under the brush as the forecasts appear, so a second press selfs it" {
  set_time_limit(120s)
  (width, height) = each((1400, 1200), (360, 700))
  (crosses, name) = each((0, "Vega"), (2, "Aoi"), (7, "Ume"), (7, "Aoi"))
  tab = open_garden(family_garden(crosses))
  tab.resize(width, height)
  press_twice(tab, name)
  expect tab.texts(css("#bench-title")) == ["Cross {crosses + 1}: {name} × {name}"]
}

test "so does one that's far down a long shelf" {
  set_time_limit(120s)
  name = each("Oto", "Hana")
  tab = open_garden(finished_garden())
  press_twice(tab, name)
  expect tab.has_text(css("#bench-title"), "{name} × {name}")
}

test "holding a flower still doesn't scroll the newest plant out of its list" {
  set_time_limit(120s)
  tab = open_garden(family_garden(7))
  tab.resize(1400, 1200)
  tab.click("Take pollen from Sora")
  tab.press("escape")
  expect tab.bounding_box(css(".homegrown")).y == tab.bounding_box(css("#scroller")).y
}

// Scrolls the page until the target's top is this far down the screen, or as near as it goes.
fn bring_to(tab: BrowserTab, target: Str, y: F64) {
  tab.scroll_by(css(".guide"), 0, tab.bounding_box(target).y - y)
}

// Taps the middle of a place on the screen, whatever is there now, and lets the page settle.
fn tap_spot(tab: BrowserTab, spot: BoundingBox) {
  page = tab.bounding_box(css(".page"))
  tab.finger_down(css(".page"), spot.x + spot.width / 2.0, spot.y + spot.height / 2.0 - page.y)
  tab.finger_up()
  wait(1s)
}

// Each kept plant's pot, counting from 1, and whether it's on the shelf.
fn kept_pots(tab: BrowserTab) -> List<(Int, Bool)> {
  saved_garden(tab).kept_plants().map(it => (Int(it.origin.seedling.pot) + 1, it.is_on_shelf))
}

test "on a phone, three taps on one spot keep a pot, put it away and bring it back" {
  set_time_limit(120s)
  var garden = known_garden()
  sprout(edit garden, moon, lace)
  for pot in [2, 6] { garden.tend(pot, :stake) }
  if each(true, false) { stake_all(edit garden) }

  tab = open_by_touch(garden, 390, 844)
  bring_to(tab, css("#bench"), 300.0)
  expect (tab.bounding_box(css("#bench")).y - 300.0).abs() <= 1.0
  spot = tab.bounding_box("Keep pot 7")
  for is_on_shelf in [true, false, true] {
    tap_spot(tab, spot)
    expect kept_pots(tab) == [(7, is_on_shelf)]
  }
}

// The known garden with this many plants kept, and one more tray in bloom.
fn garden_with_plants(count: Int) -> Garden {
  var garden = known_garden()
  for at in 0..count {
    if at % 16 == 0 { raise(edit garden, moon, lace) }
    _ = keep(edit garden, at % 16)
  }

  raise(edit garden, moon, lace)
  garden
}

test "a long name moves no pot" {
  set_time_limit(120s)
  tab = open_by_touch(garden_with_plants(90), 768, 1024)
  places = tab.bounding_boxes(css(".pot"))
  expect places[7].y == places[0].y
  tap_spot(tab, tab.bounding_box("Keep pot 3"))
  expect tab.texts("Keep pot 3") == ["Midori 2"] and tab.bounding_boxes(css(".pot")) == places
}

fn is_near(a: BoundingBox, b: BoundingBox) -> Bool {
  (a.x - b.x).abs() <= 1.0 and (a.y - b.y).abs() <= 1.0
}

// The tall window shows the tray with the page at its top, and the wide one with the page at its
// foot, where there's no scrolling any further.
test "wherever the page is scrolled, a Keep moves no pot, and keeps or puts away just its own" {
  set_time_limit(3m)
  (width, height) = each((320, 568), (700, 1500), (844, 390), (1280, 800))
  var rng = random.new(width)
  var expected = List<(Int, Bool)>()
  tab = open_by_touch(garden_with_plants(0), width, height)

  // Each pot is pressed twice or more, so the shelf fills, empties and fills again.
  for pot in [7, 7, 7, 2, 12, 5, 12, 2, 5, 7, 2, 12] {
    // Putting a plant away with its pollen on the brush takes every forecast off the shelf too.
    if pot == 5 and expected.has((5, true)) { tab.tap("Take pollen from Momo") }

    button = "Keep pot {pot}"
    bring_to(tab, button, if rng.chance(0.5) { 100.0 } else { F64(height - 40) })
    (spot, pots) = (tab.bounding_box(button), tab.bounding_boxes(css(".pot")))
    tap_spot(tab, spot)

    if expected.find_where(it => it.0 == pot) is some(at) {
      expected[at] = (pot, not expected[at].1)
    } else {
      expected.push((pot, true))
    }

    expect kept_pots(tab) == expected
    expect is_near(tab.bounding_box(button), spot)
    for at, now in tab.bounding_boxes(css(".pot")) { expect is_near(now, pots[at]) }
  }
}

test "no name is too long for its label, or changes its size" {
  set_time_limit(120s)
  tab = open_by_touch(garden_with_plants(each(32, 80)), each(320, 768), 1024)
  places = tab.bounding_boxes(css(".keep"))
  for pot in 1..=16 { tab.tap("Keep pot {pot}") }

  expect not tab.overflows_horizontally(css(".keep"))
  for at, now in tab.bounding_boxes(css(".keep")) {
    expect (now.width, now.height) == (places[at].width, places[at].height)
  }
}

test "the gap that holds a Keep still at the top of the page is gone with its tray" {
  set_time_limit(120s)
  var garden = garden_with_plants(0)
  _ = keep(edit garden, 0)
  tab = open_by_touch(garden, 700, 1500)
  (shelf, spot) = (tab.bounding_box(css(".shelf")), tab.bounding_box("Keep pot 1"))
  tap_spot(tab, spot)
  expect is_near(tab.bounding_box("Keep pot 1"), spot)
  expect tab.bounding_box(css(".shelf")).y > shelf.y + 100.0

  grow(tab, "Moon", "Shell")
  expect tab.bounding_box(css(".shelf")).y - tab.bounding_box(css(".page")).y == shelf.y
}
