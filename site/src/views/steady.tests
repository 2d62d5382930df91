import test_tabs { BrowserTab, css, wait }
import ../playing { card, open_garden }
import ../rules/breeder { fill_the_fence, finish_the_notebook }
import ../rules/helpers { family_garden, known_garden }

with test_tabs

// Presses a card twice without moving the pointer, and expects it to stay where it was.
fn press_twice(tab: BrowserTab, name: Str) {
  tab.point_at(css(card(name)), 30, 30)
  wait(1s)
  top = tab.bounding_box(css(card(name))).y
  tab.pointer_down()
  tab.pointer_up()
  expect tab.is_visible(css(".forecast"))
  expect (tab.bounding_box(css(card(name))).y - top).abs() <= 1.0
  tab.pointer_down()
  tab.pointer_up()
}

test "a flower stays under the brush as the forecasts appear, so a second press selfs it" {
  set_time_limit(120s)
  (width, height) = each((1400, 1200), (360, 700))
  (crosses, name) = each((0, "Vega"), (2, "Aoi"), (7, "Ume"), (7, "Aoi"))
  tab = open_garden(family_garden(crosses))
  tab.resize(width, height)
  press_twice(tab, name)
  expect tab.texts(css("#bench-title")) == ["Cross {crosses + 1}: {name} × {name}"]
}

test "so does one that's far down a long shelf" {
  set_time_limit(120s)
  var garden = known_garden()
  fill_the_fence(edit garden)
  finish_the_notebook(edit garden)
  name = each("Oto", "Hana")
  tab = open_garden(garden)
  press_twice(tab, name)
  expect tab.has_text(css("#bench-title"), "{name} × {name}")
}

test "holding a flower still doesn't scroll the newest plant out of its list" {
  set_time_limit(120s)
  tab = open_garden(family_garden(7))
  tab.resize(1400, 1200)
  tab.click("Take pollen from Sora")
  tab.press("escape")
  expect tab.bounding_box(css(".homegrown")).y == tab.bounding_box(css("#scroller")).y
}
