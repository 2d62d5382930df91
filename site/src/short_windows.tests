// A dialog that's taller than the window still opens with its heading and its flowers whole.
import test_tabs { BrowserTab, css }
import ./playing { open_by_touch }
import ./rules/helpers { known_garden, lace, moon, raise }

with test_tabs

// Whether all that matches is inside the dialog, and that's inside the window.
fn is_in_sight(tab: BrowserTab, selector: Str, height: Int) -> Bool {
  frame = tab.bounding_box(css("dialog"))
  (top, bottom) = (max(frame.y, 0.0), min(frame.y + frame.height, F64(height)))
  tab.bounding_boxes(css(selector)).all(it => top <= it.y and it.y + it.height <= bottom)
}

test "on a phone held sideways, the close-up and a hint open with their flowers whole" {
  set_time_limit(120s)
  (width, height) = each((844, 390), (667, 375))
  var garden = known_garden()
  raise(edit garden, moon, lace)
  tab = open_by_touch(garden, width, height)

  tab.tap("Pot 3: Purple")
  expect tab.count(css(".close-up .flower")) == 3
  expect is_in_sight(tab, ".close-up :is(h2, .flower)", height)
  tab.tap("Close")
  expect not tab.is_visible(css("dialog"))

  tab.tap("Blue crown: still wanted")
  expect is_in_sight(tab, ".hint > :is(h2, .flower)", height)
  tab.tap("Close")
  expect not tab.is_visible(css("dialog"))
}
