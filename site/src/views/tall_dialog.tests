// A dialog that's taller than the window still opens with its heading and its flowers whole.
import test_tabs { BrowserTab, css }
import ../playing { open_by_touch }
import ../rules/helpers { family_garden, known_garden, lace, moon, raise }

with test_tabs

// Whether all that matches is inside the dialog, and that's inside the window.
fn is_in_sight(tab: BrowserTab, selector: Str, height: Int) -> Bool {
  frame = tab.bounding_box(css("dialog"))
  (top, bottom) = (max(frame.y, 0.0), min(frame.y + frame.height, F64(height)))
  tab.bounding_boxes(css(selector)).all(it => top <= it.y and it.y + it.height <= bottom)
}

test "on a phone held sideways, the close-up and a hint open with their flowers whole" {
  set_time_limit(120s)
  (width, height) = each((844, 390), (667, 375))
  var garden = known_garden()
  raise(edit garden, moon, lace)
  tab = open_by_touch(garden, width, height)

  tab.tap("Pot 3: Purple")
  expect tab.count(css(".close-up .flower")) == 3
  expect is_in_sight(tab, ".close-up :is(h2, .flower)", height)
  tab.tap("Close")
  expect not tab.is_visible(css("dialog"))

  tab.tap("Blue crown: still wanted")
  expect is_in_sight(tab, ".hint > :is(h2, .flower)", height)
  tab.tap("Close")
  expect not tab.is_visible(css("dialog"))
}

test "in any short window, each dialog opens at its top, with its own flowers whole" {
  set_time_limit(3m)
  (width, height) = each((320, 480), (568, 260), (932, 430), (1280, 500))
  tab = open_by_touch(family_garden(7), width, height)

  // The three posts have a vine, a pair that can give their look, and neither.
  for (opener, flowers) in [
    (css(".tray li:first-child .pot"), ".close-up .flower"),
    ("Purple rim: on the fence", ".hint > .flower"),
    ("Blue rim: still wanted", ".hint > .flower"),
    ("Crimson crown: still wanted", ".hint > .flower"),
    ("Open Sora's page", ".portrait .flower"),
  ] {
    tab.tap(opener)
    expect is_in_sight(tab, "dialog h2, {flowers}", height)
    tab.tap("Close")
    expect not tab.is_visible(css("dialog"))
  }
}
