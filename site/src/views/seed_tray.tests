import test_tabs { BrowserTab, css }
import ../playing { open_known_garden, pollinate }

with test_tabs

const outside = css("#bench-title")

fn pot_at(pot: Pot) -> Text { css(".tray li:nth-child({pot + 1}) .pot") }

fn open_sown_tray() -> BrowserTab {
  tab = open_known_garden()
  pollinate(tab, "Moon", "Shell")
  tab
}

// Presses the mouse's button on the first place, and lets go of it on the last.
fn drag_over(tab: BrowserTab, places: [Text]) {
  tab.hover(places[0])
  tab.pointer_down()
  for place in places[1..] { tab.hover(place) }

  tab.pointer_up()
}

test "a sweep that ends on its first pot doesn't press that pot too" {
  tab = open_sown_tray()
  drag_over(tab, [0, 1, 0].map(pot_at))
  expect tab.is_visible("Stake pot 1") and tab.is_visible("Stake pot 2")
  drag_over(tab, [0, 1, 0].map(pot_at))
  expect tab.is_visible("Pot 1: Purple") and not tab.is_visible(css(".close-up"))
}

test "a sweep that's let go outside the tray is over" {
  tab = open_sown_tray()
  drag_over(tab, [pot_at(0), outside])
  drag_over(tab, [css(".heading p"), pot_at(4)])
  expect tab.is_visible("Stake pot 1") and tab.is_visible("Water pot 5")
}

test "a tap does one chore, even after a sweep that was let go outside the tray" {
  tab = open_sown_tray()
  drag_over(tab, [pot_at(0), outside])
  tab.tap(pot_at(4))
  expect tab.is_visible("Stake pot 5")
}
