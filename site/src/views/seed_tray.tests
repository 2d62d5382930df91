import random
import test_tabs { BoundingBox, BrowserTab, css }
import ../playing { NoLayout, open_by_touch, open_known_garden, pollinate, saved_garden }
import ../rules/helpers { known_garden, lace, moon, sprout }
import ./steady { Layout }

with test_tabs, Layout = NoLayout {}

const outside = css("#bench-title")

fn pot_at(pot: Pot) -> Text { css(".tray li:nth-child({pot + 1}) .pot") }

fn open_sown_tray() -> BrowserTab {
  tab = open_known_garden()
  pollinate(tab, "Moon", "Shell")
  tab
}

// Presses the mouse's button on the first place, and lets go of it on the last.
fn drag_over(tab: BrowserTab, places: [Text]) {
  tab.hover(places[0])
  tab.pointer_down()
  for place in places[1..] { tab.hover(place) }

  tab.pointer_up()
}

test "a sweep that ends on its first pot doesn't press that pot too" {
  tab = open_sown_tray()
  drag_over(tab, [0, 1, 0].map(pot_at))
  expect tab.is_visible("Stake pot 1") and tab.is_visible("Stake pot 2")
  drag_over(tab, [0, 1, 0].map(pot_at))
  expect tab.is_visible("Pot 1: Purple") and not tab.is_visible(css(".close-up"))
}

test "a sweep that's let go outside the tray is over" {
  tab = open_sown_tray()
  drag_over(tab, [pot_at(0), outside])
  drag_over(tab, [css(".heading p"), pot_at(4)])
  expect tab.is_visible("Stake pot 1") and tab.is_visible("Water pot 5")
}

test "a tap does one chore, even after a sweep that was let go outside the tray" {
  tab = open_sown_tray()
  drag_over(tab, [pot_at(0), outside])
  tab.tap(pot_at(4))
  expect tab.is_visible("Stake pot 5")
}

test "a sweep works while selected text reaches into the tray" {
  tab = open_sown_tray()
  drag_over(tab, [outside, pot_at(6)])
  drag_over(tab, [3, 4, 7].map(pot_at))
  expect tab.has_text(css(".chores"), "13 of 16 to go.")
}

// A test's tab can't drag with any other button, so this asks the function that decides.
test "only the main button of a mouse or a pen begins a sweep" {
  expect chore_of_sweep(:sown, PointerEvent { pen: each(false, true) }) == :water
  expect chore_of_sweep(:sown, PointerEvent { button: each(1, 2, 3, 4, 5) }) is none
  expect chore_of_sweep(:sown, PointerEvent { touch: true }) is none
}

test "whatever came before, a gesture does just the chore that its first pot needed" {
  set_time_limit(120s)
  var rng = random.new(each(0..4))
  var pots = [Growth.sown; 16]
  tab = open_sown_tray()
  for _ in 0..12 {
    // The gestures keep to eight pots, so that they often meet. Any other place is outside.
    first = rng.below(10)
    var path: List<Int> = [first]
    match if first < 8 { rng.below(5) } else { 4 } {
      0 => tab.tap(pot_at(first))
      1 => tab.press_in(pot_at(first), "enter")
      else => {
        path += List.filled_by(rng.below(3), _ => rng.below(10))
        path.push([first, 8, rng.below(8)][rng.below(3)])
        drag_over(tab, path.map(at => if at < 8 { pot_at(at) } else { outside }))
      }
    }

    needy = if first < 8 { pots[first] } else { Growth.blooming }
    for at in path {
      if at < 8 and pots[at] == needy {
        pots[at] = if needy == :sown { :sprouted } else { :blooming }
      }
    }

    expect saved_garden(tab).sowing?.tray.pots == pots
    is_close_up_wanted = first < 8 and needy == :blooming and path.last() == first
    expect tab.is_visible(css(".close-up")) == is_close_up_wanted
    if is_close_up_wanted { tab.click("Close") }
  }
}

fn pot_places(tab: BrowserTab) -> List<BoundingBox> { tab.bounding_boxes(css(".pot")) }

test "a sweep along a row stakes each pot and keeps none, and no pot moves as the buttons appear" {
  set_time_limit(120s)
  tab = open_sown_tray()
  tab.click("Water them all")
  tab.hover(pot_at(0))
  places = pot_places(tab)
  drag_over(tab, List.filled_by(8, pot => pot_at(pot)))
  expect tab.count(css(".keep")) == 8 and pot_places(tab) == places

  // This one strays over the buttons, and is let go on one.
  drag_over(tab, [pot_at(8), "Keep pot 2", pot_at(9), pot_at(10), "Keep pot 9"])
  expect tab.count(css(".keep")) == 11 and pot_places(tab) == places
  expect saved_garden(tab).kept_plants().is_empty()
}

test "no pot moves as they're staked by finger on a phone" {
  set_time_limit(120s)
  var garden = known_garden()
  sprout(edit garden, moon, lace)
  tab = open_by_touch(garden, each(340, 390), 800)
  tab.focus(pot_at(7))
  places = pot_places(tab)
  for pot in 0..16 {
    tab.tap(pot_at(pot))
    expect tab.count(css(".keep")) == pot + 1 and pot_places(tab) == places
  }

  expect saved_garden(tab).kept_plants().is_empty()
}
