// Taking pollen makes the cards taller, and a Keep adds or removes one. Neither may move the button
// that was pressed, since a second press in the same place has to be on the same plant.
import page { Rect }
import ../game
import ../rules/pods { Pot }

// Measuring is a port, so that a test that isn't about layout can stay in the simulated browser.
pub port Layout {
  box_of(selector: Str) -> Rect?
}

pub data BrowserLayout {}

pub BrowserLayout is Layout {
  fn box_of(self, selector: Str) -> Rect? { page.rect(selector) }
}

// The buttons that are held still. Each is found by an attribute that its view gives it.
pub type Button = card(name: Text) | keep(Pot)

fn Button.selector(self) -> Text {
  match self {
    :card(name) => "[data-plant='{name}']"
    :keep(pot) => "[data-pot='{pot}']"
  }
}

// The page can't scroll past its ends, so it's lent room. `above` is a gap over the panels, and
// `below` is how much taller than the window the page has to be.
pub data Room { above: F64 = 0.0, below: F64 = 0.0 }

pub var room = Room {}

task take_back_room {
  restart on game.pollen, game.showing?.pod

  @room = Room {}
}

// Call this just before the cards change. The page scrolls by as much as they move this button.
// `list_id` names a box with a scroll bar of its own that the button may be in, which goes first.
pub action hold_still(button: Button, list_id: Text? = none) {
  restart if running

  before = Layout.box_of(button.selector()) else return
  in_list_before = if list_id is some(id) { place_in_list(button, id) } else { none }
  @room = Room {}
  await next_draw()

  if in_list_before is some(place) {
    scroll_list_back(button, place)
    await next_draw()
  }

  scroll_page_back(button, before)
}

// How far a button's top is below the top of its list's box, how far its foot hangs out under that
// box, and how far the list has been scrolled.
data PlaceInList { list_id: Text, depth: F64, overhang: F64, scrolled: F64 }

// It's none if the button isn't in that list.
fn place_in_list(button: Button, list_id: Str) -> PlaceInList? {
  held = try Layout.box_of("#{list_id} {button.selector()}")
  frame = try Layout.box_of("#{list_id}")
  contents = try Layout.box_of("#{list_id} > *")
  PlaceInList {
    list_id,
    depth: held.y - frame.y,
    overhang: foot_of(held) - foot_of(frame),
    scrolled: frame.y - contents.y,
  }
}

fn foot_of(box: Rect) -> F64 { box.y + box.height }

// A list scrolls only as far as keeps the button in its box, so that its first cards stay in sight.
fn scroll_list_back(button: Button, before: PlaceInList) {
  now = place_in_list(button, before.list_id) else return
  pushed_down = now.depth - before.depth
  needed = max(min(pushed_down, now.overhang), 0.0)
  scroll(:list(now.list_id), now.scrolled + needed)
}

fn scroll_page_back(button: Button, before: Rect) {
  now = Layout.box_of(button.selector()) else return
  whole_page = Layout.box_of(":root") else return
  pushed_down = now.y - before.y
  scrolled = -whole_page.y
  scroll_page_with_room(scrolled + pushed_down)
}

// A place above the page's top is reached by a gap, and any other by making the page tall enough.
fn scroll_page_with_room(top: F64) {
  @room = if top < 0.0 { Room { above: -top } } else { Room { below: top } }
  scroll(:page, max(top, 0.0))
}

type Scroller = page | list(id: Text)

fn scroll(scroller: Scroller, top: F64) {
  // `Window.scroll` takes "html" in place of an id, to mean the page itself.
  id = if scroller is :list(list_id) { list_id } else { "html" }
  Window.scroll(id, 0, top.round().to_int() else return)
}
