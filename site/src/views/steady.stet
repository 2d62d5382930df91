// Taking pollen makes the cards taller, and a Keep adds or removes one. Neither may move the button
// that was pressed, since a second press in the same place has to be on the same plant.
import page { Rect }
import ../game

// Measuring is a port, so that a test that isn't about layout can stay in the simulated browser.
pub port Layout {
  box_of(selector: Str) -> Rect?
}

pub data BrowserLayout {}

pub BrowserLayout is Layout {
  fn box_of(self, selector: Str) -> Rect? { page.rect(selector) }
}

// The page can't scroll past its ends, so it's lent room. `above` is a gap over the panels, and
// `below` is how much taller than the window the page has to be.
pub data Room { above: F64 = 0.0, below: F64 = 0.0 }

pub var room = Room {}

task take_back_room {
  restart on game.pollen, game.showing?.pod

  @room = Room {}
}

// Call this just before the cards change. The page scrolls by as much as they move this button.
pub action hold_still(button: Str) {
  restart if running

  before = Layout.box_of(button) else return
  list_before = Layout.box_of("#scroller")
  @room = Room {}
  await next_draw()

  // The homegrown plants scroll too, but only if its card would be pushed out of their box.
  if (list_before, Layout.box_of("#scroller"), Layout.box_of("#scroller {button}"))
      is (some(was), some(list), some(after)) {
    pushed = (after.y - list.y) - (before.y - was.y)
    overhang = (after.y + after.height) - (list.y + list.height)
    scrolled = list.y - (Layout.box_of(".homegrown") else return).y
    scroll("scroller", scrolled + max(min(pushed, overhang), 0.0))
    await next_draw()
  }

  if (Layout.box_of(button), Layout.box_of("html")) is (some(after), some(whole)) {
    top = after.y - before.y - whole.y
    @room = Room { above: max(-top, 0.0), below: max(top, 0.0) }
    scroll("html", @room.below)
  }
}

fn scroll(id: Str, top: F64) { Window.scroll(id, 0, top.round().to_int() else return) }
