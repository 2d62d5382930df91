// Forecasts make the cards taller. That mustn't move a flower out from under the brush, since a
// second press in the same place has to pollinate the same plant.
import page { Rect }
import ../game

// Measuring is a port, so that a test that isn't about layout can stay in the simulated browser.
pub port Layout {
  box_of(selector: Str) -> Rect?
}

pub data BrowserLayout {}

pub BrowserLayout is Layout {
  fn box_of(self, selector: Str) -> Rect? { page.rect(selector) }
}

var page_scroll = 0.0

// How much taller than the window the page has to be, or it couldn't scroll that far.
pub live room = if game.pollen is none { 0.0 } else { @page_scroll }

// Call this just before the cards change. The page scrolls by as much as they move this one.
pub action hold_still(card: Str) {
  restart if running

  before = Layout.box_of(card) else return
  list_before = Layout.box_of("#scroller")
  await next_draw()

  // The homegrown plants scroll too, but only if the card would be pushed out of their box.
  if (list_before, Layout.box_of("#scroller"), Layout.box_of("#scroller {card}"))
      is (some(was), some(list), some(after)) {
    pushed = (after.y - list.y) - (before.y - was.y)
    overhang = (after.y + after.height) - (list.y + list.height)
    scrolled = list.y - (Layout.box_of(".homegrown") else return).y
    scroll("scroller", scrolled + max(min(pushed, overhang), 0.0))
    await next_draw()
  }

  if (Layout.box_of(card), Layout.box_of("html")) is (some(after), some(whole)) {
    @page_scroll = max(after.y - before.y - whole.y, 0.0)
    scroll("html", @page_scroll)
  }
}

fn scroll(id: Str, top: F64) { Window.scroll(id, 0, top.round().to_int() else return) }
