// Forecasts make the cards taller. That mustn't move a flower out from under the brush, since a
// second press in the same place has to pollinate the same plant.
import page
import ../game

// Measuring is a port, so that a test that isn't about layout can stay in the simulated browser.
pub port Layout {
  top_of(selector: Str) -> F64?
}

pub data BrowserLayout {}

pub BrowserLayout is Layout {
  fn top_of(self, selector: Str) -> F64? { page.rect(selector)?.y }
}

var page_scroll = 0.0

// How much taller than the window the page has to be, or it couldn't scroll that far.
pub live room = if game.pollen is none { 0.0 } else { @page_scroll }

// Call this just before the cards change. It scrolls by as much as they move this one: first the
// homegrown plants, if it's among them, and then the page.
pub action hold_still(card: Str) {
  restart if running

  top = Layout.top_of(card) else return
  depth = depth_in_list(card)
  await next_draw()
  if (depth, depth_in_list(card), depth_in_list(".homegrown"))
      is (some(before), some(after), some(start)) {
    scroll("scroller", after - before - start)
    await next_draw()
  }

  if (Layout.top_of(card), Layout.top_of("html")) is (some(now), some(start)) {
    @page_scroll = max(now - top - start, 0.0)
    scroll("html", @page_scroll)
  }
}

// How far an element is below the top of the box that the homegrown plants scroll in.
fn depth_in_list(selector: Str) -> F64? {
  (try Layout.top_of("#scroller {selector}")) - (try Layout.top_of("#scroller"))
}

fn scroll(id: Str, top: F64) { Window.scroll(id, 0, top.round().to_int() else return) }
