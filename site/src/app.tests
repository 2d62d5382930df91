import json
import test_tabs { css, open_tab }
import ./playing { NoLayout, grow, open_garden, open_known_garden, score, shelf, tally }
import ./rules/breeder { fill_the_fence }
import ./rules/garden { Garden }
import ./rules/helpers { keep, known_garden, moon, raise, shell }
import ./rules/packets { Break }
import ./views/steady { Layout }

with test_tabs

test "a new garden has six packets, and nothing tells their whites apart" {
  tab = open_tab("/")
  expect tab.texts(css(".packets b")) == ["Moon", "Shell", "Crane", "Frost", "Lace", "Vega"]
  expect tab.count(css(`.packets use[fill="#fffefa"]`)) == 6 * 4
}

test "the README's example puts a purple on the fence, at its first, second or third try"
    with Layout = NoLayout {} {
  (breaks, tries) = each(
    ([Break.first, :second, :first, :third, :second, :third], 1),
    ([Break.second, :second, :first, :third, :third, :first], 2),
    ([Break.third, :third, :third, :first, :second, :first], 3),
  )
  tab = open_garden(Garden(breaks))
  for at, mother in ["Shell", "Crane", "Lace"][..tries] {
    grow(tab, mother, "Moon")
    expect tab.is_visible("Cross {at + 1}: {mother} × Moon")
    expect tally(tab) == [if at + 1 < tries { "16 White" } else { "16 Purple" }]
  }

  tab.click("Keep pot 7")
  expect shelf(tab) == ["Aoi"] and score(tab) == ["1 of 14"]
  expect tab.is_visible("Purple: on the fence")
}

test "a first visit's puzzle is still the same after a reload" with Layout = NoLayout {} {
  tab = open_tab("/")
  grow(tab, "Moon", "Frost")
  first = tally(tab)
  tab.reload()
  expect tab.is_visible("Cross 1: Moon × Frost") and tally(tab) == first
}

test "starting over asks first, and then clears everything, even the brush"
    with Layout = NoLayout {} {
  tab = open_known_garden()
  grow(tab, "Moon", "Shell")
  tab.click("Keep pot 1")
  tab.click("Take pollen from Aoi")
  tab.click("New garden")
  tab.click("Cancel")
  expect tab.is_visible("Pollinate Aoi") and tab.count(css(".grown")) == 1

  tab.click("New garden")
  tab.click("Start over")
  expect tab.count(css(".grown, .homegrown, .tray, .stage, .groups li, .log")) == 0
  grow(tab, "Lace", "Vega")
  expect tab.is_visible("Cross 1: Lace × Vega")
}

test "a save with a missing parent, impossible genes or a missing break is set aside, with a notice"
    with Layout = NoLayout {} {
  var garden = known_garden()
  raise(edit garden, moon, shell)
  aoi = keep(edit garden, 0)
  raise(edit garden, aoi, moon)
  (good, bad) = each(
    (`{"kept":0}`, `{"kept":7}`),
    (`"from_mother":219`, `"from_mother":255`),
    (`"second"`, `"first"`),
  )
  tab = open_garden(garden)
  tab.store(:local, "garden", json.encode(garden).replace(good, bad))
  tab.reload()
  expect tab.is_visible("Your saved garden couldn't be read, so this is a new one.")
  grow(tab, "Moon", "Moon")
  expect tab.is_visible("Cross 1: Moon × Moon") and not tab.is_visible(css(".alert"))
}

test "a save that was cut short is kept as it was, beside the new garden"
    with Layout = NoLayout {} {
  cut_short = `{"breaks":`
  tab = open_tab("/")
  tab.store(:local, "garden", cut_short)
  tab.reload()
  expect tab.is_visible("Your saved garden couldn't be read, so this is a new one.")
  grow(tab, "Moon", "Moon")
  tab.reload()
  expect tab.is_visible("Cross 1: Moon × Moon") and not tab.is_visible(css(".alert"))
  expect tab.stored(:local, "garden.unread") == cut_short
}

test "the garden can still be played when the browser can't save it" with Layout = NoLayout {} {
  tab = open_known_garden()
  tab.set_storage_full(true)
  grow(tab, "Moon", "Shell")
  expect tally(tab) == ["16 Purple"]
}

test "a finished garden fits a small phone" {
  set_time_limit(120s)
  var garden = known_garden()
  fill_the_fence(edit garden)
  tab = open_garden(garden)
  tab.resize(340, 700)
  expect not tab.overflows_horizontally(css("html"))
  tab.click("Take pollen from Ren")
  expect not tab.overflows_horizontally(css("html"))
  expect not tab.overflows_horizontally(css("#scroller"))
  tab.click("Open Ren's page")
  expect not tab.overflows_horizontally(css(".plant-page"))
}

test "the notebook comes before Past crosses on a phone, and the log is under the bench elsewhere" {
  tab = open_known_garden()
  grow(tab, "Moon", "Shell")
  for (width, above) in [(390, ".notebook"), (900, "#bench"), (1400, "#bench")] {
    tab.resize(width, 800)
    (upper, log) = (tab.bounding_box(css(above)), tab.bounding_box(css(".log")))
    expect log.x == upper.x and (log.y - upper.y - upper.height).round() == 16.0
  }
}

test "no run of stray presses breaks the page" {
  set_time_limit(5m)
  tab = open_known_garden()
  grow(tab, "Moon", "Shell")
  tab.run_random_steps(150)
}
