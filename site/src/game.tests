// What only the page can show: that its luck is fresh each time, that it follows other tabs, and
// that it shows what the proofs are about.
import json
import test_tabs { BrowserTab, css, open_tab }
import ./playing {
  NoLayout, description, grow, open_garden, open_known_garden, pollinate, saved_garden,
}
import ./rules/breeder { finish_the_notebook }
import ./rules/helpers {
  aoi, keep_early, known_garden, lace, moon, played, raise, shell, sprout, vega,
}
import ./rules/packets { Packet }
import ./rules/petals { Pigment }
import ./views/hides { hides_in_words }
import ./views/steady { Layout }

with test_tabs, Layout = NoLayout {}

// Each break has a white of its own, so a garden's whites tell how its breaks were dealt.
fn saved_deal(tab: BrowserTab) -> List<Pigment> {
  garden = saved_garden(tab)
  Packet.all.map(packet => garden.packet_plant(packet).bloom.tip)
}

test "repeating a cross brings new seedlings" {
  tab = open_known_garden()
  grow(tab, "Moon", "Shell")
  tab.click("Keep pot 1")
  var trays = Set<List<Bool>>()
  for _ in 0..4 {
    grow(tab, "Aoi", "Aoi")
    trays.add(List.filled_by(16, pot => tab.is_visible("Pot {pot + 1}: White")))
  }

  expect trays.size == 4
}

test "a cross that's tipped out and sown again has new luck, even after a reload" {
  tab = open_known_garden()
  var pods = Set<Pod>()
  for _ in 0..4 {
    pollinate(tab, "Moon", "Shell")
    pods.add(saved_garden(tab).sowing?.cross.pod else panic("nothing was sown"))
    tab.click("Tip out the tray")
    tab.reload()
  }

  expect pods.size == 4
}

// There are 450 deals, so these two tests allow for one that comes up twice.
test "each visitor is dealt breaks of their own" {
  var deals = Set<List<Pigment>>()
  for visitor in 0..6 {
    tab = open_tab("/", browser: "visitor {visitor}")
    pollinate(tab, "Moon", "Shell")
    deals.add(saved_deal(tab))
  }

  expect deals.size >= 5
}

test "starting over shuffles the breaks" {
  tab = open_tab("/")
  var deals = Set<List<Pigment>>()
  for _ in 0..6 {
    pollinate(tab, "Moon", "Shell")
    deals.add(saved_deal(tab))
    tab.click("New garden")
    tab.click("Start over")
  }

  expect deals.size >= 5
}

test "whatever a tab was in the middle of, other tabs' gardens look as they do in a fresh tab" {
  set_time_limit(120s)
  var sorted = known_garden()
  finish_the_notebook(edit sorted)
  var first = copy sorted, unsorted = known_garden()
  raise(edit first, moon, shell)
  for _ in first.crosses { raise(edit unsorted, lace, vega, luck: 2) }

  tab = open_garden(first)
  tab.click(
    each(
      "Take pollen from Moon",
      "Moth lamp",
      "Open Aoi's page",
      "Pot 3: Purple",
      "Show cross {sorted.crosses.size}: {sorted.records()[sorted.crosses.size - 1].title()}",
    )
  )
  for at, garden in [unsorted, sorted] {
    tab.store(:local, "garden", json.encode(garden))
    fresh = open_tab("/", browser: "fresh {at}")
    fresh.store(:local, "garden", json.encode(garden))
    expect tab.screen() == fresh.screen()
  }
}

test "the page has the very profiles that the proofs are about" {
  set_time_limit(120s)
  var garden = played(u32(each(0..3)))
  sprout(edit garden, aoi, moon)
  keep_early(edit garden, 2)
  tab = open_garden(garden)
  everyone = profiles.of_garden(garden)
  expect tab.count(css(".plant")) == everyone.size
  for it in everyone {
    expect description(tab, it.plant.id.label())
      == "{looks.label(it.plant.bloom, :daylight)}. {hides_in_words(it)}."
  }
}
