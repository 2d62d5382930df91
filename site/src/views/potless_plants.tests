// Plants from trays that were tipped out, and that every plant can be put back on the shelf.
import random
import test_tabs { BrowserTab, css }
import ../playing {
  NoLayout, description, forecast_on, grow, keep_third_pot_early, labels, open_garden,
  open_known_garden, saved_garden, score, shelf, spare_and_put_away, stake_and_keep,
}
import ../rules/garden { Garden, KeptPlant }
import ../rules/helpers {
  family_garden, frost, keep, keep_early, known_garden, lace, moon, sprout, stake_all,
  with_aoi_selfed,
}
import ./steady { Layout }

with test_tabs, Layout = NoLayout {}

fn foot(tab: BrowserTab) -> List<Text> { tab.texts(css(".shelf .potless button")) }

fn put_back(tab: BrowserTab, name: Str) {
  for step in ["Open {name}'s page", "Put back on the shelf", "Close"] { tab.click(step) }
}

test "tipping out spares a kept plant, and the next cross takes the number but not the plant" {
  tab = open_known_garden()
  keep_third_pot_early(tab, "Moon", "Lace")
  tab.click("Tip out the tray")
  tab.reload()
  expect shelf(tab) == ["Aoi"] and score(tab) == ["1 of 14"]
  expect not tab.is_visible(css(".tray, .log, .alert")) and tab.is_visible("New garden")
  expect tab.is_visible("The festival is coming, and every packet you own is white.")

  grow(tab, "Aoi", "Frost")
  expect tab.is_visible("Cross 1: Aoi × Frost") and labels(tab)[2] == "3 Keep"
  tab.click("Keep pot 3")
  expect tab.texts(css(".homegrown .parents")) == ["Aoi × Frost", "Moon × Lace"]
  expect description(tab, "Moon") == "White. Not known to hide anything."
  tab.click("Purple: on the fence")
  expect tab.is_visible("Aoi climbs here, from a tray that was tipped out, Moon × Lace.")
}

test "a plant from a tipped tray keeps its family and what it hides, and can be put back" {
  tab = open_garden(with_aoi_selfed(family_garden(1), ["White"]))
  stake_and_keep(tab, 1)
  tab.click("Tip out the tray")
  grow(tab, "Hana", "Moon")
  tab.click("Keep pot 1")
  tab.click("Put away Hana")
  expect shelf(tab) == ["Kiku", "Aoi"]

  tab.click("Open Kiku's page")
  tab.click("Hana, its mother")
  source = "a tray that was tipped out, Aoi × Aoi"
  expect tab.texts(css(".titles .aside")) == ["From pot 1 of {source}"]
  expect tab.texts(css(".proofs li")) == ["purple came from its parent Aoi, in {source}"]
  expect tab.texts(css(".plant-page .link")) == ["Cross 2, Hana × Moon"]
  expect tab.texts(css(".tree button b")) == ["Moon", "Lace", "Aoi", "Moon", "Lace", "Aoi"]
  tab.click("Put back on the shelf")
  tab.click("Close")
  expect shelf(tab) == ["Kiku", "Hana", "Aoi"]
}

test "a plant from a tipped tray is named at the foot of the shelf while it's put away" {
  tab = open_known_garden()
  keep_third_pot_early(tab, "Moon", "Lace")
  always(
    () => score(tab) == ["1 of 14"] and not tab.is_visible(css(".log")),
    () => {
      tab.click("Tip out the tray")
      expect not tab.is_visible(css(".potless"))
      tab.click("Put away Aoi")
    },
  )

  tab.reload()
  expect foot(tab) == ["Aoi"] and shelf(tab).is_empty()
  expect score(tab) == ["1 of 14"]

  put_back(tab, "Aoi")
  expect tab.texts(css(".homegrown .caption")) == ["Aoi Purple Moon × Lace"]
  expect not tab.is_visible(css(".potless")) and not tab.is_visible(css(".log"))
  expect score(tab) == ["1 of 14"]
  tab.click("Open Aoi's page")
  expect tab.texts(css(".titles .aside"))
    == ["From pot 3 of a tray that was tipped out, Moon × Lace"]
}

test "the foot names just the put-away plants that have no pot, whatever the filter" {
  tab = open_known_garden()
  keep_third_pot_early(tab, "Moon", "Lace")
  tab.click("Tip out the tray")
  tab.click("Put away Aoi")
  keep_third_pot_early(tab, "Moon", "Lace")
  tab.click("Keep pot 3")
  expect foot(tab) == ["Aoi"] and tab.texts(css(".keep")) == ["Hana"]
  tab.click("Tip out the tray")
  expect foot(tab) == ["Hana", "Aoi"]

  grow(tab, "Moon", "Lace")
  expect tab.is_visible("Cross 1: Moon × Lace") and tab.texts(css(".keep"))[2] == "Keep"
  tab.click("Keep pot 3")
  put_back(tab, "Hana")
  expect shelf(tab) == ["Kiku", "Hana"] and foot(tab) == ["Aoi"]
  tab.click(css(".toggle", text: "rim"))
  expect shelf(tab).is_empty() and foot(tab) == ["Aoi"]
}

test "a plant can be put back by keyboard, and the focus stays by the shelf" {
  tab = open_known_garden()
  keep_third_pot_early(tab, "Moon", "Lace")
  tab.click("Tip out the tray")
  tab.click("Put away Aoi")
  tab.press_in("Open Aoi's page", "enter")
  tab.press_in("Put back on the shelf", "enter")
  tab.press("escape")
  expect shelf(tab) == ["Aoi"] and tab.is_focused(css(".shelf"))
}

test "putting a plant back leaves the pollen on the brush, and its tipped tray forecasts nothing" {
  tab = open_known_garden()
  spare_and_put_away(tab, "Moon", "Lace")
  tab.click("Take pollen from Moon")
  put_back(tab, "Aoi")
  expect tab.texts(css(".giving b")) == ["Moon"]
  for name in ["Aoi", "Lace"] { expect forecast_on(tab, name) == ["Not known yet"] }

  tab.click("Pollinate Aoi")
  expect tab.is_visible("Cross 1: Aoi × Moon")
}

test "starting over asks first, and then clears a garden whose one plant is at the foot" {
  tab = open_known_garden()
  spare_and_put_away(tab, "Moon", "Lace")
  expect score(tab) == ["1 of 14"]
  tab.click("New garden")
  tab.click("Cancel")
  expect foot(tab) == ["Aoi"]

  tab.click("New garden")
  tab.click("Start over")
  tab.reload()
  expect foot(tab).is_empty() and score(tab) == ["0 of 14"]
  expect tab.is_visible("The festival is coming, and every flower you own is white.")
  expect not tab.is_visible("New garden")
}

// Each tray is finished or tipped out, but for the last, which may be left growing. Plants are kept
// and put away before and after that.
fn garden_after_any_moves(seed: Int) -> Garden {
  var rng = random.new(seed)
  var garden = known_garden()
  for _ in 0..25 {
    kept = garden.kept_plants()
    parents = [moon, lace, frost] + kept.map(it => it.plant.id)
    match (rng.below(6), garden.sowing is none) {
      (0 | 1, _) => if not kept.is_empty() {
        garden.set_on_shelf(kept[rng.below(kept.size)].origin.seedling, false)
      }
      (2, true) if not garden.crosses.is_empty() => { _ = keep(edit garden, rng.below(3)) }
      (2, false) => stake_all(edit garden)
      (3, false) => garden.tip_out()
      (_, false) => keep_early(edit garden, rng.below(3))
      (_, true) => {
        sprout(edit garden, moon, parents[rng.below(parents.size)], luck: rng.below(1000))
        keep_early(edit garden, rng.below(3))
      }
    }
  }

  garden
}

// Looks for a plant by its name, as a gardener would: on the bench, by the shelf, and then in each
// past tray. Returns false if nothing leads to it.
fn find_and_put_back(tab: BrowserTab, name: Str) -> Bool {
  pot = css(".keep", text: name)
  if not tab.is_visible(pot) and tab.is_visible("Open {name}'s page") {
    put_back(tab, name)
    return true
  }

  for row in 1..=tab.count(css(".log td button")) {
    if not tab.is_visible(pot) { tab.click(css(".log tr:nth-child({row}) td button")) }
  }

  if not tab.is_visible(pot) { return false }
  tab.click(pot)
  true
}

test "whatever was done before, the page can put every plant back, as the plant that it was" {
  set_time_limit(120s)
  garden = garden_after_any_moves(each(0..12))
  tab = open_garden(garden)

  // A growing tray holds the bench, so its plants come first, and then it's finished.
  for it in garden.kept_plants().reversed() {
    if it.is_on_shelf { continue }
    name = it.plant.id.label()
    if tab.is_visible("Stake them all") and not tab.is_visible(css(".keep", text: name)) {
      tab.click("Stake them all")
    }

    expect find_and_put_back(tab, name)
  }

  expect shelf(tab) == garden.kept_plants().reversed().map(it => it.plant.id.label())
  expect saved_garden(tab).kept_plants()
    == garden.kept_plants().map(it => KeptPlant { ..it, is_on_shelf: true })
}
