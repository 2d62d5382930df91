// Keeping a seedling while the rest of its tray is still growing. What becomes of it if that tray
// is tipped out is in potless_plants.tests.
import test_tabs { css, open_tab }
import ../playing {
  NoLayout, description, keep_third_pot_early, labels, open_garden, open_known_garden, pollinate,
  saved_garden, score, shelf, stake_and_keep, tally,
}
import ../rules/helpers {
  family_garden, keep_early, known_garden, lace, moon, old_save, sprout, stake_all, with_aoi_selfed,
}
import ./steady { Layout }

with test_tabs, Layout = NoLayout {}

test "a pot can be kept as soon as it blooms, though its cross isn't recorded" {
  tab = open_known_garden()
  pollinate(tab, "Moon", "Lace")
  tab.click("Water them all")
  notebook = tab.texts(css(".notebook"))
  expect labels(tab).is_empty()
  tab.click("Stake pot 3")
  expect tab.is_visible("Pot 3: Purple") and labels(tab) == ["3 Keep"]
  expect tab.count(css(".keep.new")) == 1

  tab.click("Keep pot 3")
  expect shelf(tab) == ["Aoi"] and labels(tab) == ["3 Aoi"] and score(tab) == ["1 of 14"]
  expect tab.texts(css(".homegrown .caption")) == ["Aoi Purple Moon × Lace"]
  expect not tab.is_visible(css(".log")) and tab.texts(css(".notebook")) == notebook
  for name in ["Moon", "Lace"] {
    expect description(tab, name) == "White. Not known to hide anything."
  }

  tab.click("Purple: on the fence")
  expect tab.is_visible("Aoi climbs here, from cross 1, Moon × Lace.")
}

test "a plant that's kept early outlasts a reload and has its page, but the brush waits for the tray" {
  var garden = known_garden()
  sprout(edit garden, moon, lace)
  tab = open_garden(garden)
  stake_and_keep(tab, 3)
  tab.reload()
  expect shelf(tab) == ["Aoi"] and tab.texts(css(".grown")) == ["Purple"]
  expect tab.count(css(".pot[aria-label^=Stake]")) == 15

  tab.click("Open Aoi's page")
  expect tab.texts(css(".titles .aside")) == ["From pot 3 of cross 1, Moon × Lace"]
  expect tab.texts(css(".tree button b")) == ["Moon", "Lace"]
  tab.click("cross 1, Moon × Lace")
  expect not tab.is_visible(css(".plant-page, .toast")) and tab.is_focused(css("#bench"))

  tab.click("Take pollen from Aoi")
  expect tab.has_text(css(".toast"), "The tray is full.") and not tab.is_visible(css(".giving"))
}

test "a second press puts it away, and it's the same plant once the tray has finished" {
  tab = open_known_garden()
  keep_third_pot_early(tab, "Moon", "Lace")
  tab.click("Stake pot 11")
  expect tab.is_visible("Pot 11: Purple") and tab.count(css(".keep.new")) == 0
  tab.click("Keep pot 11")
  expect shelf(tab) == ["Hana", "Aoi"]
  tab.click("Keep pot 11")
  expect shelf(tab) == ["Aoi"] and labels(tab) == ["3 Aoi", "11 Hana"]

  tab.click("Stake them all")
  expect tab.texts(css(".log td button")) == ["Moon × Lace"] and tally(tab) == ["16 Purple"]
  expect tab.attribute(css(".log .blooms"), "aria-label") == "16 Purple"
  expect description(tab, each("Moon", "Lace")) == "White. Hides purple."
  tab.click("Keep pot 11")
  expect shelf(tab) == ["Hana", "Aoi"] and saved_garden(tab).kept_plants().size == 2
}

test "an early plant hides its parents' traits at once, but tells of theirs only at the last pot" {
  var garden = known_garden()
  sprout(edit garden, moon, lace)
  for pot in [2, 10] { keep_early(edit garden, pot) }

  stake_all(edit garden)
  tab = open_garden(with_aoi_selfed(garden, ["Purple rim", "White"]))
  for step in ["Stake pot 1", "Stake pot 2", "Keep pot 2", "Keep pot 1"] { tab.click(step) }

  expect score(tab) == ["2 of 14"] and labels(tab) == ["1 Momo", "2 Kiku"]
  expect description(tab, "Aoi") == "Purple. Not known to hide anything."
  tab.click("Open Kiku's page")
  expect tab.texts(css(".proofs li")) == ["purple came from its parent Aoi, in cross 2, Aoi × Aoi"]
  tab.click(css(".proofs button"))
  expect not tab.is_visible(css(".plant-page, .toast")) and tab.is_focused(css("#bench"))
  tab.click(css(".toggle", text: "rim"))
  expect shelf(tab) == ["Momo"] and tab.is_visible("3 plants are left out.")

  tab.click("Stake them all")
  expect shelf(tab) == ["Momo", "Aoi"] and labels(tab)[..2] == ["1 Momo", "2 Kiku"]
  tab.click("Open Aoi's page")
  expect tab.texts(css(".proofs li")) == ["rim showed in a seedling, in cross 2, Aoi × Aoi"]
  tab.click("Close")
  tab.click("Show all")
  for (name, pot, look) in [("Kiku", 2, "White"), ("Momo", 1, "Purple rim")] {
    tab.click("Open {name}'s page")
    expect tab.texts(css(".titles p")) == [copy look, "From pot {pot} of cross 2, Aoi × Aoi"]
    tab.click("Close")
  }
}

test "an old save with a tray half grown opens with Keep under just the pots in bloom" {
  pots = List.filled_by(16, pot => if pot % 3 == 1 { `"blooming"` } else { `"sprouted"` })
  tab = open_tab("/")
  tab.store(
    :local,
    "garden",
    old_save.utf8_lossy().cut_text(`"pots":`).0 + `"pots":[` + pots.join(",") + "]}}}",
  )
  tab.reload()
  expect labels(tab) == ["2 Keep", "5 Keep", "8 Keep", "11 Keep", "14 Keep"]
  expect tab.count(css(".pot[aria-label^=Stake]")) == 11
  tab.click("Keep pot 2")
  expect tab.texts(css(".homegrown li:first-child .caption")) == ["Kiku Purple rim Hana × Hana"]
}

test "the pots that haven't bloomed give nothing away" {
  var screens = Set<(Text, Int, Int)>()
  for second in ["White", "Purple", "Purple rim"] {
    tab = open_garden(with_aoi_selfed(family_garden(1), ["White", second]))
    stake_and_keep(tab, 1)
    var seen = tab.screen()
    for steps in [
      ["Pot 1: White", "Next pot"],
      ["Close", "Open Hana's page"],
      ["Close", "Purple rim: still wanted"],
    ] {
      for step in steps { tab.click(step) }

      seen += tab.screen()
    }

    screens.add((seen, tab.count(css(".tray *")), tab.count(css(".new"))))
    tab.close()
  }

  expect screens.size == 1
}

test "two tabs keep from one growing tray, and each pot is one plant" {
  tab = open_known_garden()
  keep_third_pot_early(tab, "Moon", "Lace")
  other = open_tab("/")
  tab.click("Stake pot 5")
  other.click("Keep pot 5")
  stake_and_keep(tab, 9)
  other.click("Stake them all")
  tab.click("Keep pot 5")
  for it in [tab, other] {
    expect shelf(it) == ["Kiku", "Aoi"] and labels(it)[4] == "5 Hana"
  }
}
