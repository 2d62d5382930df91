import json
import test_tabs { css }
import ../playing { NoLayout, grow, open_garden, open_known_garden, pollinate }
import ../rules/breeder { fill_the_fence }
import ../rules/garden { Cross }
import ../rules/helpers { known_garden, lace, pod, vega }
import ./steady { Layout }

with test_tabs, Layout = NoLayout {}

test "the close-up puts each pot's own bloom between its parents" {
  tab = open_known_garden()
  grow(tab, "Moon", "Shell")
  tab.click("Keep pot 1")
  grow(tab, "Aoi", "Vega")
  colors = List.filled_by(16, pot => if tab.is_visible("Pot {pot + 1}: White") {
    "white"
  } else {
    "purple"
  })

  expect colors.count(it => it == "white") == 8

  tab.click(css(".tray li:last-child .pot"))
  for pot, color in colors {
    tab.click("Next pot")
    expect tab.texts(css(".portrait")) == [
      "Aoi Ground: purple Rays: purple Rim: purple Tips: purple",
      "Pot {pot + 1} Ground: {color} Rays: {color} Rim: {color} Tips: {color}",
      "Vega Ground: white Rays: white Rim: white Tips: white",
    ]
  }

  tab.click("Previous pot")
  expect tab.is_visible("Pot 15")
  tab.press("escape")
  expect not tab.is_visible(css(".close-up"))
}

test "the close-up can't peek at a pot that hasn't bloomed" {
  tab = open_known_garden()
  pollinate(tab, "Moon", "Shell")
  tab.click("Water them all")
  tab.click("Stake pot 3")
  tab.click("Stake pot 9")
  tab.click("Pot 3: Purple")
  tab.click("Next pot")
  expect tab.texts(css(".portrait b")) == ["Moon", "Pot 9", "Shell"]
}

test "the close-up goes round the pots in bloom, and stays put if there's only one" {
  tab = open_known_garden()
  pollinate(tab, "Moon", "Lace")
  for step in ["Water them all", "Stake pot 3", "Pot 3: Purple"] { tab.click(step) }
  for step in ["Next pot", "Previous pot"] {
    tab.click(step)
    expect tab.texts(css(".portrait b")) == ["Moon", "Pot 3", "Lace"]
  }

  for step in ["Close", "Stake pot 9", "Stake pot 16", "Pot 3: Purple"] { tab.click(step) }
  for pot in [16, 9, 3] {
    tab.click("Previous pot")
    expect tab.texts(css(".portrait b")) == ["Moon", "Pot {pot}", "Lace"]
  }
}

test "the close-up can't peek at a tray that was sown while its tab slept" {
  tab = open_known_garden()
  pollinate(tab, "Moon", "Shell")
  tab.click("Water them all")
  tab.click("Stake pot 3")
  tab.click("Pot 3: Purple")
  expect tab.is_visible(css(".close-up"))

  // A tab that wakes hears of the tipping out and the sowing as one change.
  var garden = known_garden()
  expect garden.sow(Cross { mother: lace, father: vega, pod: pod(2) })
  tab.store(:local, "garden", json.encode(garden))
  expect tab.is_visible("Water pot 3") and not tab.is_visible(css(".close-up"))
}

test "the close-up names the pigment of each region" {
  // The breeder's last keep is a blue crown.
  var garden = known_garden()
  fill_the_fence(edit garden)
  pot = garden.kept_plants().last()?.origin.seedling.pot else panic("nothing was kept")
  tab = open_garden(garden)
  tab.click("Pot {pot + 1}: Blue crown")
  expect tab.texts(css(".portrait"))[1]
    == "Pot {pot + 1} Ground: white Rays: white Rim: pink Tips: blue"
}
