import random
import test_tabs { css }
import ../playing { NoLayout, grow, open_known_garden, shelf, tally }
import ../rules/plants { PlantId }
import ./steady { Layout }

with test_tabs, Layout = NoLayout {}

test "kept seedlings stand on the shelf, newest first, and can be crossed" {
  tab = open_known_garden()
  grow(tab, "Moon", "Shell")
  tab.click("Keep pot 2")
  grow(tab, "Vega", "Crane")
  expect tab.attribute("Keep pot 2", "aria-pressed") == "false"
  tab.click("Keep pot 9")
  expect tab.texts(css(".homegrown .caption"))
    == ["Hana White Vega × Crane", "Aoi Purple Moon × Shell"]

  // Aoi hides Moon's break, which is Hana's too, and gives it to half of its seeds.
  grow(tab, "Aoi", "Hana")
  expect tally(tab).sorted() == ["8 Purple", "8 White"]
}

test "a plant that's put away leaves the brush too, and comes back under its own name" {
  tab = open_known_garden()
  grow(tab, "Moon", "Shell")
  tab.click("Keep pot 1")
  tab.click("Keep pot 2")
  tab.click("Take pollen from Aoi")
  tab.click("Put away Aoi")
  expect shelf(tab) == ["Hana"] and tab.is_visible("Take pollen from Hana")
  tab.click("Keep pot 1")
  tab.click("Keep pot 2")
  expect shelf(tab) == ["Aoi"]
}

test "a plant that's put away can be found again among its look-alikes" {
  tab = open_known_garden()
  grow(tab, "Moon", "Shell")
  tab.click("Keep pot 11")
  tab.click("Put away Aoi")
  tab.reload()
  tab.click(css(".keep", text: "Aoi"))
  expect shelf(tab) == ["Aoi"]
}

test "putting one plant away leaves another's pollen on the brush" {
  tab = open_known_garden()
  grow(tab, "Moon", "Shell")
  tab.click("Keep pot 1")
  tab.click("Keep pot 2")
  tab.click("Take pollen from Aoi")
  tab.click("Put away Hana")
  expect tab.is_visible("Pollinate Aoi")
}

test "every plant that was ever kept is named on its own pot, on the shelf or off it" {
  set_time_limit(120s)
  var rng = random.new(each(0..3))
  tab = open_known_garden()
  trays = ["Show cross 1: Moon × Shell", "Show cross 2: Moon × Crane"]
  grow(tab, "Moon", "Shell")
  grow(tab, "Moon", "Crane")
  var names = List.filled(2, List<Text>.filled(16, "Keep"))
  var is_kept = [[false; 16]; 2], count = 0
  for _ in 0..20 {
    (cross, pot) = (rng.below(2), rng.below(4))
    tab.click(trays[cross])
    if is_kept[cross][pot] and rng.chance(0.5) {
      tab.click("Put away {names[cross][pot]}")
    } else {
      tab.click("Keep pot {pot + 1}")
    }

    is_kept[cross][pot] = not is_kept[cross][pot]
    if names[cross][pot] == "Keep" {
      names[cross][pot] = PlantId.kept(count).label()
      count += 1
    }

    expect tab.texts(css(".keep")) == names[cross]
    expect tab.attribute("Keep pot {pot + 1}", "aria-pressed") == "{is_kept[cross][pot]}"
    expect shelf(tab).has(names[cross][pot]) == is_kept[cross][pot]
  }
}
