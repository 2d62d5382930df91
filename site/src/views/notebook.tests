import test_tabs { css }
import ../playing { NoLayout, grow, open_garden, open_known_garden, pollinate }
import ../rules/helpers { crane, frost, keep, known_garden, lace, moon, raise, shell, vega }
import ./steady { Layout }

with test_tabs, Layout = NoLayout {}

test "the notebook waits for the last pot before it groups two plants" {
  tab = open_known_garden()
  pollinate(tab, "Moon", "Crane")
  tab.click("Water them all")
  for pot in 1..=15 { tab.click("Stake pot {pot}") }
  expect tab.count(css(".groups li")) == 0 and tab.count(css(".web line")) == 0
  tab.click("Stake pot 16")
  expect tab.texts(css(".groups li")) == ["? Moon, Crane (cross 1)"]
  expect tab.has_text(css(".verdict"), "Moon and Crane share a break")
}

test "the groups, the letters and the next question follow the crosses" {
  tab = open_known_garden()
  expect tab.texts(css(".question")) == ["Do Moon and Shell share a break?"]
  grow(tab, "Moon", "Shell")
  expect tab.has_text(css(".verdict"), "Two whites made color!")
  grow(tab, "Lace", "Shell")
  grow(tab, "Vega", "Crane")
  expect tab.texts(css(".groups li"))
    == ["A Moon", "B Shell, Lace (cross 2)", "? Crane, Vega (cross 3)"]
  expect tab.texts(css(".question")) == ["Do Crane and Moon share a break?"]

  for (mother, father) in [("Vega", "Moon"), ("Frost", "Crane"), ("Frost", "Lace")] {
    grow(tab, mother, father)
  }

  expect tab.texts(css(".groups li"))
    == ["A Moon, Vega (cross 4), Crane (cross 3)", "B Shell, Lace (cross 2)", "C Frost"]
  expect tab.texts(css(".question")) == ["All six packets are sorted, into 3 breaks."]
  expect tab.texts(css(".web .letter")) == ["A", "B", "A", "C", "B", "A"]
  expect tab.texts(css(".packets .seal")) == ["A", "B", "A", "C", "B", "A"]
}

test "each pair that was crossed has one line, between its own two flowers" {
  tab = open_known_garden()
  for (mother, father) in [
    ("Shell", "Moon"), ("Moon", "Shell"), ("Crane", "Vega"), ("Lace", "Lace"),
  ] {
    grow(tab, mother, father)
  }

  expect tab.count(css(".web line")) == 2
  for (kind, ends) in [("repaired", ["moon", "shell"]), ("same_break", ["crane", "vega"])] {
    for at, packet in ends {
      x = tab.attribute(css("line.{kind}"), "x{at + 1}") else ""
      y = tab.attribute(css("line.{kind}"), "y{at + 1}") else ""
      expect tab.attribute(css("[data-packet={packet}]"), "transform") == "translate({x} {y})"
    }
  }
}

test "a homegrown white joins a group only after a test cross of its own" {
  tab = open_known_garden()
  grow(tab, "Moon", "Crane")
  tab.click("Keep pot 1")
  tab.click("Keep pot 2")
  grow(tab, "Aoi", "Hana")
  expect tab.has_text(css(".verdict"), "Cross each with a packet")
  expect tab.texts(css(".groups li")) == ["? Moon, Crane (cross 1)"]
  grow(tab, "Hana", "Crane")
  expect tab.texts(css(".groups li")) == ["? Moon, Crane (cross 1), Hana (cross 3)"]
}

test "a packet isn't called sorted for what its seedling has shown" {
  var garden = known_garden()
  for (mother, father) in [
    (moon, shell),
    (moon, crane),
    (moon, vega),
    (shell, lace),
    (frost, frost),
  ] {
    raise(edit garden, mother, father)
  }

  aoi = keep(edit garden, 0)
  for packet in [frost, moon, shell] { raise(edit garden, aoi, packet) }
  tab = open_garden(garden)
  expect tab.texts(css(".groups li")).last() == "? Frost, Aoi (cross 6)"
  expect tab.texts(css(".question")) == ["Do Frost and Moon share a break?"]
  expect not tab.is_visible("Moth lamp")

  grow(tab, "Frost", "Moon")
  expect tab.texts(css(".question")) == ["Do Frost and Shell share a break?"]
  grow(tab, "Frost", "Shell")
  expect tab.texts(css(".question")) == ["All six packets are sorted, into 3 breaks."]
  expect tab.is_visible("Moth lamp") and tab.texts(css(".homegrown .seal")) == ["C"]
}

test "a white with two breaks is listed in both groups, and wears both letters" {
  var garden = known_garden()
  raise(edit garden, moon, shell)
  hybrid = keep(edit garden, 0)
  raise(edit garden, hybrid, hybrid, luck: 4)
  hana = keep(edit garden, 8)  // This one has both of its grandparents' breaks.
  for packet in [moon, shell] { raise(edit garden, hana, packet) }
  tab = open_garden(garden)
  expect tab.texts(css(".groups li")) == ["A Moon, Hana (cross 3)", "B Shell, Hana (cross 4)"]
  expect tab.texts(css(".homegrown .seal")) == ["AB"]
}
