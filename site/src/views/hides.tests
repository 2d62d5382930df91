import test_tabs { BrowserTab, css }
import ../playing { NoLayout, card, description, grow, open_garden, open_known_garden, pollinate }
import ../rules/helpers { family_garden, old_save }
import ./steady { Layout }

with test_tabs, Layout = NoLayout {}

fn hidden_on(tab: BrowserTab, name: Str) -> List<Text> { tab.texts(css("{card(name)} .trait")) }

test "a card lists what its plant is known to hide, and never says that that's all" {
  tab = open_known_garden()
  expect tab.texts(css(".hides")) == List.filled(6, "hides ?")
  expect tab.is_visible("A plant may hide more than your crosses have proved so far.")
  grow(tab, "Moon", "Lace")
  tab.click("Keep pot 1")
  expect hidden_on(tab, "Moon") == ["purple"] and hidden_on(tab, "Lace") == ["purple"]
  expect hidden_on(tab, "Aoi").is_empty() and hidden_on(tab, "Shell").is_empty()
  expect description(tab, "Aoi") == "Purple. Not known to hide anything."
}

test "a card waits for the last pot, and learns nothing from a tray that's tipped out" {
  tab = open_garden(family_garden(1))
  pollinate(tab, "Aoi", "Aoi")
  tab.click("Water them all")
  for pot in 1..=15 { tab.click("Stake pot {pot}") }

  expect tab.is_visible(css(`.pot[aria-label$="Purple rim"]`)) and hidden_on(tab, "Aoi").is_empty()
  is_finished = each(false, true)
  tab.click(if is_finished { "Stake pot 16" } else { "Tip out the tray" })
  expect hidden_on(tab, "Aoi") == if is_finished { ["rim"] } else { [] }
  expect hidden_on(tab, "Lace") == ["purple"]
}

test "what a parent proved is still known when that parent is put away" {
  tab = open_garden(family_garden(5))
  expect hidden_on(tab, "Kiku") == ["pink"] and hidden_on(tab, "Momo") == ["purple"]
  tab.click("Put away Hana")
  expect hidden_on(tab, "Sora") == ["pink", "rim"]
  expect description(tab, "Sora") == "Purple. Hides pink, rim."
}

test "a garden from the first release gets its hidden traits from its past crosses" {
  tab = open_known_garden()
  tab.store(:local, "garden", old_save.utf8_lossy())
  expect hidden_on(tab, "Vega") == ["purple"] and hidden_on(tab, "Frost") == ["purple"]
}
