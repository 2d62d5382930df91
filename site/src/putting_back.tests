// Every plant that was ever kept is on the shelf, or can be put back there.
import test_tabs { BrowserTab, css }
import ./playing { NoLayout, grow, open_known_garden, pollinate }
import ./views/steady { Layout }

with test_tabs, Layout = NoLayout {}

fn shelf(tab: BrowserTab) -> List<Text> { tab.texts(css(".homegrown b")) }
fn foot(tab: BrowserTab) -> List<Text> { tab.texts(css(".shelf .potless button")) }

fn keep_third_pot_early(tab: BrowserTab) {
  pollinate(tab, "Moon", "Lace")
  for step in ["Water them all", "Stake pot 3", "Keep pot 3"] { tab.click(step) }
}

fn put_back(tab: BrowserTab, name: Str) {
  for step in ["Open {name}'s page", "Put back on the shelf", "Close"] { tab.click(step) }
}

test "a plant from a tipped tray is named at the foot of the shelf while it's put away" {
  tab = open_known_garden()
  keep_third_pot_early(tab)
  always(
    () => tab.texts(css(".score b")) == ["1 of 14"] and not tab.is_visible(css(".log")),
    () => {
      tab.click("Tip out the tray")
      expect not tab.is_visible(css(".potless"))
      tab.click("Put away Aoi")
    },
  )

  tab.reload()
  expect foot(tab) == ["Aoi"] and shelf(tab).is_empty()
  expect tab.texts(css(".score b")) == ["1 of 14"]

  put_back(tab, "Aoi")
  expect tab.texts(css(".homegrown .caption")) == ["Aoi Purple Moon × Lace"]
  expect not tab.is_visible(css(".potless")) and not tab.is_visible(css(".log"))
  expect tab.texts(css(".score b")) == ["1 of 14"]
  tab.click("Open Aoi's page")
  expect tab.texts(css(".titles .aside"))
    == ["From pot 3 of a tray that was tipped out, Moon × Lace"]
}

test "the foot names just the put-away plants that have no pot, whatever the filter" {
  tab = open_known_garden()
  keep_third_pot_early(tab)
  tab.click("Tip out the tray")
  tab.click("Put away Aoi")
  keep_third_pot_early(tab)
  tab.click("Keep pot 3")
  expect foot(tab) == ["Aoi"] and tab.texts(css(".keep")) == ["Hana"]
  tab.click("Tip out the tray")
  expect foot(tab) == ["Hana", "Aoi"]

  grow(tab, "Moon", "Lace")
  expect tab.is_visible("Cross 1: Moon × Lace") and tab.texts(css(".keep"))[2] == "Keep"
  tab.click("Keep pot 3")
  put_back(tab, "Hana")
  expect shelf(tab) == ["Kiku", "Hana"] and foot(tab) == ["Aoi"]
  tab.click(css(".toggle", text: "rim"))
  expect shelf(tab).is_empty() and foot(tab) == ["Aoi"]
}
