// Steps that the page tests share.
import json
import page { Rect }
import test_tabs { BrowserTab, css, open_blank_tab, open_tab }
import ./rules/garden { Garden }
import ./rules/helpers
import ./views/steady { Layout }

// The simulated browser has no layout to measure.
pub data NoLayout {}

pub NoLayout is Layout {
  fn box_of(self, _selector: Str) -> Rect? { none }
}

pub const white = "#fffefa"
pub const purple = "#7a35c2"

pub fn open_garden(garden: Garden) -> BrowserTab {
  tab = open_tab("/")
  tab.store(:local, "garden", json.encode(garden))
  tab
}

pub fn open_known_garden() -> BrowserTab { open_garden(helpers.known_garden()) }

pub fn open_by_touch(garden: Garden, width: Int, height: Int) -> BrowserTab {
  tab = open_blank_tab()
  tab.add_touch_screen()
  tab.resize(width, height)
  tab.store(:local, "garden", json.encode(garden))
  tab.visit("/")
  tab
}

pub fn pollinate(tab: BrowserTab, mother: Str, father: Str) {
  tab.click("Take pollen from {father}")
  tab.click("Pollinate {mother}")
}

pub fn grow(tab: BrowserTab, mother: Str, father: Str) {
  pollinate(tab, mother, father)
  tab.click("Water them all")
  tab.click("Stake them all")
}

pub fn stake_and_keep(tab: BrowserTab, pot: Int) {
  tab.click("Stake pot {pot}")
  tab.click("Keep pot {pot}")
}

// Sows a cross and keeps pot 3, while the other pots have only sprouted.
pub fn keep_third_pot_early(tab: BrowserTab, mother: Str, father: Str) {
  pollinate(tab, mother, father)
  tab.click("Water them all")
  stake_and_keep(tab, 3)
}

// Leaves one plant of this cross named at the foot of the shelf.
pub fn spare_and_put_away(tab: BrowserTab, mother: Str, father: Str) {
  keep_third_pot_early(tab, mother, father)
  for step in ["Keep pot 3", "Tip out the tray"] { tab.click(step) }
}

pub fn shelf(tab: BrowserTab) -> List<Text> { tab.texts(css(".homegrown b")) }
pub fn score(tab: BrowserTab) -> List<Text> { tab.texts(css(".score b")) }
pub fn tally(tab: BrowserTab) -> List<Text> { tab.texts(css(".tally li")) }

// What's written under each pot that has a button, as in "3 Keep".
pub fn labels(tab: BrowserTab) -> List<Text> {
  List
    .filled_by(16, pot => pot + 1)
    .flat_map(pot => tab.texts(css(".tray li:nth-child({pot}) .keep")).map(it => "{pot} {it}"))
}

pub fn saved_garden(tab: BrowserTab) -> Garden {
  text = tab.stored(:local, "garden") else panic("no garden has been saved")
  json.try_decode<Garden>(text) else panic("the saved garden can't be read")
}

// What a plant's card tells a screen reader.
pub fn description(tab: BrowserTab, name: Str) -> Text {
  tab.attribute(css(card(name)), "aria-description") else panic("the card has no description")
}

// The selector of a plant's card, whether or not there's pollen on the brush.
pub fn card(name: Str) -> Text { "[data-plant='{name}']" }

pub fn forecast_on(tab: BrowserTab, name: Str) -> List<Text> {
  tab.texts(css("{card(name)} .forecast > span"))
}
