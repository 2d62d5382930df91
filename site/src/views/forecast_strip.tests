import test_tabs { css }
import ../playing { NoLayout, card, description, forecast_on, open_garden, purple, white }
import ../rules/helpers { family_garden }
import ./steady { Layout }

with test_tabs, Layout = NoLayout {}

test "every card has a forecast, just while there's pollen on the brush" {
  tab = open_garden(family_garden(1))
  expect tab.count(css(".forecast")) == 0
  tab.click("Take pollen from Moon")
  expect tab.count(css(".forecast")) == 7
  expect forecast_on(tab, "Lace") == ["Purple"] and forecast_on(tab, "Aoi") == ["Purple"]
  expect forecast_on(tab, "Moon") == ["Not known yet"]
  expect forecast_on(tab, "Shell") == ["Not known yet"]
  expect description(tab, "Moon") == "White. Hides purple. Forecast: Not known yet."
  tab.press("escape")
  expect tab.count(css(".forecast")) == 0
}

test "a forecast pictures each look, and follows the pollen" {
  tab = open_garden(family_garden(2))
  tab.click("Take pollen from Hana")
  expect forecast_on(tab, "Aoi") == ["Purple", "Purple rim"]
  expect forecast_on(tab, "Hana") == ["Purple rim"]
  expect tab.attribute(css("{card("Hana")} .forecast .field"), "fill") == white
  expect tab.attribute(css("{card("Hana")} .forecast .rim"), "fill") == purple

  later = open_garden(family_garden(6))
  later.click("Take pollen from Lace")
  expect forecast_on(later, "Sora") == ["Purple", "Purple rim"]
  expect forecast_on(later, "Hana") == ["Purple rim"]
  expect forecast_on(later, "Lace") == ["Not known yet"]
}

test "only the looks that the fence still wants are gold" {
  tab = open_garden(family_garden(5))
  tab.click("Take pollen from Sora")
  expect forecast_on(tab, "Sora") == ["Pink", "Purple", "Pink rim", "Purple rim"]
  expect tab.texts(css(".forecast .wanted")) == ["Pink rim"]
  expect description(tab, "Sora")
    == "Purple. Hides pink, rim. Forecast: Pink, Purple, Pink rim (still wanted), Purple rim."
}
