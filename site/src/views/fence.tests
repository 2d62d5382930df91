import test_tabs { css }
import ../playing { NoLayout, grow, open_known_garden, purple, white }
import ../rules/genes { Gene }
import ../rules/packets { Packet }
import ./steady { Layout }

with test_tabs, Layout = NoLayout {}

test "a new look climbs its post when it's kept, and stays when its plant is put away" {
  tab = open_known_garden()
  grow(tab, "Moon", "Shell")
  expect tab.texts(css(".score")) == ["0 of 14 on the festival fence"]
  expect tab.count(css(".keep.new")) == 16
  tab.click("Keep pot 1")
  tab.click("Keep pot 2")
  tab.click("Put away Aoi")
  expect tab.texts(css(".score")) == ["1 of 14 on the festival fence"]
  expect tab.count(css(".keep.new")) == 0
  expect tab.texts(css(".grown")) == ["Purple"]
  expect tab.count(css(`.grown .field[fill="` + purple + `"]`)) == 4
  tab.click("Purple: on the fence")
  expect tab.is_visible("Aoi climbs here, from cross 1, Moon × Shell.")
}

test "a white is nothing new for the fence" {
  tab = open_known_garden()
  grow(tab, "Moon", "Crane")
  expect tab.count(css(".keep.new")) == 0
  tab.click("Keep pot 1")
  expect tab.count(css(".grown")) == 0
}

test "an empty post draws its flower region by region, and says where to look for it" {
  tab = open_known_garden()
  pink = "#f79cc4"
  for (name, fills, hint) in [
    ("Purple rim", [white, white, purple, purple], "The rim hides in Lace."),
    ("Blue star", [pink, "#2b7be8", pink, "#2b7be8"], "Blue hides in Frost"),
    ("Crimson crown", [white, white, pink, "#d31f4e"], "Crimson hides in Crane."),
  ] {
    tab.click("{name}: still wanted")
    for at, region in ["field", "ray", "rim", "tip"] {
      expect tab.attribute(css(".hint .{region}"), "fill") == fills[at]
    }

    expect tab.has_text(css(".hint"), hint)
    tab.click("Close")
  }
}

test "each hint names the packet that really hides its gene" {
  tab = open_known_garden()
  for (name, gene) in [
    ("Pink", Gene.crimson),
    ("Crimson", :purple),
    ("Purple rim", :rim_switch),
    ("Purple star", :ray_switch),
  ] {
    packet = Packet.all.first_where(it => not it.genome(:first).has_dominant(gene))
      else panic("no packet hides it")
    tab.click("{name}: still wanted")
    expect tab.has_text(css(".hint"), "hides in {packet.label}.")
    tab.click("Close")
  }
}

test "a post names the cross that its vine came from" {
  tab = open_known_garden()
  grow(tab, "Moon", "Crane")
  grow(tab, "Lace", "Vega")
  tab.click("Keep pot 1")
  grow(tab, "Moon", "Shell")
  tab.click("Purple: on the fence")
  expect tab.is_visible("Aoi climbs here, from cross 2, Lace × Vega.")
}
