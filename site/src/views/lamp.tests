import json
import test_tabs { BrowserTab, css, open_tab }
import ../playing {
  NoLayout, description, grow, open_garden, open_known_garden, spare_and_put_away, tally, white,
}
import ../rules/breeder { finished_garden }
import ../rules/garden { Garden }
import ../rules/helpers {
  crane, family_garden, frost, hana, keep, keep_with, known_garden, lace, moon, raise, shell, ume,
  vega,
}
import ../rules/packets { Break }
import ../rules/petals { Bloom }
import ./steady { Layout }

with test_tabs, Layout = NoLayout {}

// After these, Vega × Moon earns the lamp.
const first_crosses = [(moon, crane), (shell, lace), (moon, frost), (shell, frost), (moon, shell)]

fn nearly_sorted() -> Garden {
  var garden = known_garden()
  for (mother, father) in first_crosses { raise(edit garden, mother, father) }

  garden
}

test "the lamp comes once the packets are sorted, and only then do whites differ" {
  tab = open_garden(nearly_sorted())
  expect not tab.is_visible("Moth lamp")
  expect tab.count(css(`.stage .tip[fill="` + white + `"]`)) == 3

  grow(tab, "Vega", "Moon")
  expect tally(tab) == ["16 White"] and tab.has_text(css(".guide"), "lends you her moth lamp")
  tab.click("Moth lamp")
  expect tally(tab) == ["16 Amber glow"] and tab.is_visible("Pot 1: Amber glow")
  expect tab.count(css(`.tray .tip[fill="#ffcd57"]`)) == 16
  expect tab.count(css(`.packets .tip[fill="#ffcd57"]`)) == 3
  tab.click("Moth lamp")
  expect tally(tab) == ["16 White"]
}

test "under the lamp, Past crosses and the ring of packets glow as the tray does" {
  tab = open_garden(nearly_sorted())
  grow(tab, "Vega", "Moon")
  grow(tab, "Moon", "Moon")
  row = ".log tbody tr:first-child .blooms"
  tab.click("Moth lamp")
  expect tally(tab) == ["16 Amber glow"]
    and tab.attribute(css(row), "aria-label") == "16 Amber glow"
  expect tab.attribute(css("{row}.night .glowing .tip"), "fill") == "#ffcd57"
  for (packet, glow) in [("moon", "#ffcd57"), ("frost", "#b0ff7d"), ("lace", "#b5f4ff")] {
    expect tab.attribute(css(".ring.night [data-packet={packet}] .glowing .tip"), "fill") == glow
  }

  tab.click("Moth lamp")
  expect tab.attribute(css(row), "aria-label") == "16 White"
  expect tab.attribute(css("{row} .tip"), "fill") == white
  expect tab.count(css(`.web .tip[fill="` + white + `"]`)) == 6
  expect tab.count(css(".night, .glowing, .dim")) == 0
}

fn fill_of(tab: BrowserTab, selector: Str) -> Text? { tab.attribute(css(selector), "fill") }

test "a plant follows the switch, but the chain always glows, and a post and its hint never do" {
  tab = open_known_garden()
  spare_and_put_away(tab, "Moon", "Crane")
  for (mother, father) in first_crosses { grow(tab, mother.label(), father.label()) }

  grow(tab, "Vega", "Moon")
  for (fill, look) in [(white, "White"), ("#ffcd57", "Amber glow")] {
    for region in ["field", "ray", "rim", "tip"] {
      expect fill_of(tab, ".potless .{region}") == fill
    }

    tab.click("Open Aoi's page")
    expect tab.texts(css(".plant-page .look")) == [copy look]
    tab.click("Close")

    for glow in ["#b5f4ff", "#b0ff7d", "#ffcd57"] {
      expect tab.count(css(".chain .tip[fill='{glow}']")) == 1
    }

    expect fill_of(tab, "[aria-label='Purple rim: still wanted'] .field") == white
    tab.click("Purple rim: still wanted")
    expect fill_of(tab, ".hint > .flower .field") == white
    tab.click("Close")
    tab.click("Moth lamp")
  }
}

test "under the lamp, a rim's white ground glows on a plant, but on no flower that stands for a look" {
  set_time_limit(120s)
  tab = open_garden(finished_garden())
  tab.click("Moth lamp")
  tab.click("Take pollen from Ren")
  expect tab.count(css(".plant > svg .field[fill='#ffcd57']")) > 0
  for place in [".grown", ".forecast", ".switch-note"] {
    expect tab.count(css("{place} .field[fill='{white}']")) > 0
    expect tab.count(css("{place} [fill='#ffcd57']")) == 0
  }
}

test "a hint's pair are plants, so they follow the switch" {
  tab = open_garden(nearly_sorted())
  grow(tab, "Vega", "Moon")
  tab.click("Moth lamp")
  tab.click("Purple: still wanted")
  expect tab.is_visible("Sow Moon × Shell")
  expect tab.count(css(".pair .tip:is([fill='#ffcd57'], [fill='#b5f4ff'])")) == 2
}

test "no hidden trait or forecast changes with the lamp" {
  var garden = family_garden(7)
  for (mother, father) in [
    (hana, ume),
    (moon, crane),
    (moon, vega),
    (shell, lace),
    (moon, frost),
    (shell, frost),
    (moon, moon),
  ] {
    raise(edit garden, mother, father)
  }

  tab = open_garden(garden)
  tab.click("Take pollen from Ume")
  by_day = tab.texts(css(".notes"))
  expect by_day[6] == "hides purple rim Purple Blue Purple rim Blue rim"
  tab.click("Moth lamp")
  expect tally(tab) == ["16 Amber glow"] and tab.texts(css(".notes")) == by_day
}

test "under the lamp, a past cross counts each of its glows apart" {
  var garden = nearly_sorted()
  hybrid = keep_with(edit garden, Bloom.plain(:purple))
  raise(edit garden, vega, moon)
  raise(edit garden, hybrid, hybrid, luck: 4)
  tab = open_garden(garden)
  tab.click("Moth lamp")
  row = ".log tbody tr:first-child .blooms"
  expect tab.attribute(css(row), "aria-label") == tally(tab).join(", ")
  expect tab.count(css("{row} span")) == tally(tab).size and tab.count(css("{row} .glowing")) == 2
}

test "a white whose seedlings glow differently puts two breaks in order" {
  var garden = nearly_sorted()
  hybrid = keep_with(edit garden, Bloom.plain(:purple))
  raise(edit garden, hybrid, hybrid, luck: 4)  // Its first amber hides the icy break too.
  amber = keep_with(edit garden, Bloom.plain(:amber))
  raise(edit garden, amber, amber, luck: 2)
  tab = open_garden(garden)
  expect not tab.has_text(css(".notebook"), "2 clues")

  grow(tab, "Vega", "Moon")
  tab.click("2 clues to the order")
  expect tab.has_text(css(".clues"), "Icy glow comes before amber glow. In cross 7,")
}

test "under the lamp, a glow that neither parent has is a surprise" {
  var garden = nearly_sorted()
  hybrid = keep_with(edit garden, Bloom.plain(:purple))
  raise(edit garden, hybrid, hybrid, luck: 4)
  amber = keep_with(edit garden, Bloom.plain(:amber))
  raise(edit garden, vega, moon)
  raise(edit garden, hybrid, amber)
  tab = open_garden(garden)
  expect tab.has_text(css(".verdict"), "No surprises here")
  tab.click("Moth lamp")
  expect tab.has_text(css(".tally"), "Icy glow")
  expect tab.has_text(css(".verdict"), "Some look like neither parent.")
}

test "by day or by lamp, the verdict is a surprise just when the tally has a look of its own" {
  set_time_limit(120s)
  var garden = nearly_sorted()
  hybrid = keep_with(edit garden, Bloom.plain(:purple))
  raise(edit garden, vega, moon)
  raise(edit garden, hybrid, hybrid, luck: 4)
  names = List.filled_by(16, pot => keep(edit garden, pot).label())
  tab = open_garden(garden)
  if each(false, true) { tab.click("Moth lamp") }
  for name in names {
    grow(tab, name, "Aoi")
    parents = [name, "Aoi"].map(it => "{description(tab, it).cut('.').0}")
    is_surprise = tally(tab).any(line => not parents.any(look => line.cut(' ').1 == look))
    expect tab.has_text(
      css(".verdict"),
      if is_surprise { "neither parent" } else { "No surprises" },
    )
  }
}

// Counts all that is painted or labeled with a glow, even where it doesn't show.
fn count_glows(tab: BrowserTab) -> Int {
  marks: List<Text> = [
    "#b5f4ff", "#b0ff7d", "#ffcd57", "181, 244, 255", "176, 255, 125", "255, 205, 87", " glow",
  ]
  attributes = ["fill", "color", "style", "aria-label", "aria-description"]
  tab.count(css(marks.flat_map(mark => attributes.map(name => "[{name}*=\"{mark}\"]")).join(", ")))
}

test "until the lamp is earned, the page is the same whichever step each group is broken at" {
  set_time_limit(120s)
  var screens = Set<Text>()
  for (a, b, c) in [
    (Break.first, Break.second, Break.third),
    (:second, :third, :first),
    (:third, :second, :first),
  ] {
    var garden = Garden([a, b, a, c, b, a])
    for (mother, father) in [
      (moon, shell),
      (moon, frost),
      (shell, frost),
      (shell, lace),
      (moon, crane),
    ] {
      raise(edit garden, mother, father)
    }

    tab = open_garden(garden)
    tab.click("Keep pot 1")
    tab.click("Pot 2: White")
    var seen = tab.screen()
    expect count_glows(tab) == 0
    for steps in [
      ["Close", "Take pollen from Moon"],
      ["Clean the brush", "Open Aoi's page"],
      ["Close", "Purple: still wanted"],
    ] {
      for step in steps { tab.click(step) }

      seen += tab.screen()
      expect count_glows(tab) == 0
    }

    screens.add(seen)
    expect tab.is_visible("Sow Moon × Shell")
    tab.click("Close")
    grow(tab, "Vega", "Moon")
    expect count_glows(tab) > 0
  }

  expect screens.size == 1
}

test "the lamp goes out when another tab starts over" {
  set_time_limit(120s)
  tab = open_garden(nearly_sorted())
  grow(tab, "Vega", "Moon")
  tab.click("Moth lamp")
  expect count_glows(tab) > 16
  tab.store(:local, "garden", json.encode(known_garden()))
  expect tab.is_visible("Take pollen from Moon") and count_glows(tab) == 0
}

test "a new garden's lamp arrives switched off" {
  tab = open_garden(nearly_sorted())
  grow(tab, "Vega", "Moon")
  tab.click("Moth lamp")
  tab.click("New garden")
  tab.click("Start over")
  tab.store(:local, "garden", json.encode(nearly_sorted()))
  grow(tab, "Vega", "Moon")
  expect not tab.is_checked("Moth lamp") and tally(tab) == ["16 White"]
}

test "a new garden's lamp arrives switched off, even if another tab started over" {
  tab = open_garden(nearly_sorted())
  grow(tab, "Vega", "Moon")
  tab.click("Moth lamp")
  other = open_tab("/")
  other.click("New garden")
  other.click("Start over")
  tab.store(:local, "garden", json.encode(nearly_sorted()))
  grow(tab, "Vega", "Moon")
  expect not tab.is_checked("Moth lamp") and tab.has_text(css(".guide"), "lends you her moth lamp")
}
