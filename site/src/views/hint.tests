import test_tabs { BrowserTab, css }
import ../playing { NoLayout, grow, open_garden, open_known_garden, saved_garden }
import ../rules/helpers { family_garden, hana, momo, raise }
import ./steady { Layout }

with test_tabs, Layout = NoLayout {}

fn pair_for(tab: BrowserTab, post: Str) -> List<Text> {
  tab.click(post)
  names = tab.texts(css(".pair b"))
  tab.click("Close")
  names
}

test "a bare post names a pair just while one is on the shelf" {
  var garden = family_garden(4)
  raise(edit garden, momo, hana)
  pot = garden.records()[4].blooms.find_where(it => not it.is_white()) else panic("all are white")
  tab = open_garden(garden)
  expect pair_for(tab, "Pink rim: still wanted").is_empty()
  tab.click("Keep pot {pot + 1}")
  expect pair_for(tab, "Pink rim: still wanted") == ["Sora", "Sora"]
  tab.click("Put away Sora")
  expect pair_for(tab, "Pink rim: still wanted").is_empty()
}

test "a pair may be two packets, and a post that has its vine names none" {
  tab = open_known_garden()
  expect pair_for(tab, "Purple: still wanted").is_empty()
  grow(tab, "Lace", "Moon")
  expect pair_for(tab, "Purple: still wanted").sorted() == ["Lace", "Moon"]
  tab.click("Keep pot 1")
  expect pair_for(tab, "Purple: on the fence").is_empty()
}

test "a hint's button sows its pair and cleans the brush, unless the tray is full" {
  tab = open_garden(family_garden(7))
  pair = pair_for(tab, "Blue rim: still wanted")
  expect pair.sorted() == ["Ume", "Ume"] or pair.sorted() == ["Hana", "Ume"]
  title = pair.join(" × ")

  tab.click("Take pollen from Kiku")
  tab.click("Blue rim: still wanted")
  expect tab.is_focused("Close")
  tab.press_in("Sow {title}", "enter")
  expect tab.is_visible("Cross 8: {title}") and tab.is_focused("Water them all")
  expect not tab.is_visible(css(".hint, .giving, .toast"))

  sown = saved_garden(tab)
  tab.click("Blue rim: still wanted")
  tab.click("Sow {title}")
  expect tab.has_text(css(".toast"), "The tray is full.") and saved_garden(tab) == sown
}
