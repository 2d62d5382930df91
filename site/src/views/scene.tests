import random
import test_tabs { css }
import ../playing { open_garden }
import ../rules/breeder { fill_the_fence, finished_garden }
import ../rules/garden { Garden }
import ../rules/helpers { known_garden, raise }
import ../rules/looks
import ../rules/packets

test "following the fence's hints fills it, whichever breaks were dealt" {
  var rng = random.new(each(0..40))
  var garden = Garden(packets.deal(edit rng))
  fill_the_fence(edit garden)
  expect looks.fence(garden.kept_plants()).all(post => post.climber is not none)
}

test "the festival begins when the fence is full" with test_tabs {
  var garden = known_garden()
  expect not open_garden(garden).is_visible(css(".festival"))
  fill_the_fence(edit garden)
  tab = open_garden(garden)
  expect tab.is_visible(css(".festival")) and tab.count(css(".grown")) == 14
  expect tab.texts(css(".score")) == ["14 of 14 on the festival fence"]
  expect tab.has_text(css(".guide"), "The fence is full")
  expect tab.texts(css(".stage"))[1..] == ["Pink", "Crimson", "Purple", "Blue"]
}

test "the festival waits for the very last post, and begins in sight" with test_tabs {
  set_time_limit(120s)
  var full = known_garden(), garden = known_garden()
  fill_the_fence(edit full)

  // This replays that garden, up to the keeping of its last plant, which is the blue crown.
  kept = full.kept_plants()
  for at, cross in full.crosses {
    raise(edit garden, cross.mother, cross.father, luck: at)
    for it in kept[..kept.size - 1].filter(it => it.origin.seedling.cross_number() == at) {
      garden.set_on_shelf(it.origin.seedling, true)
    }
  }

  tab = open_garden(garden)
  expect tab.texts(css(".score")) == ["13 of 14 on the festival fence"]
  expect not tab.is_visible(css(".festival"))
  tab.click("Keep pot {kept[kept.size - 1].origin.seedling.pot + 1}")
  expect tab.is_visible(css(".festival")) and tab.bounding_box(css(".festival")).y == 0.0
}

test "following the notebook's advice maps the whole chain" with test_tabs {
  tab = open_garden(finished_garden())
  expect tab.texts(css(".web .letter")) == ["A", "B", "A", "C", "B", "A"]
  expect tab.texts(css(".stage")) == ["B", "C", "A", "Pink", "Crimson", "Purple", "Blue"]
  expect tab.is_visible("The whole chain is mapped!")
  expect tab.has_text(css(".guide"), "and the chain is mapped")
}
