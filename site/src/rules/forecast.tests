import ./garden { Garden, KeptPlant }
import ./helpers {
  aoi, family_garden, hana, lace, moon, named_in, played, profile_in, shell, sora, ume,
}
import ./plants { Plant, PlantId }
import ./seedlings { Origin }

fn names(garden: Garden, a: PlantId, b: PlantId) -> List<Text> {
  of_cross(profile_in(garden, a), profile_in(garden, b), garden.records())
    .map(it => looks.label(it, :daylight))
}

test "two whites forecast only what they have bloomed together, either way round" {
  garden = family_garden(1)
  expect names(garden, moon, lace) == ["Purple"] and names(garden, lace, moon) == ["Purple"]
  expect names(garden, aoi, moon) == ["Purple"]
  expect names(garden, each(moon, shell), moon).is_empty()
}

test "a look with no rim needs a colored parent with no rim" {
  expect names(family_garden(2), hana, hana) == ["Purple rim"]
  expect names(family_garden(2), aoi, hana) == ["Purple", "Purple rim"]
  garden = family_garden(6)
  expect names(garden, sora, lace) == ["Purple", "Purple rim"]
  expect names(garden, hana, lace) == ["Purple rim"] and names(garden, lace, lace).is_empty()
}

test "hidden traits combine, in looks that have never bloomed" {
  garden = family_garden(7)
  expect names(garden, sora, sora) == ["Pink", "Purple", "Pink rim", "Purple rim"]
  expect names(garden, ume, ume) == ["Purple", "Blue", "Purple rim", "Blue rim"]
}

// The README's rule, worked on the names of looks.
fn forecast_by_name(a: Profile, b: Profile, records: [Record]) -> List<Bloom> {
  colors: List<Text> = ["white", "pink", "crimson", "purple", "blue"]
  shown = [a, b].map(it => named_in(it.plant.bloom))
  known = [a, b].map(it => named_in(it.plant.bloom) + it.hidden.map(hidden => "{hidden.kind.name}"))
  trays = records.filter(it => {
    parents = [it.mother.id, it.father.id]
    parents == [a.plant.id, b.plant.id] or parents == [b.plant.id, a.plant.id]
  })

  looks.wanted.filter(look => {
    if trays.any(it => it.blooms.has(look)) { return true }
    words = named_in(look)
    from_here_on = colors[(colors.find(words[0]) else panic("it has no color"))..]
    words.all(word => word == "blue" or known.all(it => it.has(word)))
      and shown.any(it => from_here_on.has(it[0]))
      and (words.has("rim") or shown.any(it => it[0] != "white" and not it.has("rim")))
      and (words.has("pink")
        or words.has("star")
        or shown.any(it => colors[2..].has(it[0]) and not it.has("star")))
  })
}

test "every forecast is the one that the looks' names give" {
  set_time_limit(120s)
  garden = played(u32(each(0..12)))
  (records, everyone) = (garden.records(), profiles.of_garden(garden))
  for a in everyone {
    for b in everyone {
      expect of_cross(a, b, records) == forecast_by_name(a, b, records)
    }
  }
}

test "a hint's pair is on the shelf and can give the look, and no such pair shows more of it" {
  set_time_limit(120s)
  var garden = played(u32(each(0..12)))
  for at, it in garden.kept_plants() {
    if at % 4 == 0 { garden.set_on_shelf(it.origin.seedling, false) }
  }

  (records, everyone) = (garden.records(), profiles.of_garden(garden))
  shelf = everyone.filter(it => it.is_on_shelf)
  var most = Map<Bloom, Int>()
  for a in shelf {
    for b in shelf {
      for look in of_cross(a, b, records) {
        most[look] = max(most.get(look) else 0, words_shared(a, b, look))
      }
    }
  }

  for look in looks.wanted {
    pair = best_pair(look, everyone, records)
    expect pair.map(((a, b)) => words_shared(a, b, look)) == most.get(look)
    if pair is some((a, b)) {
      expect shelf.has(a) and shelf.has(b) and of_cross(a, b, records).has(look)
    }
  }
}

fn words_shared(a: Profile, b: Profile, look: Bloom) -> Int {
  (named_in(a.plant.bloom) + named_in(b.plant.bloom)).count(word => named_in(look).has(word))
}

fn by_day(bloom: Bloom) -> Bloom {
  if bloom.is_white() { Bloom.plain(:ice) } else { bloom }
}

fn seen_by_day(plant: Plant) -> Plant { Plant { ..plant, bloom: by_day(plant.bloom) } }

test "making every white the same changes no hidden trait, forecast or hint" {
  set_time_limit(120s)
  garden = played(u32(each(0..12)))
  (records, everyone) = (garden.records(), profiles.of_garden(garden))
  day_records = records.map(it => Record {
    mother: seen_by_day(it.mother),
    father: seen_by_day(it.father),
    blooms: it.blooms.map(by_day),
  })

  by_daylight = profiles.of_plants(
    garden.packet_plants().map(seen_by_day),
    garden.kept_plants().map(it => KeptPlant {
      ..it,
      plant: seen_by_day(it.plant),
      origin: Origin {
        ..it.origin,
        mother: seen_by_day(it.origin.mother),
        father: seen_by_day(it.origin.father),
      },
    }),
    day_records,
  )
  for first, a in everyone {
    expect by_daylight[first].hidden == a.hidden
    for second, b in everyone {
      expect of_cross(by_daylight[first], by_daylight[second], day_records)
        == of_cross(a, b, records)
    }
  }

  for look in looks.wanted {
    expect best_pair(look, by_daylight, day_records).map(((a, b)) => (a.plant.id, b.plant.id))
      == best_pair(look, everyone, records).map(((a, b)) => (a.plant.id, b.plant.id))
  }
}
