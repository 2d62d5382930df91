import ./garden { Cross, Garden }
import ./helpers {
  aoi, family_garden, frost, hana, kiku, known_garden, lace, momo, moon, named_in, played, pod,
  profile_in, shell, sora, ume,
}
import ./looks

fn proofs_in(profile: Profile) -> List<Text> {
  own_cross = profile.origin?.seedling.crosses_before
  profile.hidden.map(it => match it.witness {
    :parent => "{it.kind.name}: parent in {(own_cross else panic("a packet has no parents")) + 1}"
    :seedling(cross) => "{it.kind.name}: seedling in {cross + 1}"
  })
}

fn hidden_in(garden: Garden, id: PlantId) -> List<Text> { proofs_in(profile_in(garden, id)) }

test "packets hide nothing until a cross shows it, and a plant doesn't hide what it shows" {
  expect of_garden(known_garden()).all(it => it.hidden.is_empty())
  garden = family_garden(1)
  expect hidden_in(garden, each(moon, lace)) == ["purple: seedling in 1"]
  expect hidden_in(garden, each(aoi, shell)).is_empty()
}

test "a tray proves nothing until its last pot has bloomed" {
  var garden = family_garden(1)
  expect garden.sow(Cross { mother: aoi, father: aoi, pod: pod(1) })
  blooms = garden.coming_record()?.blooms else panic("nothing was sown")
  last = blooms.find_where(it => it != looks.rim(:purple)) else panic("they all have rims")
  for pot in 0..16 {
    garden.tend(pot, :water)
    if pot != last { garden.tend(pot, :stake) }
  }

  expect hidden_in(garden, aoi).is_empty()
  var tipped = copy garden
  tipped.tip_out()
  expect hidden_in(tipped, aoi).is_empty()

  garden.tend(last, :stake)
  expect hidden_in(garden, aoi) == ["rim: seedling in 2"]
  expect hidden_in(garden, lace) == ["purple: seedling in 1"]
}

test "parents and seedlings prove a trait, and the earliest proof is the one that's given" {
  garden = family_garden(7)
  expect hidden_in(garden, kiku) == ["pink: seedling in 4"]
  expect hidden_in(garden, momo) == ["purple: parent in 4"]
  expect hidden_in(garden, sora) == ["pink: parent in 5", "rim: parent in 5"]
  expect hidden_in(garden, lace) == ["purple: seedling in 1", "rim: seedling in 6"]
  expect hidden_in(garden, ume) == ["purple: parent in 7", "rim: parent in 7"]
  expect hidden_in(garden, frost) == ["purple: seedling in 7"]
  expect hidden_in(garden, hana).is_empty()
}

test "a plant hides just what the names of its parents and seedlings add to its own" (seed: u32) {
  garden = played(seed)
  records = garden.records()
  for it in of_garden(garden) {
    var seen = Map<Text, Text>()
    if it.origin?.seedling is some(seedling) {
      record = records[seedling.crosses_before]
      for word in named_in(record.mother.bloom) + named_in(record.father.bloom) {
        seen[word] = "{word}: parent in {seedling.crosses_before + 1}"
      }
    }

    for cross, record in records {
      if record.mother.id != it.plant.id and record.father.id != it.plant.id { continue }
      for word in record.blooms.flat_map(named_in) {
        _ = seen.get_or_insert(word, "{word}: seedling in {cross + 1}")
      }
    }

    seen.retain(
      (word, _) => word != "white" and word != "blue" and not named_in(it.plant.bloom).has(word)
    )
    expect proofs_in(it).sorted() == seen.values().sorted()
  }
}
