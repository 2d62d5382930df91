import json
import ./helpers {
  aoi, crane, family_garden, frost, hana, keep, keep_early, known_garden, lace, moon, pod, raise,
  shell, sprout, stake_all,
}
import ./petals { Bloom }

test "two whites make purple, unless they share their break" {
  var garden = known_garden()
  raise(edit garden, moon, shell)
  raise(edit garden, moon, crane)
  expect garden.records().map(it => it.title()) == ["Moon × Shell", "Moon × Crane"]
  expect garden.records()[0].blooms == List.filled(16, Bloom.plain(:purple))
  expect garden.records()[1].blooms == List.filled(16, Bloom.plain(:amber))
}

test "however the breaks were dealt, Moon makes a tray of purples with Shell, Crane or Lace" {
  var deals = 0
  for number in 0..729 {
    var breaks = [Break.first; 6]
    for at in 0..6 { breaks[at] = Break.all[number / 3.pow(at) % 3] }
    if not packets.is_fair_deal(breaks) { continue }

    var garden = Garden(breaks)
    for mother in [shell, crane, lace] { raise(edit garden, mother, moon, luck: number) }
    colored = garden.records().filter(it => it.blooms.any(bloom => not bloom.is_white()))
    expect colored.first()?.blooms == List.filled(16, Bloom.plain(:purple))
    deals += 1
  }

  expect deals == 450
}

test "a cross is recorded when its last pot blooms, and holds the tray until then" {
  var garden = known_garden()
  cross = Cross { mother: moon, father: shell, pod: pod(1) }
  expect garden.sow(cross)
  for pot in 0..16 { garden.tend(pot, :water) }
  for pot in 1..16 { garden.tend(pot, :stake) }
  expect garden.records().is_empty() and not garden.sow(cross)
  garden.tend(0, :stake)
  garden.tend(0, :stake)
  expect garden.crosses == [cross] and garden.sowing is none
}

test "a tray that's tipped out leaves no record, and nothing to keep" {
  var garden = known_garden()
  expect garden.sow(Cross { mother: moon, father: shell, pod: pod(1) })
  garden.set_on_shelf(Seedling(0, 0), true)
  garden.tip_out()
  expect garden == known_garden()
}

test "a plant from some other garden can't be a parent" {
  var garden = known_garden()
  expect not garden.sow(Cross { mother: moon, father: :kept(0), pod: pod(1) })
}

test "a seedling that's kept twice, or put away and fetched back, is one plant" {
  var garden = known_garden()
  raise(edit garden, moon, shell)
  expect keep(edit garden, 4) == :kept(0)
  expect keep(edit garden, 4) == :kept(0)
  garden.set_on_shelf(Seedling(0, 4), false)
  expect garden.kept_plants().map(it => it.is_on_shelf) == [false]
  expect keep(edit garden, 4) == :kept(0)
  expect garden.kept_plants().map(it => it.is_on_shelf) == [true]
}

test "a pot can be kept once it has bloomed, and not before" {
  var garden = known_garden()
  expect garden.sow(Cross { mother: moon, father: lace, pod: pod(1) })
  for chore in [Chore.water, :stake] {
    garden.set_on_shelf(Seedling(0, 2), true)
    expect garden.kept_plants().is_empty()
    garden.tend(2, chore)
  }

  for cross in 0..2 {
    for pot in 0..16 { garden.set_on_shelf(Seedling(cross, pot), true) }
  }

  expect garden.kept_plants().map(it => (it.origin.seedling, it.origin.title(), it.plant.bloom))
    == [(Seedling(0, 2), "Moon × Lace", Bloom.plain(:purple))]
  expect garden.records().is_empty()
}

test "keeping early leaves the garden that keeping afterward does" (presses: List<(Pot, Bool)>) {
  var early = family_garden(1)
  sprout(edit early, aoi, aoi)
  var late = copy early
  stake_all(edit late)
  for (pot, is_on_shelf) in presses {
    early.tend(pot, :stake)
    early.set_on_shelf(Seedling(1, pot), is_on_shelf)
    late.set_on_shelf(Seedling(1, pot), is_on_shelf)
    expect early.kept_plants() == late.kept_plants()
  }

  stake_all(edit early)
  expect json.encode(early) == json.encode(late)
}

test "a plant outlasts its tray, and isn't taken for the next cross's seedling in that pot" {
  var garden = known_garden()
  sprout(edit garden, moon, lace)
  keep_early(edit garden, 2)
  garden.tip_out()
  sprout(edit garden, aoi, frost)
  keep_early(edit garden, 2)
  garden.tip_out()
  raise(edit garden, moon, crane)
  expect keep(edit garden, 2) == :kept(2)
  expect garden.records().map(it => it.title()) == ["Moon × Crane"]
  expect garden.kept_plants().map(it => (it.origin.title(), it.is_on_shelf))
    == [("Moon × Lace", true), ("Aoi × Frost", true), ("Moon × Crane", true)]
}

test "of a tray that was tipped out, only a plant that was kept can be fetched back" {
  var garden = known_garden()
  sprout(edit garden, moon, lace)
  keep_early(edit garden, 2)
  garden.set_on_shelf(Seedling(0, 2), false)
  garden.tend(3, :stake)
  garden.tip_out()
  expect garden.kept_plants().map(it => it.is_on_shelf) == [false]
  for pot in 0..16 {
    garden.set_on_shelf(Seedling(0, pot).after_tipping_out(0), true)
  }

  expect garden.kept_plants().map(it => (it.origin.seedling.pot, it.is_on_shelf)) == [(2, true)]
}

type Move = sow(mother: u8, father: u8) | keep_pot(Pot) | finish | tip_out

test "whatever is kept, finished or tipped out, each plant stays as it bloomed, and the save is read" (
  moves: List<Move>,
) {
  var garden = known_garden()
  var ids: List<PlantId> = [moon, lace, frost]
  var seen = List<(Text, Pot, Bloom)>()
  for luck, move in moves {
    match move {
      :sow(a, b) => if garden.sowing is none {
        sprout(edit garden, ids[Int(a) % ids.size], ids[Int(b) % ids.size], luck: luck)
      }
      :keep_pot(pot) => if (garden.sowing, garden.coming_record()) is (some(sowing), some(record)) {
        if sowing.tray.pots[pot] != :blooming {
          ids.push(:kept(seen.size))
          seen.push((record.title(), pot, record.blooms[pot]))
        }

        keep_early(edit garden, pot)
      }
      :finish => stake_all(edit garden)
      :tip_out => garden.tip_out()
    }

    expect garden.kept_plants()
        .map(it => (it.origin.title(), it.origin.seedling.pot, it.plant.bloom))
      == seen
    expect json.try_decode<Garden>(json.encode(garden)) == garden
  }
}
