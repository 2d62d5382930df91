import ./helpers { crane, keep, known_garden, moon, pod, raise, shell }
import ./petals { Bloom }

test "two whites make purple, unless they share their break" {
  var garden = known_garden()
  raise(edit garden, moon, shell)
  raise(edit garden, moon, crane)
  expect garden.records().map(it => it.title()) == ["Moon × Shell", "Moon × Crane"]
  expect garden.records()[0].blooms == List.filled(16, Bloom.plain(:purple))
  expect garden.records()[1].blooms == List.filled(16, Bloom.plain(:amber))
}

test "a cross is recorded when its last pot blooms, and holds the tray until then" {
  var garden = known_garden()
  cross = Cross { mother: moon, father: shell, pod: pod(1) }
  expect garden.sow(cross)
  for pot in 0..16 { garden.tend(pot, :water) }
  for pot in 1..16 { garden.tend(pot, :stake) }
  expect garden.records().is_empty() and not garden.sow(cross)
  garden.tend(0, :stake)
  garden.tend(0, :stake)
  expect garden.crosses == [cross] and garden.sowing is none
}

test "a tray that's tipped out leaves no record, and nothing to keep" {
  var garden = known_garden()
  expect garden.sow(Cross { mother: moon, father: shell, pod: pod(1) })
  garden.set_on_shelf(Seedling { cross: 0, pot: 0 }, true)
  garden.tip_out()
  expect garden == known_garden()
}

test "a plant from some other garden can't be a parent" {
  var garden = known_garden()
  expect not garden.sow(Cross { mother: moon, father: :kept(0), pod: pod(1) })
}

test "a seedling that's kept twice, or put away and fetched back, is one plant" {
  var garden = known_garden()
  raise(edit garden, moon, shell)
  expect keep(edit garden, 4) == :kept(0)
  expect keep(edit garden, 4) == :kept(0)
  garden.set_on_shelf(Seedling { cross: 0, pot: 4 }, false)
  expect garden.kept_plants().map(it => it.is_on_shelf) == [false]
  expect keep(edit garden, 4) == :kept(0)
  expect garden.kept_plants().map(it => it.is_on_shelf) == [true]
}
