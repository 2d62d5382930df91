import random
import ./garden { Garden }
import ./helpers { crane, frost, known_garden, lace, moon, raise, shell, vega }
import ./packets
import ./petals { Bloom }
import ./plants { Plant }

fn sorting_after(crosses: [(PlantId, PlantId)]) -> Sorting {
  var garden = known_garden()
  for (mother, father) in crosses { raise(edit garden, mother, father) }

  sort_out(garden.records())
}

fn letters(sorting: Sorting) -> List<Text> { Packet.all.map(it => sorting.letters_of(:packet(it))) }

fn all_white(mother: PlantId, father: PlantId) -> Record {
  bloom = Bloom.plain(:ice)
  Record {
    mother: Plant { id: mother, bloom },
    father: Plant { id: father, bloom },
    blooms: List.filled(16, bloom),
  }
}

test "with no crosses, every packet stands alone" {
  sorting = sort_out([])
  expect sorting.lettered.is_empty()
  expect sorting.loose == Packet.all.map(founder => Group { founder, links: [] })
}

test "a trail of white crosses joins packets that never met, in any order" {
  expect sorting_after([(vega, crane), (moon, crane)]).loose[0].links == [
    Link { plant: crane, tester: :moon, cross: 1 },
    Link { plant: vega, tester: :crane, cross: 0 },
  ]
}

test "two packets that repair the same third aren't grouped for that" {
  expect letters(sorting_after([(moon, shell), (crane, shell)])) == ["A", "B", "", "", "", ""]
}

test "a break keeps its letter when an earlier packet also turns out to differ" {
  crosses = [(shell, frost), (vega, shell), (vega, frost), (moon, shell), (moon, frost)]
  expect letters(sorting_after(crosses)) == ["", "A", "", "B", "", "C"]
  expect letters(sorting_after(crosses + [(moon, vega), (lace, shell)]))
    == ["C", "A", "", "B", "A", "C"]
}

test "a plant with two breaks joins two groups, and doesn't merge them" {
  records = [all_white(moon, :kept(0)), all_white(:kept(0), shell)]
  expect group_of(:moon, records).links.map(it => it.plant) == [:kept(0)]
  expect group_of(:shell, records).links.map(it => it.plant) == [:kept(0)]
}

test "a white tray from two homegrown plants groups nothing" {
  records = [all_white(moon, :kept(0)), all_white(:kept(0), :kept(1))]
  expect finding(records[1]) == :unsure
  expect not group_of(:moon, records).has(:kept(1))
}

test "answering the open questions sorts any garden into its true groups" (seed: u32) {
  var rng = random.new(seed)
  breaks = packets.deal(edit rng)
  var garden = Garden(breaks)
  while sort_out(garden.records()).open_question(garden.records()) is some((a, b)) {
    raise(edit garden, :packet(a), :packet(b))
    expect garden.crosses.size <= 12
  }

  sorting = sort_out(garden.records())
  expect sorting.is_finished() and sorting.lettered.size == 3
  found = letters(sorting)
  for a in 0..6 {
    for b in 0..6 { expect (found[a] == found[b]) == (breaks[a] == breaks[b]) }
  }
}
