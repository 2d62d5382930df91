import ./looks
import ./plants { Plant }

fn crossing(mother: Pigment, father: Pigment, seedling: Bloom) -> Record {
  Record {
    mother: Plant { id: :kept(0), bloom: Bloom.plain(mother) },
    father: Plant { id: :kept(1), bloom: Bloom.plain(father) },
    blooms: [Bloom.plain(mother), seedling],
  }
}

fn falling(from: Pigment, to: Pigment) -> Record { crossing(from, from, Bloom.plain(to)) }

fn mapped(records: [Record]) -> Text {
  seen = pigments_seen(records, groups.sort_out(records))
  stages(seen, clues(records, false)).map(stage => stage.map(it => it.name).join(" ")).join(" > ")
}

test "nothing is mapped without crosses, and parents that differ give no order" {
  expect mapped([]) == ""
  expect mapped([crossing(:purple, :crimson, Bloom.plain(:pink))]) == "purple pink"
}

test "clues join up, whatever order they were found in" {
  records = [falling(:blue, :purple), falling(:crimson, :pink), falling(:purple, :crimson)]
  expect mapped(records[..1]) == "purple > blue"
  expect not mapped(records[..2]).contains(">")
  expect mapped(records) == "pink > crimson > purple > blue"
}

test "two pigments that both come before a third stay unsettled" {
  expect mapped([falling(:purple, :crimson), falling(:purple, :pink)]) == "crimson pink > purple"
}

test "a star shows that its ground comes before its rays" {
  expect mapped([crossing(:blue, :purple, looks.star(:blue))]) == "pink > blue"
}

test "whites give clues only under the lamp, and each clue is noted once" {
  records = [falling(:purple, :ice), falling(:amber, :ice), falling(:amber, :ice)]
  expect clues(records, false).is_empty()
  expect clues(records, true)
    == [Clue { earlier: :ice, later: :amber, reason: :fell_back, cross: 1 }]
}

test "every pigment that was seen is in just one stage" (
  seen: Set<Pigment>,
  pairs: Set<(Pigment, Pigment)>,
) {
  var pigments = List<Pigment>(), known = List<Clue>()
  for pigment in seen { pigments.push(pigment) }
  for (earlier, later) in pairs {
    known.push(Clue { earlier, later, reason: :fell_back, cross: 0 })
  }

  known.retain(clue => Int(clue.earlier) < Int(clue.later))
  expect stages(pigments, known).flat_map(it => it).sorted_by(it => Int(it))
    == pigments.sorted_by(it => Int(it))
}
