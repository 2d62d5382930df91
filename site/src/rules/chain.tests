import random
import ./looks
import ./plants { Plant }

fn crossing(mother: Pigment, father: Pigment, seedling: Bloom) -> Record {
  Record {
    mother: Plant { id: :kept(0), bloom: Bloom.plain(mother) },
    father: Plant { id: :kept(1), bloom: Bloom.plain(father) },
    blooms: [Bloom.plain(mother), seedling],
  }
}

fn falling(from: Pigment, to: Pigment) -> Record { crossing(from, from, Bloom.plain(to)) }

fn mapped(records: [Record]) -> Text {
  seen = pigments_seen(records, groups.sort_out(records))
  stages(seen, clues(records, false)).map(stage => stage.map(it => it.name).join(" ")).join(" > ")
}

test "nothing is mapped without crosses, and parents that differ give no order" {
  expect mapped([]) == ""
  expect mapped([crossing(:purple, :crimson, Bloom.plain(:pink))]) == "purple pink"
}

test "clues join up, whatever order they were found in" {
  records = [falling(:blue, :purple), falling(:crimson, :pink), falling(:purple, :crimson)]
  expect mapped(records[..1]) == "purple > blue"
  expect not mapped(records[..2]).contains(">")
  expect mapped(records) == "pink > crimson > purple > blue"
}

test "two pigments that both come before a third stay unsettled" {
  expect mapped([falling(:purple, :crimson), falling(:purple, :pink)]) == "crimson pink > purple"
}

test "a star shows that its ground comes before its rays" {
  expect mapped([crossing(:blue, :purple, looks.star(:blue))]) == "pink > blue"
}

test "whites give clues only under the lamp, and each clue is noted once" {
  records = [falling(:purple, :ice), falling(:amber, :ice), falling(:amber, :ice)]
  expect clues(records, false).is_empty()
  expect clues(records, true)
    == [Clue { earlier: :ice, later: :amber, reason: :fell_back, cross: 1 }]
}

test "every pigment that was seen is in just one stage" (
  seen: Set<Pigment>,
  pairs: Set<(Pigment, Pigment)>,
) {
  var pigments = List<Pigment>(), known = List<Clue>()
  for pigment in seen { pigments.push(pigment) }
  for (earlier, later) in pairs {
    known.push(Clue { earlier, later, reason: :fell_back, cross: 0 })
  }

  known.retain(clue => Int(clue.earlier) < Int(clue.later))
  expect stages(pigments, known).flat_map(it => it).sorted_by(it => Int(it))
    == pigments.sorted_by(it => Int(it))
}

// Joins every two pigments that have a third between them.
fn close(edit related: [[Bool; 7]; 7]) {
  for via in 0..7 {
    for a in 0..7 {
      for b in 0..7 {
        related[a][b] = related[a][b] or (related[a][via] and related[via][b])
      }
    }
  }
}

test "pigments share a stage exactly when the clues leave their order open" {
  // These are all the sets of clues that there can be, among three whites and among four colors.
  pairs = [(0, 1), (0, 2), (1, 2), (3, 4), (3, 5), (3, 6), (4, 5), (4, 6), (5, 6)]
  var rng = random.new(1)
  for chosen in 0..512 {
    var known = List<Clue>(), is_before = [[false; 7]; 7], is_tied = [[false; 7]; 7]
    for bit, (a, b) in pairs {
      if (chosen >> bit) & 1 == 0 { continue }
      is_before[a][b] = true
      known.push(Clue {
        earlier: Pigment.all[a],
        later: Pigment.all[b],
        reason: :fell_back,
        cross: 0,
      })
    }

    close(edit is_before)
    for (a, b) in pairs {
      is_tied[a][b] = not is_before[a][b]
      is_tied[b][a] = not is_before[a][b]
    }

    close(edit is_tied)
    var seen = Pigment.all.map(it => it)
    rng.shuffle(edit seen)
    rng.shuffle(edit known)
    found = stages(seen, known)
    stage_of = Pigment.all.map(pigment => found.find_where(stage => stage.has(pigment)))
    for b in 0..7 {
      for a in 0..b { expect (stage_of[a] == stage_of[b]) == is_tied[a][b] }
    }
  }
}
