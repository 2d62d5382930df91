// As much of the pigment chain as the recorded crosses have uncovered. Only the claims here may
// look at a pigment's true place, which is `Int(pigment)`.
import ./groups { Sorting }
import ./petals { Bloom, Pigment }
import ./plants { Record }

// There are two ways to see that one pigment comes before another.
// - Parents that stop at the same pigment both lack the next step, so their seedlings can't get
//   further. One that shows another pigment has fallen back.
// - A switch only ever holds a region back, so a rim's pigment comes before that of its tips.
pub type Reason = fell_back | held_back

pub data Clue { earlier: Pigment, later: Pigment, reason: Reason, cross: Size }

pub fn Clue.is_seen_in(self, record: Record, bloom: Bloom) -> Bool {
  @earlier != @later and match @reason {
    :fell_back => record.mother.bloom.tip == @later
      and record.father.bloom.tip == @later
      and bloom.tip == @earlier
    :held_back => bloom.rim == @earlier and bloom.tip == @later
  }
}

// Nobody needs a clue that white comes before color, and only the lamp tells whites apart.
fn Clue.is_worth_noting(self, has_lamp: Bool) -> Bool {
  @earlier.is_white() == @later.is_white() and (has_lamp or not @later.is_white())
}

// The first clue to each pair of pigments.
pub fn clues(records: [Record], has_lamp: Bool) -> List<Clue> {
  claim every clue in result { is_on_record(clue, records) }
  claim has_lamp
    or every clue in result { not clue.earlier.is_white() and not clue.later.is_white() }

  var found = List<Clue>()
  for cross, record in records {
    for bloom in record.blooms {
      for clue in [
        Clue { earlier: bloom.tip, later: record.mother.bloom.tip, reason: :fell_back, cross },
        Clue { earlier: bloom.rim, later: bloom.tip, reason: :held_back, cross },
      ] {
        if not clue.is_seen_in(record, bloom) or not clue.is_worth_noting(has_lamp) { continue }
        if not found.any(it => it.earlier == clue.earlier and it.later == clue.later) {
          found.push(clue)
        }
      }
    }
  }

  found
}

pub spec fn is_on_record(clue: Clue, records: [Record]) -> Bool {
  record = records.get(clue.cross) else return false
  any bloom in record.blooms { clue.is_seen_in(record, bloom) }
}

pub spec fn are_true(clues: [Clue]) -> Bool {
  every clue in clues { Int(clue.earlier) < Int(clue.later) }
}

// Follows at most `hops` clues from one pigment to the other.
fn is_known_before(a: Pigment, b: Pigment, clues: [Clue], hops: Size = petals.steps.size) -> Bool {
  claim if result and are_true(clues) { Int(a) < Int(b) }

  if a.is_white() and not b.is_white() { return true }
  if hops == 0 { return false }
  for clue in clues {
    if clue.earlier != a { continue }
    if clue.later == b or is_known_before(clue.later, b, clues, hops: hops - 1) { return true }
  }

  false
}

// The white pigment of each lettered break, and then every color that has bloomed.
pub fn pigments_seen(records: [Record], sorting: Sorting) -> List<Pigment> {
  proved require every group in sorting.lettered { groups.was_crossed(group.founder, records) }
  claim every pigment: Pigment {
    result.has(pigment) == (whites(records, sorting).has(pigment) or has_bloomed(pigment, records))
  }

  var seen = whites(records, sorting)
  blooms = records.flat_map(record => record.blooms)
  for at, bloom in blooms {
    invariant every it: Pigment {
      seen.has(it) == (whites(records, sorting).has(it) or is_a_color_in(it, blooms[..at]))
    }

    spec before = seen
    pigments = [bloom.tip, bloom.rim]
    for done, pigment in pigments {
      invariant every it: Pigment {
        seen.has(it) == (before.has(it) or (not it.is_white() and pigments[..done].has(it)))
      }

      if not pigment.is_white() and not seen.has(pigment) { seen.push(pigment) }
    }
  }

  seen
}

pub spec fn has_bloomed(color: Pigment, records: [Record]) -> Bool {
  any record in records { is_a_color_in(color, record.blooms) }
}

spec fn is_a_color_in(color: Pigment, blooms: [Bloom]) -> Bool {
  not color.is_white() and any bloom in blooms { bloom.tip == color or bloom.rim == color }
}

// The pigment at which each lettered break stops, in the order of the letters.
pub fn whites(records: [Record], sorting: Sorting) -> List<Pigment> {
  proved require every group in sorting.lettered { groups.was_crossed(group.founder, records) }
  claim result.size == sorting.lettered.size
  claim every index, group in sorting.lettered {
    any record in records {
      any parent in [record.mother, record.father] {
        parent.id == :packet(group.founder) and parent.bloom.tip == result[index]
      }
    }
  }

  parents = records.flat_map(record => [record.mother, record.father])
  sorting.lettered.map(group => {
    founder = parents.first_where(plant => plant.id == :packet(group.founder))
    founder?.bloom.tip else panic("a packet is lettered only once it has been crossed")
  })
}

// Splits the pigments into stages whose order is certain. Within a stage, it isn't yet.
pub fn stages(seen: [Pigment], clues: [Clue]) -> List<List<Pigment>> {
  claim if are_true(clues) { are_in_order(result) }
  claim is_permutation(result.flat_map(stage => stage), seen)

  line = seen.sorted_by(pigment => seen.count(other => is_known_before(other, pigment, clues)))
  var found = List<List<Pigment>>(), start = 0
  for end in 1..=line.size {
    invariant if are_true(clues) {
      are_in_order(found) and every stage in found { comes_before(stage, line[start..]) }
    }

    invariant start < end and found.flat_map(stage => stage) == line[..start]

    if are_all_known_before(line[start..end], line[end..], clues) {
      found.push(line[start..end])
      start = end
    }
  }

  found
}

// Every pigment has been found, and has a stage to itself.
pub fn is_mapped(found: [List<Pigment>]) -> Bool { found.size == Pigment.all.size }

fn are_all_known_before(stage: [Pigment], rest: [Pigment], clues: [Clue]) -> Bool {
  claim if result and are_true(clues) { comes_before(stage, rest) }

  stage.all(a => rest.all(b => is_known_before(a, b, clues)))
}

spec fn comes_before(stage: [Pigment], rest: [Pigment]) -> Bool {
  every a in stage {
    every b in rest { Int(a) < Int(b) }
  }
}

pub spec fn are_in_order(stages: [List<Pigment>]) -> Bool {
  every later in 0..stages.size {
    every earlier in 0..later { comes_before(stages[earlier], stages[later]) }
  }
}
