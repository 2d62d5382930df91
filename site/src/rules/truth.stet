// The notebook never sees a gene. These proofs show that what it concludes is true all the same.
part proofs/truth

import ./chain { Clue }
import ./garden { Garden }
import ./genes { Genome }
import ./groups { Group, Link, Sorting }
import ./notes { Notes }
import ./packets { Break, Packet }
import ./petals { Pigment }
import ./plants { PlantId, Record }
import ./pods { Pot }

// This is about the very notes that game.stet works out, and requires nothing of the garden.
pub proof fn notes_are_true(garden: Garden) {
  spec records = garden.records()
  spec notes = Notes(records)
  spec all_groups = notes.sorting.lettered + notes.sorting.loose

  // Recorded crosses support each group, and it leaves out no plant that one of them brings in.
  claim every group in all_groups { groups.is_supported(group, records) }
  claim every group in all_groups {
    every record in records { group.takes_in(record) }
  }

  // A group's plants really do share a break, both those that it lists and those that it marks.
  claim every group in all_groups { is_true_group(garden, group) }
  claim every group in all_groups {
    every id: PlantId {
      if group.has(id) { has_break_of(garden, id, group.founder) }
    }
  }

  // Different letters mean different breaks.
  spec lettered = notes.sorting.lettered
  claim every later in 0..lettered.size {
    every earlier in 0..later {
      have_different_breaks(garden, lettered[earlier], lettered[later])
    }
  }

  // The questions end, and the lamp is lent, just when every packet has a letter. There are then
  // three letters.
  spec is_sorted = every packet: Packet {
    any group in lettered { group.has(:packet(packet)) }
  }

  claim (notes.question is none) == is_sorted and notes.has_lamp == is_sorted
  claim lettered.size <= 3 and if is_sorted { lettered.size == 3 }

  // Each clue was seen in the cross that it names, and nothing on the chain is in a wrong order.
  claim every clue in notes.clues { chain.is_on_record(clue, records) }
  claim chain.are_true(notes.clues) and chain.are_in_order(notes.stages)

  // Each letter's white is the pigment just before its broken step.
  claim are_true_whites(garden, lettered, notes.whites)

  prove every group in all_groups { is_true_group(garden, group) } by {
    groups_are_true(garden, records, group)
  }

  prove every later in 0..lettered.size {
    every earlier in 0..later {
      have_different_breaks(garden, lettered[earlier], lettered[later])
    }
  } by {
    letters_are_true(garden, records, lettered[earlier], lettered[later])
  }

  whites_are_true(garden, records, notes.sorting)
  questions_end_when_sorted(garden, records)
  letters_are_three(garden, lettered)
  prove every clue in notes.clues { Int(clue.earlier) < Int(clue.later) } by {
    clues_are_true(garden, records, clue)
  }
}

// Two packets are joined by a line just when they've been crossed, and the line says truly whether
// they share a break.
pub proof fn lines_are_true(garden: Garden, a: Packet, b: Packet) {
  spec records = garden.records()
  spec lines = Notes(records).packet_crosses
  claim (lines.has((a, b)) or lines.has((b, a)))
    == any record in records { groups.is_cross_of((a, b), record) }

  spec is_shared = garden.break_of(a) == garden.break_of(b)
  claim if lines.get((a, b)) is some(line) {
    line == if is_shared { :same_break } else { :repaired }
  }

  prove every at, record in records {
    if groups.is_cross_of((a, b), record) { groups.is_all_white(record) == is_shared }
  } by {
    packet_cross_is_true(garden, records, at)
  }
}

// What the bench says of a cross between two whites is true.
pub proof fn findings_are_true(garden: Garden, at: Size) {
  require at < garden.crosses.size

  spec cross = garden.crosses[at]
  spec finding = groups.finding(garden.records()[at])
  spec is_shared = any kind: Break {
    lacks(garden, cross.mother, kind) and lacks(garden, cross.father, kind)
  }

  claim if finding is :same_break | :bred_true { is_shared }
  claim if finding == :repaired { not is_shared }

  records = garden.records()
  if finding == :same_break {
    if cross.mother is :packet(tester) {
      link_is_true(garden, records, Link { plant: cross.father, tester, cross: at })
    }

    if cross.father is :packet(tester) {
      link_is_true(garden, records, Link { plant: cross.mother, tester, cross: at })
    }
  }
}

spec fn lacks(garden: Garden, id: PlantId, kind: Break) -> Bool {
  genome = garden.genome(id) else return false
  not genome.has_dominant(kind.gene)
}

spec fn has_break_of(garden: Garden, id: PlantId, packet: Packet) -> Bool {
  lacks(garden, id, garden.break_of(packet))
}

spec fn is_true_group(garden: Garden, group: Group) -> Bool {
  every link in group.links { has_break_of(garden, link.plant, group.founder) }
}

spec fn have_different_breaks(garden: Garden, a: Group, b: Group) -> Bool {
  garden.break_of(a.founder) != garden.break_of(b.founder)
}

spec fn are_true_whites(garden: Garden, lettered: [Group], whites: [Pigment]) -> Bool {
  whites.size == lettered.size and every index, group in lettered {
    petals.steps.get(Int(whites[index])) == garden.break_of(group.founder).gene
  }
}
