// The notebook never sees a gene. These proofs show that what it concludes is true all the same.
import ./chain { Clue }
import ./garden { Garden }
import ./genes { Genome }
import ./groups { Group, Link, Sorting }
import ./notes { Notes }
import ./packets { Break, Packet }
import ./petals { Pigment }
import ./plants { PlantId, Record }
import ./pods { Pot }

// This is about the very notes that game.stet works out, and requires nothing of the garden.
pub proof fn notes_are_true(garden: Garden) {
  spec records = garden.records()
  spec notes = Notes(records)
  spec all_groups = notes.sorting.lettered + notes.sorting.loose

  // Recorded crosses support each group, and its plants really do share a break.
  claim every group in all_groups { groups.is_supported(group, records) }
  claim every group in all_groups { is_true_group(garden, group) }

  // Different letters mean different breaks.
  spec lettered = notes.sorting.lettered
  claim every later in 0..lettered.size {
    every earlier in 0..later {
      have_different_breaks(garden, lettered[earlier], lettered[later])
    }
  }

  // The questions end, and the lamp is lent, just when every packet has a letter. There are then
  // three letters.
  spec is_sorted = every packet: Packet {
    any group in lettered { group.has(:packet(packet)) }
  }

  claim (notes.question is none) == is_sorted and notes.has_lamp == is_sorted
  claim lettered.size <= 3 and if is_sorted { lettered.size == 3 }

  // Each clue was seen in the cross that it names, and nothing on the chain is in a wrong order.
  claim every clue in notes.clues { chain.is_on_record(clue, records) }
  claim chain.are_true(notes.clues) and chain.are_in_order(notes.stages)

  // Each letter's white is the pigment just before its broken step.
  claim are_true_whites(garden, lettered, notes.whites)

  prove every group in all_groups { is_true_group(garden, group) } by {
    groups_are_true(garden, records, group)
  }

  prove every later in 0..lettered.size {
    every earlier in 0..later {
      have_different_breaks(garden, lettered[earlier], lettered[later])
    }
  } by {
    letters_are_true(garden, records, lettered[earlier], lettered[later])
  }

  whites_are_true(garden, records, notes.sorting)
  questions_end_when_sorted(garden, records)
  letters_are_three(garden, lettered)
  prove every clue in notes.clues { Int(clue.earlier) < Int(clue.later) } by {
    clues_are_true(garden, records, clue)
  }
}

// What the bench says of a cross between two whites is true.
pub proof fn findings_are_true(garden: Garden, at: Size) {
  require at < garden.crosses.size

  spec cross = garden.crosses[at]
  spec finding = groups.finding(garden.records()[at])
  spec is_shared = any kind: Break {
    lacks(garden, cross.mother, kind) and lacks(garden, cross.father, kind)
  }

  claim if finding is :same_break | :bred_true { is_shared }
  claim if finding == :repaired { not is_shared }

  records = garden.records()
  if finding == :same_break {
    if cross.mother is :packet(tester) {
      link_is_true(garden, records, Link { plant: cross.father, tester, cross: at })
    }

    if cross.father is :packet(tester) {
      link_is_true(garden, records, Link { plant: cross.mother, tester, cross: at })
    }
  }
}

spec fn lacks(garden: Garden, id: PlantId, kind: Break) -> Bool {
  genome = garden.genome(id) else return false
  not genome.has_dominant(kind.gene)
}

spec fn has_break_of(garden: Garden, id: PlantId, packet: Packet) -> Bool {
  lacks(garden, id, garden.break_of(packet))
}

spec fn is_true_group(garden: Garden, group: Group) -> Bool {
  every link in group.links { has_break_of(garden, link.plant, group.founder) }
}

proof fn groups_are_true(garden: Garden, records: [Record], group: Group) {
  require garden.has_records(records) and groups.is_supported(group, records)
  claim is_true_group(garden, group)

  trail_is_true(garden, records, group, group.links.size)
}

proof fn trail_is_true(garden: Garden, records: [Record], group: Group, count: Size) {
  require garden.has_records(records) and groups.is_supported(group, records)
  require count <= group.links.size
  claim every at in 0..count { has_break_of(garden, group.links[at].plant, group.founder) }

  if count > 0 {
    trail_is_true(garden, records, group, count - 1)
    link_is_true(garden, records, group.links[count - 1])
  }
}

proof fn link_is_true(garden: Garden, records: [Record], link: Link) {
  require garden.has_records(records) and groups.is_on_record(link, records)
  claim has_break_of(garden, link.plant, link.tester)

  cross = garden.crosses[link.cross]
  broken = garden.break_of(link.tester)
  if (garden.genome(cross.mother), garden.genome(cross.father)) is (some(mother), some(father)) {
    packets.all_white_means_same_break(link.tester, broken, mother, father, cross.pod)
    prove every pot: Pot { petals.bloom(cross.pod.seed(mother, father, pot)).is_white() }
  }
}

spec fn have_different_breaks(garden: Garden, a: Group, b: Group) -> Bool {
  garden.break_of(a.founder) != garden.break_of(b.founder)
}

proof fn letters_are_true(garden: Garden, records: [Record], a: Group, b: Group) {
  require garden.has_records(records) and groups.are_shown_apart(a, b, records)
  require groups.is_supported(a, records) and groups.is_supported(b, records)
  claim have_different_breaks(garden, a, b)

  groups_are_true(garden, records, a)
  groups_are_true(garden, records, b)
  if records.find_where(record => groups.shows_apart(record, a, b)) is some(at) {
    packet_cross_is_true(garden, records, at)
  }
}

// Two packets have an all-white tray if, and only if, they have the same break.
proof fn packet_cross_is_true(garden: Garden, records: [Record], at: Size) {
  require garden.has_records(records) and at < records.size

  spec record = records[at]
  claim if (record.mother.id, record.father.id) is (:packet(a), :packet(b)) {
    groups.is_all_white(record) == (garden.break_of(a) == garden.break_of(b))
  }

  if (record.mother.id, record.father.id) is (:packet(a), :packet(b)) {
    (mother, father) = (a.genome(garden.break_of(a)), b.genome(garden.break_of(b)))
    pod = garden.crosses[at].pod
    packets.all_white_means_same_break(a, garden.break_of(a), mother, father, pod)
    prove groups.is_all_white(record)
      == every pot: Pot { petals.bloom(pod.seed(mother, father, pot)).is_white() }
  }
}

// A loose group always has a question to answer: about a lettered group, or if there's none yet,
// about another loose one. There is another, since no one break is in all six packets.
proof fn questions_end_when_sorted(garden: Garden, records: [Record]) {
  require garden.has_records(records)

  spec sorting = groups.sort_out(records)
  claim (sorting.open_question(records) is none) == sorting.loose.is_empty()

  repeats_do_agree(garden, records)
  if sorting.loose.size > 0 {
    first = sorting.loose[0]
    others = sorting.lettered + sorting.loose[1..]
    if sorting.lettered.is_empty() {
      groups_are_true(garden, records, first)
      one_group_is_too_few(garden, first)
      prove not groups.are_shown_apart(first, others[0], records)
    } else {
      prove any other in sorting.lettered { not groups.are_shown_apart(first, other, records) }
    }
  }
}

proof fn members_have_its_break(garden: Garden, group: Group) {
  require is_true_group(garden, group)
  claim every packet: Packet {
    if group.has(:packet(packet)) { garden.break_of(packet) == garden.break_of(group.founder) }
  }
}

proof fn one_group_is_too_few(garden: Garden, group: Group) {
  require is_true_group(garden, group)
  claim any packet: Packet { not group.has(:packet(packet)) }

  members_have_its_break(garden, group)
}

proof fn letters_are_three(garden: Garden, lettered: [Group]) {
  require every group in lettered { is_true_group(garden, group) }
  require every later in 0..lettered.size {
    every earlier in 0..later {
      have_different_breaks(garden, lettered[earlier], lettered[later])
    }
  }

  claim lettered.size <= 3
  claim if every packet: Packet {
    any group in lettered { group.has(:packet(packet)) }
  } {
    lettered.size == 3
  }

  garden_has_every_break(garden)
  if lettered.size > 0 { members_have_its_break(garden, lettered[0]) }
  if lettered.size > 1 { members_have_its_break(garden, lettered[1]) }
  if lettered.size > 3 {
    // The first three have used up the breaks, so a fourth couldn't differ from them all.
    (a, b, c, d) = (lettered[0], lettered[1], lettered[2], lettered[3])
    prove have_different_breaks(garden, a, d)
      and have_different_breaks(garden, b, d)
      and have_different_breaks(garden, c, d)
  }
}

proof fn repeats_do_agree(garden: Garden, records: [Record]) {
  require garden.has_records(records)
  claim groups.repeats_agree(records)

  prove every at, record in records {
    if (record.mother.id, record.father.id) is (:packet(a), :packet(b)) {
      groups.is_all_white(record) == (garden.break_of(a) == garden.break_of(b))
    }
  } by {
    packet_cross_is_true(garden, records, at)
  }
}

proof fn garden_has_every_break(garden: Garden) {
  claim every kind: Break {
    any packet: Packet { garden.break_of(packet) == kind }
  }
}

spec fn are_true_whites(garden: Garden, lettered: [Group], whites: [Pigment]) -> Bool {
  whites.size == lettered.size and every index, group in lettered {
    petals.steps.get(Int(whites[index])) == garden.break_of(group.founder).gene
  }
}

proof fn whites_are_true(garden: Garden, records: [Record], sorting: Sorting) {
  require garden.has_records(records)
  require every group in sorting.lettered { groups.was_crossed(group.founder, records) }
  claim are_true_whites(garden, sorting.lettered, chain.whites(records, sorting))

  prove every packet: Packet {
    petals.steps.get(Int(petals.bloom(packet.genome(garden.break_of(packet))).tip))
      == garden.break_of(packet).gene
  }
}

proof fn clues_are_true(garden: Garden, records: [Record], clue: Clue) {
  require garden.has_records(records) and chain.is_on_record(clue, records)
  claim Int(clue.earlier) < Int(clue.later)

  (cross, record) = (garden.crosses[clue.cross], records[clue.cross])
  found = record.blooms.find_where(bloom => clue.is_seen_in(record, bloom))
  if (garden.genome(cross.mother), garden.genome(cross.father), found)
      is (some(mother), some(father), some(pot)) {
    like_parents_get_no_further(mother, father, cross.pod.seed(mother, father, pot))
  }
}

proof fn like_parents_get_no_further(mother: Genome, father: Genome, seed: Genome) {
  require seed.is_child_of(mother, father)

  spec stop = petals.bloom(mother).tip
  claim if petals.bloom(father).tip == stop { Int(petals.bloom(seed).tip) <= Int(stop) }
}
