// The lemmas behind the statements in truth.stet.
part of truth

proof fn groups_are_true(garden: Garden, records: [Record], group: Group) {
  require garden.has_records(records) and groups.is_supported(group, records)
  claim is_true_group(garden, group)

  trail_is_true(garden, records, group, group.links.size)
}

proof fn trail_is_true(garden: Garden, records: [Record], group: Group, count: Size) {
  require garden.has_records(records) and groups.is_supported(group, records)
  require count <= group.links.size
  claim every at in 0..count { has_break_of(garden, group.links[at].plant, group.founder) }

  if count > 0 {
    trail_is_true(garden, records, group, count - 1)
    link_is_true(garden, records, group.links[count - 1])
  }
}

proof fn link_is_true(garden: Garden, records: [Record], link: Link) {
  require garden.has_records(records) and groups.is_on_record(link, records)
  claim has_break_of(garden, link.plant, link.tester)

  cross = garden.crosses[link.cross]
  broken = garden.break_of(link.tester)
  if (garden.genome(cross.mother), garden.genome(cross.father)) is (some(mother), some(father)) {
    packets.all_white_means_same_break(link.tester, broken, mother, father, cross.pod)
    prove every pot: Pot { petals.bloom(cross.pod.seed(mother, father, pot)).is_white() }
  }
}

proof fn letters_are_true(garden: Garden, records: [Record], a: Group, b: Group) {
  require garden.has_records(records) and groups.are_shown_apart(a, b, records)
  require groups.is_supported(a, records) and groups.is_supported(b, records)
  claim have_different_breaks(garden, a, b)

  groups_are_true(garden, records, a)
  groups_are_true(garden, records, b)
  if records.find_where(record => groups.shows_apart(record, a, b)) is some(at) {
    packet_cross_is_true(garden, records, at)
  }
}

// Two packets have an all-white tray if, and only if, they have the same break.
proof fn packet_cross_is_true(garden: Garden, records: [Record], at: Size) {
  require garden.has_records(records) and at < records.size

  spec record = records[at]
  claim if (record.mother.id, record.father.id) is (:packet(a), :packet(b)) {
    groups.is_all_white(record) == (garden.break_of(a) == garden.break_of(b))
  }

  if (record.mother.id, record.father.id) is (:packet(a), :packet(b)) {
    (mother, father) = (a.genome(garden.break_of(a)), b.genome(garden.break_of(b)))
    pod = garden.crosses[at].pod
    packets.all_white_means_same_break(a, garden.break_of(a), mother, father, pod)
    prove groups.is_all_white(record)
      == every pot: Pot { petals.bloom(pod.seed(mother, father, pot)).is_white() }
  }
}

// A loose group always has a question to answer: about a lettered group, or if there's none yet,
// about another loose one. There is another, since no one break is in all six packets.
proof fn questions_end_when_sorted(garden: Garden, records: [Record]) {
  require garden.has_records(records)

  spec sorting = groups.sort_out(records)
  claim (sorting.open_question(records) is none) == sorting.loose.is_empty()

  repeats_do_agree(garden, records)
  if sorting.loose.size > 0 {
    first = sorting.loose[0]
    others = sorting.lettered + sorting.loose[1..]
    if sorting.lettered.is_empty() {
      groups_are_true(garden, records, first)
      one_group_is_too_few(garden, first)
      prove not groups.are_shown_apart(first, others[0], records)
    } else {
      prove any other in sorting.lettered { not groups.are_shown_apart(first, other, records) }
    }
  }
}

proof fn members_have_its_break(garden: Garden, group: Group) {
  require is_true_group(garden, group)
  claim every packet: Packet {
    if group.has(:packet(packet)) { garden.break_of(packet) == garden.break_of(group.founder) }
  }
}

proof fn one_group_is_too_few(garden: Garden, group: Group) {
  require is_true_group(garden, group)
  claim any packet: Packet { not group.has(:packet(packet)) }

  members_have_its_break(garden, group)
}

proof fn letters_are_three(garden: Garden, lettered: [Group]) {
  require every group in lettered { is_true_group(garden, group) }
  require every later in 0..lettered.size {
    every earlier in 0..later {
      have_different_breaks(garden, lettered[earlier], lettered[later])
    }
  }

  claim lettered.size <= 3
  claim if every packet: Packet {
    any group in lettered { group.has(:packet(packet)) }
  } {
    lettered.size == 3
  }

  garden_has_every_break(garden)
  if lettered.size > 0 { members_have_its_break(garden, lettered[0]) }
  if lettered.size > 1 { members_have_its_break(garden, lettered[1]) }
  if lettered.size > 3 {
    // The first three have used up the breaks, so a fourth couldn't differ from them all.
    (a, b, c, d) = (lettered[0], lettered[1], lettered[2], lettered[3])
    prove have_different_breaks(garden, a, d)
      and have_different_breaks(garden, b, d)
      and have_different_breaks(garden, c, d)
  }
}

proof fn repeats_do_agree(garden: Garden, records: [Record]) {
  require garden.has_records(records)
  claim groups.repeats_agree(records)

  prove every at, record in records {
    if (record.mother.id, record.father.id) is (:packet(a), :packet(b)) {
      groups.is_all_white(record) == (garden.break_of(a) == garden.break_of(b))
    }
  } by {
    packet_cross_is_true(garden, records, at)
  }
}

proof fn garden_has_every_break(garden: Garden) {
  claim every kind: Break {
    any packet: Packet { garden.break_of(packet) == kind }
  }
}

proof fn whites_are_true(garden: Garden, records: [Record], sorting: Sorting) {
  require garden.has_records(records)
  require every group in sorting.lettered { groups.was_crossed(group.founder, records) }
  claim are_true_whites(garden, sorting.lettered, chain.whites(records, sorting))

  prove every packet: Packet {
    petals.steps.get(Int(petals.bloom(packet.genome(garden.break_of(packet))).tip))
      == garden.break_of(packet).gene
  }
}

proof fn clues_are_true(garden: Garden, records: [Record], clue: Clue) {
  require garden.has_records(records) and chain.is_on_record(clue, records)
  claim Int(clue.earlier) < Int(clue.later)

  (cross, record) = (garden.crosses[clue.cross], records[clue.cross])
  found = record.blooms.find_where(bloom => clue.is_seen_in(record, bloom))
  if (garden.genome(cross.mother), garden.genome(cross.father), found)
      is (some(mother), some(father), some(pot)) {
    like_parents_get_no_further(mother, father, cross.pod.seed(mother, father, pot))
  }
}

proof fn like_parents_get_no_further(mother: Genome, father: Genome, seed: Genome) {
  require seed.is_child_of(mother, father)

  spec stop = petals.bloom(mother).tip
  claim if petals.bloom(father).tip == stop { Int(petals.bloom(seed).tip) <= Int(stop) }
}
