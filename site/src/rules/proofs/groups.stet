// The lemmas behind the claims in groups.stet.
part of groups

proof fn founder_was_crossed(other: Group, group: Group, records: [Record]) {
  require is_supported(group, records) and are_known_apart(other, group, records)
  claim was_crossed(group.founder, records)

  // If it was another member that was crossed, the group's first link names the founder.
  if group.links.size > 0 { prove is_on_record(group.links[0], records) }
}

spec fn are_apart(a: Packet, b: Packet, records: [Record]) -> Bool {
  are_shown_apart(group_of(a, records), group_of(b, records), records)
}

spec fn are_all_apart(founders: [Packet], records: [Record]) -> Bool {
  every later in 0..founders.size {
    every earlier in 0..later { are_apart(founders[earlier], founders[later], records) }
  }
}

// Each cross between packets in `from` is in `to` as well.
spec fn are_among(from: [Record], to: [Record]) -> Bool {
  every record in from { not is_between_packets(record) or has_like(to, record) }
}

spec fn has_like(records: [Record], record: Record) -> Bool {
  any it in records {
    it.mother == record.mother
      and it.father == record.father
      and is_all_white(it) == is_all_white(record)
  }
}

// What was set apart stays apart when more crosses are recorded.
proof fn stay_apart(a: Packet, b: Packet, from: [Record], to: [Record]) {
  require are_among(from, to) and are_apart(a, b, from)
  claim are_apart(a, b, to)

  packets_stay(a, from, to, group_of(a, from).links.size)
  packets_stay(b, from, to, group_of(b, from).links.size)
  prove every record in from {
    if shows_apart(record, group_of(a, from), group_of(b, from)) { are_apart(a, b, to) }
  } by {
    prove has_like(to, record)
  }
}

// No packet leaves a group when more crosses are recorded.
proof fn packets_stay(founder: Packet, from: [Record], to: [Record], count: Size) {
  require are_among(from, to) and count <= group_of(founder, from).links.size

  spec links = group_of(founder, from).links
  claim every at in 0..count {
    links[at].plant is not :packet(_) or group_of(founder, to).has(links[at].plant)
  }

  if count > 0 { packets_stay(founder, from, to, count - 1) }
}

spec fn crosses_outside(group: Group, records: [Record]) -> Int {
  records.count(it => not group.has(it.mother.id) or not group.has(it.father.id))
}

spec fn is_founder_or_in_doubt(packet: Packet, founders: [Packet], records: [Record]) -> Bool {
  founders.has(packet) or any founder in founders { not are_apart(founder, packet, records) }
}

// The crosses that the replay leaves out set nothing more apart.
proof fn stay_in_doubt(founders: [Packet], tests: [Record], records: [Record]) {
  require are_among(records, tests)
  require every packet: Packet { is_founder_or_in_doubt(packet, founders, tests) }
  claim every packet: Packet { is_founder_or_in_doubt(packet, founders, records) }

  prove every packet: Packet {
    every founder in founders {
      if are_apart(founder, packet, records) { are_apart(founder, packet, tests) }
    }
  } by {
    stay_apart(founder, packet, records, tests)
  }
}
