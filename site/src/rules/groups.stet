// Which plants share a break. This reads only the records of crosses, and never a plant's genes.
part proofs/groups

import ./packets { Packet }
import ./plants { PlantId, Record }

pub type Finding = repaired | same_break | bred_true | unsure | has_colored_parent

// Two homegrown whites can hide further breaks, and so have a white tray by luck alone. A packet
// hides none, which is why the notebook wants one as a parent.
pub fn finding(record: Record) -> Finding {
  (mother, father) = (record.mother, record.father)
  if not mother.bloom.is_white() or not father.bloom.is_white() { return :has_colored_parent }
  if not record.blooms.all(bloom => bloom.is_white()) { return :repaired }
  if mother.id == father.id { return :bred_true }
  if mother.id is :packet(_) or father.id is :packet(_) { :same_break } else { :unsure }
}

// `plant` is in a group because of a cross with `tester`, which was in it already.
pub data Link { plant: PlantId, tester: Packet, cross: Size }

// The plants that are known to have the same break as `founder`.
pub data Group { founder: Packet, links: List<Link> }

pub fn Group.has(self, id: PlantId) -> Bool {
  id == :packet(@founder) or @links.any(link => link.plant == id)
}

pub spec fn is_on_record(link: Link, records: [Record]) -> Bool {
  record = records.get(link.cross) else return false
  parents = (record.mother.id, record.father.id)
  (parents == (:packet(link.tester), link.plant) or parents == (link.plant, :packet(link.tester)))
    and is_all_white(record)
}

pub spec fn is_all_white(record: Record) -> Bool {
  record.mother.bloom.is_white()
    and record.father.bloom.is_white()
    and record.blooms.all(bloom => bloom.is_white())
}

// From each member, a trail of recorded, all-white crosses leads back to the founder.
pub spec fn is_supported(group: Group, records: [Record]) -> Bool {
  every at, link in group.links {
    is_on_record(link, records)
      and (link.tester == group.founder
        or any before in 0..at { group.links[before].plant == :packet(link.tester) })
  }
}

// A white tray from one of the group's packets has brought in the other parent.
pub spec fn Group.takes_in(self, record: Record) -> Bool {
  (mother, father) = (record.mother.id, record.father.id)
  has_tester = (@has(mother) and mother is :packet(_)) or (@has(father) and father is :packet(_))
  not has_tester or not is_all_white(record) or (@has(mother) and @has(father))
}

// Trails go on only through packets, since a homegrown plant may have two breaks, and share one
// with each of two groups.
fn Group.next_link(self, records: [Record]) -> Link? {
  claim if result is some(link) { is_on_record(link, records) and @has(:packet(link.tester)) }
  claim if result is some(link) { not @has(link.plant) }
  claim if result is none {
    every record in records { @takes_in(record) }
  }

  for cross, record in records {
    (mother, father) = (record.mother.id, record.father.id)
    if @has(mother) == @has(father) or finding(record) != :same_break { continue }
    (member, plant) = if @has(mother) { (mother, father) } else { (father, mother) }
    if member is :packet(tester) { return Link { plant, tester, cross } }
  }

  none
}

pub fn group_of(founder: Packet, records: [Record]) -> Group {
  claim result.founder == founder and is_supported(result, records)
  claim every record in records { result.takes_in(record) }
  claim never panics
  claim terminates

  var group = Group { founder, links: [] }
  while group.next_link(records) is some(link) {
    // Each link brings in the second parent of a cross.
    decreases crosses_outside(group, records)
    invariant group.links.size + crosses_outside(group, records) <= records.size

    group.links.push(link)
  }

  group
}

pub fn is_between_packets(record: Record) -> Bool {
  record.mother.id is :packet(_) and record.father.id is :packet(_)
}

// What came of each pair of different packets, however often and whichever way it was crossed.
pub fn packet_crosses(records: [Record]) -> Map<(Packet, Packet), Finding> {
  claim every pair, it in result {
    any record in records { is_cross_of(pair, record) and finding(record) == it }
  }

  claim every record in records {
    every a: Packet {
      every b: Packet {
        if Int(a) < Int(b) and is_cross_of((a, b), record) { result.has((a, b)) }
      }
    }
  }

  var found = Map<(Packet, Packet), Finding>()
  for record in records {
    (:packet(a), :packet(b)) = (record.mother.id, record.father.id) else continue
    if a != b {
      found[if Int(a) < Int(b) { (a, b) } else { (b, a) }] = finding(record)
    }
  }

  found
}

pub spec fn is_cross_of(pair: (Packet, Packet), record: Record) -> Bool {
  (a, b) = (PlantId.packet(pair.0), PlantId.packet(pair.1))
  parents = (record.mother.id, record.father.id)
  a != b and (parents == (a, b) or parents == (b, a))
}

// Two packets, one from each group, made color. Only packets count, since letters are given by
// replaying the crosses between packets.
pub spec fn shows_apart(record: Record, a: Group, b: Group) -> Bool {
  (mother, father) = (record.mother, record.father)
  mother.id is :packet(_)
    and father.id is :packet(_)
    and ((a.has(mother.id) and b.has(father.id)) or (a.has(father.id) and b.has(mother.id)))
    and mother.bloom.is_white()
    and father.bloom.is_white()
    and any bloom in record.blooms { not bloom.is_white() }
}

pub spec fn are_shown_apart(a: Group, b: Group, records: [Record]) -> Bool {
  any record in records { shows_apart(record, a, b) }
}

fn are_known_apart(a: Group, b: Group, records: [Record]) -> Bool {
  claim result == are_shown_apart(a, b, records)

  records.any(record => {
    (mother, father) = (record.mother.id, record.father.id)
    joins_them = (a.has(mother) and b.has(father)) or (a.has(father) and b.has(mother))
    joins_them and is_between_packets(record) and finding(record) == :repaired
  })
}

spec fn have_same_parents(a: Record, b: Record) -> Bool {
  a.mother == b.mother and a.father == b.father
}

pub spec fn repeats_agree(records: [Record]) -> Bool {
  every a in records {
    every b in records {
      if is_between_packets(a) and have_same_parents(a, b) { is_all_white(a) == is_all_white(b) }
    }
  }
}

pub spec fn is_repair_of_packets(record: Record) -> Bool {
  is_between_packets(record) and finding(record) == :repaired
}

// Crossing the same packets again tells nothing new.
fn first_packet_crosses(records: [Record]) -> List<Record> {
  claim every it in result { records.has(it) and is_between_packets(it) }
  claim every record in records {
    not is_between_packets(record) or any it in result { have_same_parents(it, record) }
  }

  var found = List<Record>()
  for record in records {
    is_repeat = found.any(it => it.mother == record.mother and it.father == record.father)
    if is_between_packets(record) and not is_repeat { found.push(record) }
  }

  found
}

pub spec fn was_crossed(packet: Packet, records: [Record]) -> Bool {
  any record in records {
    record.mother.id == :packet(packet) or record.father.id == :packet(packet)
  }
}

// One packet for each break that is known to differ from all the others. The crosses are replayed
// in order, so that a break keeps the letter that it was first given.
fn distinct_founders(records: [Record]) -> List<Packet> {
  claim every founder in result { was_crossed(founder, records) }
  claim are_all_apart(result, records)
  claim if repeats_agree(records) {
    if result.is_empty() {
      every record in records { not is_repair_of_packets(record) }
    } else {
      every packet: Packet { is_founder_or_in_doubt(packet, result, records) }
    }
  }

  tests = first_packet_crosses(records)
  first_repair = tests.first_where(it => finding(it) == :repaired) else return []
  :packet(first) = first_repair.mother.id else panic("only crosses between packets are left")
  var founders: List<Packet> = [first]
  for count in 1..=tests.size {
    invariant are_all_apart(founders, records)

    so_far = tests[..count]
    for at, packet in Packet.all {
      invariant are_all_apart(founders, records)
      invariant every done in Packet.all[..at] { is_founder_or_in_doubt(done, founders, so_far) }

      group = group_of(packet, so_far)
      if founders.all(it => are_known_apart(group_of(it, so_far), group, so_far)) {
        proof founder_was_crossed(group_of(founders[0], so_far), group, so_far)
        prove every it in founders { are_apart(it, packet, records) } by {
          stay_apart(it, packet, so_far, records)
        }

        founders.push(packet)
      }
    }
  }

  prove every packet: Packet { is_founder_or_in_doubt(packet, founders, tests) }
  prove if repeats_agree(records) {
    every packet: Packet { is_founder_or_in_doubt(packet, founders, records) }
  } by {
    stay_in_doubt(founders, tests, records)
  }

  founders
}

// Each packet is in one group. A group is lettered once it's known to differ from those that have
// letters already, and until then it's loose.
pub data Sorting { lettered: List<Group>, loose: List<Group> }

pub fn letter(index: Size) -> Text {
  claim if index < 3 { result == ["A", "B", "C"][index] }

  "{Char(u8('A' + index))}"
}

pub fn sort_out(records: [Record]) -> Sorting {
  // The notebook groups plants only when the recorded crosses support it.
  claim every group in result.lettered + result.loose { is_supported(group, records) }
  claim every group in result.lettered + result.loose {
    every record in records { group.takes_in(record) }
  }

  claim every packet in Packet.all {
    any group in result.lettered + result.loose { group.has(:packet(packet)) }
  }

  // Two groups get different letters only when a recorded cross sets them apart.
  claim every later in 0..result.lettered.size {
    every earlier in 0..later {
      are_shown_apart(result.lettered[earlier], result.lettered[later], records)
    }
  }

  // And a group is never left loose once it's been set apart from all that have letters.
  claim if repeats_agree(records) {
    if result.lettered.is_empty() {
      every record in records { not is_repair_of_packets(record) }
    } else {
      every group in result.loose {
        any other in result.lettered { not are_shown_apart(other, group, records) }
      }
    }
  }

  claim every group in result.lettered { was_crossed(group.founder, records) }
  claim every group in result.loose {
    every other in result.lettered { not other.has(:packet(group.founder)) }
  }

  lettered = distinct_founders(records).map(founder => group_of(founder, records))
  var loose = List<Group>()
  for packet in Packet.all {
    id = PlantId.packet(packet)
    if lettered.any(group => group.has(id)) or loose.any(group => group.has(id)) { continue }
    loose.push(group_of(packet, records))
  }

  Sorting { lettered, loose }
}

pub fn Sorting.is_finished(self) -> Bool { @loose.is_empty() }

// The letters of the breaks that a plant is known to have.
pub fn Sorting.letters_of(self, id: PlantId) -> Text {
  claim if @lettered.size <= 3 { result == @first_letters_of(id, @lettered.size) }

  var letters = ""
  for index, group in @lettered {
    invariant if @lettered.size <= 3 { letters == @first_letters_of(id, index) }

    if group.has(id) { letters += letter(index) }
  }

  letters
}

// A garden has three letters at most, as `truth.notes_are_true` shows.
spec fn Sorting.first_letters_of(self, id: PlantId, count: Int) -> Text {
  (if count > 0 and @lettered[0].has(id) { "A" } else { "" })
    + (if count > 1 and @lettered[1].has(id) { "B" } else { "" })
    + (if count > 2 and @lettered[2].has(id) { "C" } else { "" })
}

// Two packets whose cross would tell the notebook something new.
pub fn Sorting.open_question(self, records: [Record]) -> (Packet, Packet)? {
  claim (result is none)
    == (@loose.is_empty()
      or every other in @lettered + @loose[1..] { are_shown_apart(@loose[0], other, records) })

  group = try @loose.first()
  others = @lettered + @loose[1..]
  other = try others.first_where(it => not are_known_apart(group, it, records))
  (group.founder, other.founder)
}
