// What the notebook works out from the records. The page takes it from here, so that truth.stet is
// about what a gardener is shown. Only the two notes on switch genes are left to chain_map.stet.
import ./chain { Clue }
import ./groups { Finding, Sorting }
import ./packets { Packet }
import ./petals { Pigment }
import ./plants { Record }

pub data Notes {
  sorting: Sorting,
  packet_crosses: Map<(Packet, Packet), Finding>,
  question: (Packet, Packet)?,
  has_lamp: Bool,
  whites: List<Pigment>,
  clues: List<Clue>,
  stages: List<List<Pigment>>,
}

pub fn Notes.new(records: [Record]) -> Notes {
  // A panic or a hang here would spoil the page at every visit, since the records are saved. The
  // one recursion is `is_known_before`, which goes six calls deep.
  claim never panics except ["deep recursion"]
  claim terminates

  // The chain has each letter's white and each color that has bloomed, and nothing else.
  claim every pigment: Pigment {
    result.stages.flat_map(stage => stage).has(pigment)
      == (result.whites.has(pigment) or chain.has_bloomed(pigment, records))
  }

  // No clue tells two whites apart before the lamp can.
  claim result.has_lamp or every clue in result.clues { not clue.earlier.is_white() }

  sorting = groups.sort_out(records)
  has_lamp = earns_lamp(sorting)
  clues = chain.clues(records, has_lamp)
  Notes {
    packet_crosses: groups.packet_crosses(records),
    question: sorting.open_question(records),
    whites: chain.whites(records, sorting),
    stages: chain.stages(chain.pigments_seen(records, sorting), clues),
    sorting,
    has_lamp,
    clues,
  }
}

// The lamp would give the first puzzle away, so it's the reward for solving it.
fn earns_lamp(sorting: Sorting) -> Bool { sorting.is_finished() }

// Whether it was the latest cross that earned the lamp. `records` are those that these notes are
// of.
pub fn Notes.is_lamp_new(self, records: [Record]) -> Bool {
  @has_lamp and not earns_lamp(groups.sort_out(records[..records.size - 1]))
}
