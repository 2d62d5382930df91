// The notebook, in gardens that were played at random or to the end.
import json
import ./breeder { finished_garden }
import ./garden { Garden }
import ./helpers { played }

test "whatever is played can be saved and read back" (seed: u32) {
  garden = played(seed)
  expect json.try_decode<Garden>(json.encode(garden)) == garden
}

test "each packet is in just one group, and a letter once given never changes" (seed: u32) {
  records = played(seed).records()
  var letters: List<Text> = List.filled(6, "")
  for count in 0..=records.size {
    sorting = Notes(records[..count]).sorting
    for at, packet in Packet.all {
      expect (sorting.lettered + sorting.loose).count(it => it.has(:packet(packet))) == 1
      letter = sorting.letters_of(:packet(packet))
      expect letters[at].is_empty() or letters[at] == letter
      letters[at] = letter
    }
  }
}

test "the notebook never asks what it has been told" (seed: u32) {
  records = played(seed).records()
  for count in 0..=records.size {
    notes = Notes(records[..count])
    (a, b) = notes.question else continue
    group_with = (notes.sorting.lettered + notes.sorting.loose).filter(it => it.has(:packet(a)))
    others = (notes.sorting.lettered + notes.sorting.loose).filter(it => it.has(:packet(b)))
    expect group_with != others
    for record in records[..count].filter(groups.is_between_packets) {
      parents = [record.mother.id, record.father.id]
      expect not (parents.any(it => group_with[0].has(it)) and parents.any(it => others[0].has(it)))
    }
  }
}

test "the notebook notes every clue that has bloomed, from the first cross to show it" (seed: u32) {
  records = played(seed).records()
  notes = Notes(records)
  var expected = Map<(Pigment, Pigment), Int>()
  for cross, record in records {
    parents = record.mother.bloom.tip
    for bloom in record.blooms {
      if record.father.bloom.tip == parents {
        _ = expected.get_or_insert((bloom.tip, parents), cross)
      }

      _ = expected.get_or_insert((bloom.rim, bloom.tip), cross)
    }
  }

  colors = [Pigment.pink, :crimson, :purple, :blue]
  whites: List<Pigment> = if notes.has_lamp { [:ice, :green, :amber] } else { [] }
  expected.retain(
    (pair, _) => pair.0 != pair.1
      and ((colors.has(pair.0) and colors.has(pair.1))
        or (whites.has(pair.0) and whites.has(pair.1)))
  )
  expect notes.clues.size == expected.size
  for clue in notes.clues {
    expect expected.get((clue.earlier, clue.later)) == clue.cross
  }
}

test "the lamp is new just after the cross that earns it, and the chain is mapped once it's settled" {
  records = finished_garden().records()
  notes = List.filled_by(records.size + 1, count => Notes(records[..count]))
  first_with_lamp = notes.find_where(it => it.has_lamp) else panic("it was never earned")
  for count, it in notes {
    expect it.is_lamp_new(records[..count]) == (count == first_with_lamp)
    expect chain.is_mapped(it.stages)
      == (it.stages.sum(stage => stage.size) == 7 and it.stages.all(stage => stage.size == 1))
  }
}
