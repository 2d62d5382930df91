// What the notebook knows of each plant. This reads only recorded blooms, and never a plant's
// genes.
must not panic

import ./garden { KeptPlant, Seedling }
import ./plants { Plant, PlantId, Record }
import ./traits { Trait, can_be_hidden, shows }

// Who showed a hidden trait: a parent in the cross that the plant came from, or a seedling in one
// of its own.
pub type Witness = parent | seedling

pub data Hidden { key kind: Trait, cross: Size, witness: Witness }

// A packet came from no seedling, and is always on the shelf.
pub data Profile { plant: Plant, seedling: Seedling?, is_on_shelf: Bool, hidden: List<Hidden> }

pub fn Profile.hides(self, kind: Trait) -> Bool { @hidden.any(it => it.kind == kind) }

pub fn Profile.shows_or_hides(self, kind: Trait) -> Bool {
  shows(@plant.bloom, kind) or @hides(kind)
}

// The plants that pass the filter. The one whose pollen is on the brush always does.
pub fn narrowed(plants: [Profile], chosen: [Trait], pollen: PlantId?) -> List<Profile> {
  claim every it in result { plants.has(it) }
  claim every it in plants {
    result.has(it)
      == (pollen == it.plant.id or every kind in chosen {
        shows(it.plant.bloom, kind) or any hidden in it.hidden { hidden.kind == kind }
      })
  }

  plants.filter(it => pollen == it.plant.id or chosen.all(kind => it.shows_or_hides(kind)))
}

// The packets' profiles, and then those of every plant that was ever kept.
pub fn of_plants(packets: [Plant], kept: [KeptPlant], records: [Record]) -> List<Profile> {
  claim result.size == packets.size + kept.size
  claim every at, it in result {
    if at < packets.size {
      it.plant == packets[at] and it.seedling is none and it.is_on_shelf
    } else {
      own = kept[at - packets.size]
      it.plant == own.plant and it.seedling == own.seedling and it.is_on_shelf == own.is_on_shelf
    }
  }

  claim every it in result { it.agrees_with(records) }

  packets.map(plant => profile(plant, none, true, records))
    + kept.map(it => profile(it.plant, it.seedling, it.is_on_shelf, records))
}

fn profile(plant: Plant, seedling: Seedling?, is_on_shelf: Bool, records: [Record]) -> Profile {
  claim result.plant == plant and result.seedling == seedling and result.is_on_shelf == is_on_shelf
  claim result.agrees_with(records)

  hidden = can_be_hidden.filter_map(kind => first_proof(plant, seedling, kind, records))
  Profile { plant, seedling, is_on_shelf, hidden }
}

fn first_proof(plant: Plant, seedling: Seedling?, kind: Trait, records: [Record]) -> Hidden? {
  claim if result is some(hidden) {
    hidden.kind == kind and is_first_proof(hidden, plant, seedling, records)
  } else {
    not is_hidden(kind, plant, seedling, records)
  }

  if shows(plant.bloom, kind) { return none }
  for cross, record in records {
    if seedling?.cross == cross and record.parents().any(it => shows(it.bloom, kind)) {
      return Hidden { kind, cross, witness: :parent }
    }

    if record.has_parent(plant.id) and record.blooms.any(bloom => shows(bloom, kind)) {
      return Hidden { kind, cross, witness: :seedling }
    }
  }

  none
}

// It lists just the traits that the records prove to be hidden, each with its earliest proof.
pub spec fn Profile.agrees_with(self, records: [Record]) -> Bool {
  (every hidden in @hidden {
    hidden.kind != :blue and is_first_proof(hidden, @plant, @seedling, records)
  })
    and every kind: Trait {
      if kind != :blue and is_hidden(kind, @plant, @seedling, records) { @hides(kind) }
    }
}

spec fn is_hidden(kind: Trait, plant: Plant, seedling: Seedling?, records: [Record]) -> Bool {
  not shows(plant.bloom, kind) and any cross, record in records {
    is_shown_by_parent(kind, seedling, cross, record) or is_shown_by_seedling(kind, plant, record)
  }
}

spec fn is_first_proof(
  hidden: Hidden,
  plant: Plant,
  seedling: Seedling?,
  records: [Record],
) -> Bool {
  (kind, cross) = (hidden.kind, hidden.cross)
  record = records.get(cross) else return false
  is_proved = match hidden.witness {
    :parent => is_shown_by_parent(kind, seedling, cross, record)
    :seedling => is_shown_by_seedling(kind, plant, record)
  }

  is_proved and not shows(plant.bloom, kind) and every earlier in 0..cross {
    not is_shown_by_parent(kind, seedling, earlier, records[earlier])
      and not is_shown_by_seedling(kind, plant, records[earlier])
  }
}

spec fn is_shown_by_parent(kind: Trait, seedling: Seedling?, cross: Int, record: Record) -> Bool {
  own = seedling else return false
  own.cross == cross and (shows(record.mother.bloom, kind) or shows(record.father.bloom, kind))
}

spec fn is_shown_by_seedling(kind: Trait, plant: Plant, record: Record) -> Bool {
  (record.mother.id == plant.id or record.father.id == plant.id)
    and any bloom in record.blooms { shows(bloom, kind) }
}
