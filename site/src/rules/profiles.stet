// What the notebook knows of each plant. This reads only the blooms of its parents and of recorded
// crosses, and never a plant's genes.
must not panic

import ./garden { Garden, KeptPlant }
import ./plants { Plant, PlantId, Record }
import ./seedlings { Origin }
import ./traits { Trait, can_be_hidden, shows }

// Who showed a hidden trait: a parent of the plant, or a seedling in one of its own crosses.
pub type Witness = parent | seedling(cross: Size)

pub data Hidden { key kind: Trait, witness: Witness }

// A packet has no origin, and is always on the shelf.
pub data Profile { plant: Plant, origin: Origin?, is_on_shelf: Bool, hidden: List<Hidden> }

pub fn Profile.hides(self, kind: Trait) -> Bool { @hidden.any(it => it.kind == kind) }

pub fn Profile.shows_or_hides(self, kind: Trait) -> Bool {
  shows(@plant.bloom, kind) or @hides(kind)
}

// The kept plants that stand on the shelf.
pub fn homegrown(plants: [Profile]) -> List<Profile> {
  plants.filter(it => it.origin is not none and it.is_on_shelf)
}

// The plants that are put away, and have no pot to be fetched from since their tray was tipped out.
pub fn potless(plants: [Profile]) -> List<Profile> {
  claim every it in result { plants.has(it) }
  claim every it in plants {
    result.has(it)
      == (not it.is_on_shelf and it.origin is some(own) and own.seedling.tipped_place is not none)
  }

  plants.filter(
    it => not it.is_on_shelf and it.origin is some(own) and own.seedling.cross_number() is none
  )
}

// Each plant that was ever kept is on the shelf, is named at its foot, or still has its pot.
pub proof fn no_plant_is_lost(garden: Garden) {
  spec everyone = of_garden(garden)
  claim every kept in garden.kept_plants() {
    listed = if kept.is_on_shelf { homegrown(everyone) } else { potless(everyone) }
    (any it in listed { it.plant == kept.plant and it.origin == kept.origin })
      or (not kept.is_on_shelf and garden.has_pot(kept.origin.seedling))
  }
}

// The plants that pass the filter. The one whose pollen is on the brush always does.
pub fn narrowed(plants: [Profile], chosen: [Trait], pollen: PlantId?) -> List<Profile> {
  claim every it in result { plants.has(it) }
  claim every it in plants {
    result.has(it)
      == (pollen == it.plant.id or every kind in chosen {
        shows(it.plant.bloom, kind) or any hidden in it.hidden { hidden.kind == kind }
      })
  }

  plants.filter(it => pollen == it.plant.id or chosen.all(kind => it.shows_or_hides(kind)))
}

// Every profile in a garden. The proofs are about these, and game.stet gives them to the page.
pub fn of_garden(garden: Garden) -> List<Profile> {
  of_plants(garden.packet_plants(), garden.kept_plants(), garden.records())
}

// The packets' profiles, and then those of every plant that was ever kept.
pub fn of_plants(packets: [Plant], kept: [KeptPlant], records: [Record]) -> List<Profile> {
  claim result.size == packets.size + kept.size
  claim every at, it in result {
    if at < packets.size {
      it.plant == packets[at] and it.origin is none and it.is_on_shelf
    } else {
      own = kept[at - packets.size]
      it.plant == own.plant and it.origin == own.origin and it.is_on_shelf == own.is_on_shelf
    }
  }

  claim every it in result { it.agrees_with(records) }

  packets.map(plant => profile(plant, none, true, records))
    + kept.map(it => profile(it.plant, it.origin, it.is_on_shelf, records))
}

fn profile(plant: Plant, origin: Origin?, is_on_shelf: Bool, records: [Record]) -> Profile {
  claim result.plant == plant and result.origin == origin and result.is_on_shelf == is_on_shelf
  claim result.agrees_with(records)

  hidden = can_be_hidden.filter_map(kind => first_proof(plant, origin, kind, records))
  Profile { plant, origin, is_on_shelf, hidden }
}

// The cross that a plant came from is earlier than any of its own, so its parents come first.
fn first_proof(plant: Plant, origin: Origin?, kind: Trait, records: [Record]) -> Hidden? {
  claim if result is some(hidden) {
    hidden.kind == kind and is_first_proof(hidden, plant, origin, records)
  } else {
    not is_hidden(kind, plant, origin, records)
  }

  if shows(plant.bloom, kind) { return none }
  if origin is some(own) and [own.mother, own.father].any(it => shows(it.bloom, kind)) {
    return Hidden { kind, witness: :parent }
  }

  for cross, record in records {
    if record.has_parent(plant.id) and record.blooms.any(bloom => shows(bloom, kind)) {
      return Hidden { kind, witness: :seedling(cross) }
    }
  }

  none
}

// It lists just the traits that its parents and the records prove to be hidden, each with its
// earliest proof.
pub spec fn Profile.agrees_with(self, records: [Record]) -> Bool {
  (every hidden in @hidden {
    hidden.kind != :blue and is_first_proof(hidden, @plant, @origin, records)
  })
    and every kind: Trait {
      if kind != :blue and is_hidden(kind, @plant, @origin, records) { @hides(kind) }
    }
}

spec fn is_hidden(kind: Trait, plant: Plant, origin: Origin?, records: [Record]) -> Bool {
  not shows(plant.bloom, kind)
    and (is_shown_by_parent(kind, origin)
      or any record in records { is_shown_by_seedling(kind, plant, record) })
}

spec fn is_first_proof(hidden: Hidden, plant: Plant, origin: Origin?, records: [Record]) -> Bool {
  kind = hidden.kind
  not shows(plant.bloom, kind) and match hidden.witness {
    :parent => is_shown_by_parent(kind, origin)
    :seedling(cross) => cross < records.size
      and is_shown_by_seedling(kind, plant, records[cross])
      and not is_shown_by_parent(kind, origin)
      and every earlier in 0..cross { not is_shown_by_seedling(kind, plant, records[earlier]) }
  }
}

spec fn is_shown_by_parent(kind: Trait, origin: Origin?) -> Bool {
  own = origin else return false
  shows(own.mother.bloom, kind) or shows(own.father.bloom, kind)
}

spec fn is_shown_by_seedling(kind: Trait, plant: Plant, record: Record) -> Bool {
  (record.mother.id == plant.id or record.father.id == plant.id)
    and any bloom in record.blooms { shows(bloom, kind) }
}
