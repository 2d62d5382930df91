// What the notebook knows of each plant. This reads only recorded blooms, and never a plant's
// genes.
must not panic

import ./garden { KeptPlant, Seedling }
import ./plants { Plant, PlantId, Record }
import ./traits { Trait, can_be_hidden, shows }

// Who showed a hidden trait: a parent in the cross that the plant came from, or a seedling in one
// of its own.
pub type Witness = parent | seedling

pub data Hidden { key kind: Trait, cross: Size, witness: Witness }

// A packet came from no seedling, and is always on the shelf.
pub data Profile { plant: Plant, seedling: Seedling?, is_on_shelf: Bool, hidden: List<Hidden> }

pub fn Profile.hides(self, kind: Trait) -> Bool { @hidden.any(it => it.kind == kind) }

pub fn Profile.shows_or_hides(self, kind: Trait) -> Bool {
  shows(@plant.bloom, kind) or @hides(kind)
}

// The plants that pass the filter. The one whose pollen is on the brush always does.
pub fn narrowed(plants: [Profile], chosen: [Trait], pollen: PlantId?) -> List<Profile> {
  plants.filter(it => pollen == it.plant.id or chosen.all(kind => it.shows_or_hides(kind)))
}

// The packets' profiles, and then those of every plant that was ever kept.
pub fn of_plants(packets: [Plant], kept: [KeptPlant], records: [Record]) -> List<Profile> {
  packets.map(plant => profile(plant, none, true, records))
    + kept.map(it => profile(it.plant, it.seedling, it.is_on_shelf, records))
}

fn profile(plant: Plant, seedling: Seedling?, is_on_shelf: Bool, records: [Record]) -> Profile {
  hidden = can_be_hidden.filter_map(kind => first_proof(plant, seedling, kind, records))
  Profile { plant, seedling, is_on_shelf, hidden }
}

fn first_proof(plant: Plant, seedling: Seedling?, kind: Trait, records: [Record]) -> Hidden? {
  if shows(plant.bloom, kind) { return none }
  for cross, record in records {
    if seedling?.cross == cross and record.parents().any(it => shows(it.bloom, kind)) {
      return Hidden { kind, cross, witness: :parent }
    }

    if record.has_parent(plant.id) and record.blooms.any(bloom => shows(bloom, kind)) {
      return Hidden { kind, cross, witness: :seedling }
    }
  }

  none
}
