// What's proved of a garden's plants and of several moves together. None of this is in the page.
part of garden

import ./seedlings

// Proofs may look at the genes, though no other module's code can.
pub spec fn Garden.genome(self, id: PlantId) -> Genome? {
  match id {
    :packet(packet) => packet.genome(@break_of(packet))
    :kept(index) => @kept.get(index)?.genome
  }
}

pub spec fn Garden.break_of(self, packet: Packet) -> Break { @breaks[Int(packet)] }

// A record shows the blooms of its two parents, and of the seeds that they made.
pub spec fn Garden.is_true_record(self, record: Record, cross: Cross) -> Bool {
  mother = @genome(cross.mother) else return false
  father = @genome(cross.father) else return false
  record.mother == Plant { id: cross.mother, bloom: petals.bloom(mother) }
    and record.father == Plant { id: cross.father, bloom: petals.bloom(father) }
    and record.blooms.size == seeds_in_a_pod
    and every pot: Pot {
      record.blooms[pot] == petals.bloom(cross.pod.seed(mother, father, pot))
    }
}

pub spec fn Garden.has_records(self, records: [Record]) -> Bool {
  records.size == @crosses.size
    and every at, cross in @crosses { @is_true_record(records[at], cross) }
}

// An origin shows the blooms of two plants that these genes came from.
pub spec fn Garden.is_true_origin(self, origin: Origin, genome: Genome) -> Bool {
  mother = @genome(origin.mother.id) else return false
  father = @genome(origin.father.id) else return false
  origin.mother.bloom == petals.bloom(mother)
    and origin.father.bloom == petals.bloom(father)
    and genome.is_child_of(mother, father)
}

pub spec fn Garden.seed_in(self, cross: Cross, pot: Pot) -> Genome? {
  cross.pod.seed(try @genome(cross.mother), try @genome(cross.father), pot)
}

// A kept plant is the seed of its own cross's parents, and blooms as it did in its pot.
pub proof fn kept_plants_are_their_seeds(garden: Garden) {
  claim every it in garden.kept_plants() {
    (at, pot) = (it.origin.seedling.crosses_before, it.origin.seedling.pot)
    garden.cross_of(it.origin.seedling) is some(cross)
      and (it.origin.mother.id, it.origin.father.id) == (cross.mother, cross.father)
      and garden.seed_in(cross, pot) is some(seed)
      and garden.genome(it.plant.id) == seed
      and garden.is_true_origin(it.origin, seed)
      and it.plant.bloom == petals.bloom(seed)
      and if it.origin.seedling.tipped_place is none {
        record = if at < garden.crosses.size {
          garden.records().get(at)
        } else {
          garden.coming_record()
        }

        record is some(shown) and it.plant.bloom == shown.blooms[pot]
      }
  }
}

// Once a pot has bloomed, it makes no difference whether it's kept before a chore or after. So each
// early press of Keep can be moved past all the chores that follow it, to the finished tray.
pub proof fn keeping_and_tending_commute(
  garden: Garden,
  seedling: Seedling,
  is_on_shelf: Bool,
  pot: Pot,
  chore: Chore,
) {
  require garden.can_be_kept(seedling)
  claim garden.after_keeping(seedling, is_on_shelf).after_tending(pot, chore)
    == garden.after_tending(pot, chore).after_keeping(seedling, is_on_shelf)
  claim garden.after_tending(pot, chore).can_be_kept(seedling)
}

// Any plant that was ever kept can be put back, and nothing else about the garden changes.
pub proof fn any_plant_can_be_put_back(garden: Garden, index: Size) {
  require index < garden.kept.size

  spec now = garden.after_keeping(garden.kept[index].seedling, true)
  claim now == Garden { ..garden, kept: now.kept } and now.kept.size == garden.kept.size
  claim every at, plant in garden.kept {
    now.kept[at] == Kept { ..plant, is_on_shelf: plant.is_on_shelf or at == index }
  }
}

// Only those proofs call these two. They make moves, so they can't be spec functions.
fn Garden.after_keeping(self, seedling: Seedling, is_on_shelf: Bool) -> Garden {
  var garden = copy self
  garden.set_on_shelf(seedling, is_on_shelf)
  garden
}

fn Garden.after_tending(self, pot: Pot, chore: Chore) -> Garden {
  var garden = copy self
  garden.tend(pot, chore)
  garden
}
