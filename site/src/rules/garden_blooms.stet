// What the page reads from a garden: how its plants and its trays bloom, and never their genes.
part of garden

import ./seedlings

fn Garden.plant(self, id: PlantId) -> Plant {
  require has_plant(@kept, id)

  Plant { id, bloom: petals.bloom(genome_of(@breaks, @kept, id)) }
}

pub fn Garden.packet_plant(self, packet: Packet) -> Plant {
  claim result.id == :packet(packet)
  claim result.bloom == petals.bloom(packet.genome(@break_of(packet)))

  @plant(:packet(packet))
}

pub fn Garden.packet_plants(self) -> List<Plant> { Packet.all.map(packet => @packet_plant(packet)) }

fn Garden.origin(self, seedling: Seedling) -> Origin {
  require @cross_of(seedling) is some(cross) and has_parents(@kept, cross)

  cross = @cross_of(seedling) else panic("every kept plant has a cross")
  Origin { seedling, mother: @plant(cross.mother), father: @plant(cross.father) }
}

pub data KeptPlant { plant: Plant, origin: Origin, is_on_shelf: Bool }

pub fn Garden.kept_plants(self) -> List<KeptPlant> {
  claim result.size == @kept.size
  claim every index, it in result {
    it.plant.id == :kept(index)
      and it.origin.seedling == @kept[index].seedling
      and it.is_on_shelf == @kept[index].is_on_shelf
      and @genome(it.plant.id).map(petals.bloom) == it.plant.bloom
  }

  List.filled_by(@kept.size, index => KeptPlant {
    plant: @plant(:kept(index)),
    origin: @origin(@kept[index].seedling),
    is_on_shelf: @kept[index].is_on_shelf,
  })
}

fn Garden.record(self, cross: Cross) -> Record {
  require has_parents(@kept, cross)
  claim @is_true_record(result, cross)

  Record {
    mother: @plant(cross.mother),
    father: @plant(cross.father),
    blooms: List.filled_by(
      seeds_in_a_pod,
      pot => petals.bloom(seed_of(@breaks, @kept, cross, pot)),
    ),
  }
}

pub fn Garden.records(self) -> List<Record> {
  claim @has_records(result)

  @crosses.map(cross => @record(cross))
}

// How the cross in the tray will look, so that each pot can be drawn as it blooms.
pub fn Garden.coming_record(self) -> Record? {
  claim (result is none) == (@sowing is none)
  claim if (result, @sowing) is (some(record), some(sowing)) {
    @is_true_record(record, sowing.cross)
  }

  @record((try @sowing).cross)
}
