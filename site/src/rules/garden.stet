// A whole garden, and the moves that a gardener can make in it. It keeps its plants' genes to
// itself. garden_blooms.stet gives out how they bloom, and garden_truth.stet has the proofs.
must not panic

part garden_blooms, garden_truth

import json { Json }
import ./genes { Genome }
import ./packets { Break, Breaks, Packet }
import ./petals
import ./plants { Plant, PlantId, Record }
import ./pods { Pod, Pot, seeds_in_a_pod }
import ./seedlings { Origin, Seedling }
import ./tray { Chore, Growth, Tray }

pub data Cross { mother: PlantId, father: PlantId, pod: Pod }
pub data Sowing { cross: Cross, tray: Tray }

// A plant that is taken off the shelf stays in the garden, since crosses still name it.
type Kept { seedling: Seedling, genome: Genome, is_on_shelf: Bool }

pub type Garden {
  breaks: Breaks,
  kept: List<Kept> = [],
  pub readonly crosses: List<Cross> = [],
  pub readonly sowing: Sowing? = none,
  // The crosses that were tipped out after a plant was kept from them.
  tipped_crosses: List<Cross> = [],
}
  claim packets.is_fair_deal(@breaks)
  claim every cross in @crosses { has_parents(@kept, cross) }
  claim if @sowing is some(sowing) { has_parents(@kept, sowing.cross) }
  // A cross's parents are older than its seedlings, so every line of descent goes back to the
  // packets.
  claim every at, cross in @crosses { has_older_parents(@kept, cross, Seedling(at, 0)) }
  claim if @sowing is some(sowing) {
    has_older_parents(@kept, sowing.cross, Seedling(@crosses.size, 0))
  }
  // Every kept plant is the very seed that its cross put in its pot, whatever has become of the
  // tray. If that's still growing, the pot has bloomed.
  claim every plant in @kept {
    cross_of(@crosses, @sowing, @tipped_crosses, plant.seedling) is some(cross)
      and has_parents(@kept, cross)
      and has_older_parents(@kept, cross, plant.seedling)
      and plant.genome == seed_of(@breaks, @kept, cross, plant.seedling.pot)
  }
  // One seedling is never two plants.
  // allow(slow-guard): Each plant is kept by hand, so there are a few hundred at most.
  claim every later in 0..@kept.size {
    every earlier in 0..later { @kept[earlier].seedling != @kept[later].seedling }
  }
  // Nothing that a gardener does rewrites a finished cross, or changes a plant's genes or
  // the cross that it came from.
  claim every method { keeps_the_past(old self, self) }
  // Only tending records a cross, and only keeping changes the plants or the shelf.
  claim every method except [tend] { @crosses == old @crosses }
  claim every method except [set_on_shelf, tip_out] { @kept == old @kept }
  claim every method except [set_on_shelf] { has_same_shelf(old self, self) }

spec fn keeps_the_past(was: Garden, now: Garden) -> Bool {
  now.breaks == was.breaks
    and now.crosses.size >= was.crosses.size
    and now.kept.size >= was.kept.size
    and (every at, cross in was.crosses { now.crosses[at] == cross })
    and every at, plant in was.kept {
      seedling = now.kept[at].seedling
      now.kept[at].genome == plant.genome
        and (seedling.crosses_before, seedling.pot)
          == (plant.seedling.crosses_before, plant.seedling.pot)
        and now.cross_of(seedling) == was.cross_of(plant.seedling)
    }
}

spec fn has_same_shelf(was: Garden, now: Garden) -> Bool {
  now.kept.size == was.kept.size
    and every at, plant in was.kept { now.kept[at].is_on_shelf == plant.is_on_shelf }
}

// A saved garden that breaks those claims isn't read.
pub Garden is Json { tipped_crosses as "tipped_out" }
pub Kept is Json

fn has_plant(kept: [Kept], id: PlantId) -> Bool {
  if id is :kept(index) { index < kept.size } else { true }
}

fn has_parents(kept: [Kept], cross: Cross) -> Bool {
  has_plant(kept, cross.mother) and has_plant(kept, cross.father)
}

fn has_older_parents(kept: [Kept], cross: Cross, child: Seedling) -> Bool {
  is_older(kept, cross.mother, child) and is_older(kept, cross.father, child)
}

fn is_older(kept: [Kept], id: PlantId, child: Seedling) -> Bool {
  :kept(index) = id else return true
  kept.get(index) is some(plant) and plant.seedling.is_sown_before(child)
}

// A pot in the tray has no seedling to speak of until it blooms.
fn cross_of(crosses: [Cross], sowing: Sowing?, tipped: [Cross], seedling: Seedling) -> Cross? {
  match try seedling.source(crosses.size) {
    :finished(cross) => crosses[cross]
    :growing => {
      growing = try sowing
      if growing.tray.pots[seedling.pot] == :blooming { growing.cross } else { none }
    }
    :tipped_out(place) => tipped.get(place)
  }
}

pub fn Garden.cross_of(self, seedling: Seedling) -> Cross? {
  cross_of(@crosses, @sowing, @tipped_crosses, seedling)
}

fn genome_of(breaks: Breaks, kept: [Kept], id: PlantId) -> Genome {
  require has_plant(kept, id)

  match id {
    :packet(packet) => packet.genome(breaks[Int(packet)])
    :kept(index) => kept[index].genome
  }
}

fn seed_of(breaks: Breaks, kept: [Kept], cross: Cross, pot: Pot) -> Genome {
  require has_parents(kept, cross)
  claim result.is_child_of(
    genome_of(breaks, kept, cross.mother),
    genome_of(breaks, kept, cross.father),
  )

  cross.pod.seed(genome_of(breaks, kept, cross.mother), genome_of(breaks, kept, cross.father), pot)
}

pub fn Garden.new(breaks: Breaks) -> Garden {
  require packets.is_fair_deal(breaks)

  Garden { breaks }
}

// Sows a cross's seeds. Returns false if the tray is in use, or a parent isn't in this garden.
pub fn Garden.sow(edit self, cross: Cross) -> Bool {
  claim result == (old @sowing is none and has_parents(@kept, cross))
  claim if not result { identical(self, old self) }
  claim if result {
    self == Garden { ..old self, sowing: Sowing { cross, tray: Tray {} } }
  }

  if @sowing is not none or not has_parents(@kept, cross) { return false }
  @sowing = Sowing { cross, tray: Tray {} }
  true
}

// The cross is recorded when its last pot blooms, and that frees the tray.
pub fn Garden.tend(edit self, pot: Pot, chore: Chore) {
  // Only the cross in the tray is ever recorded, and just once.
  claim if old @sowing is some(was) {
    if @sowing is some(now) {
      now.cross == was.cross
        and @crosses == old @crosses
        and now.tray.is_after(was.tray, pot, chore)
        and not now.tray.is_in_bloom()
    } else {
      @crosses == old @crosses + [was.cross]
        and Tray { pots: [Growth.blooming; seeds_in_a_pod] }.is_after(was.tray, pot, chore)
    }
  } else {
    identical(self, old self)
  }

  var sowing = @sowing else return
  sowing.tray.tend(pot, chore)
  if sowing.tray.is_in_bloom() {
    @crosses.push(sowing.cross)
    @sowing = none
  } else {
    @sowing = sowing
  }
}

// The plants that were kept from the tray stay, and its cross is put by for their sake.
pub fn Garden.tip_out(edit self) {
  claim @sowing is none

  sowing = @sowing else return
  if @kept.any(plant => @is_in_tray(plant)) {
    @kept = @kept.map(plant => if @is_in_tray(plant) {
      Kept { ..plant, seedling: plant.seedling.after_tipping_out(@tipped_crosses.size) }
    } else {
      plant
    })

    @tipped_crosses.push(sowing.cross)
  }

  @sowing = none
}

fn Garden.is_in_tray(self, plant: Kept) -> Bool { plant.seedling.source(@crosses.size) == :growing }

// Puts a seedling on the shelf, or takes it off. One that comes back is the same plant as before.
pub fn Garden.set_on_shelf(edit self, seedling: Seedling, is_on_shelf: Bool) {
  claim @is_shelved(seedling) == (is_on_shelf and (old self).can_be_kept(seedling))
  claim if not (old self).can_be_kept(seedling) { identical(self, old self) }
  claim every other: Seedling {
    other == seedling or @is_shelved(other) == (old self).is_shelved(other)
  }

  claim @sowing == old @sowing

  cross = @cross_of(seedling) else return
  if @kept.find_where(plant => plant.seedling == seedling) is some(index) {
    @kept[index].is_on_shelf = is_on_shelf
  } else if is_on_shelf and seedling.source(@crosses.size) is some(:finished(_) | :growing) {
    @kept.push(Kept { seedling, genome: seed_of(@breaks, @kept, cross, seedling.pot), is_on_shelf })
  }
}

// Any pot of a finished cross can be kept, and any that has bloomed in the tray. All that's left of
// a tray that was tipped out is the plants that had been kept.
spec fn Garden.can_be_kept(self, seedling: Seedling) -> Bool {
  if seedling.tipped_place is not none {
    return any plant in @kept { plant.seedling == seedling }
  }

  @has_pot(seedling)
}

// It's in bloom in a tray that's on the bench, or that can be brought back there.
pub spec fn Garden.has_pot(self, seedling: Seedling) -> Bool {
  seedling.tipped_place is none
    and (seedling.crosses_before < @crosses.size
      or (seedling.crosses_before == @crosses.size
        and @sowing?.tray.pots[seedling.pot] == :blooming))
}

spec fn Garden.is_shelved(self, seedling: Seedling) -> Bool {
  any plant in @kept { plant.seedling == seedling and plant.is_on_shelf }
}
