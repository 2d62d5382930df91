// How a plant's genes color each region of its petals.
must not panic

import ./genes { Gene, Genome }

// The chain, in order. The first three pigments all look white by day, and are named for how they
// glow under the moth lamp.
pub type Pigment = ice | green | amber | pink | crimson | purple | blue

pub fn Pigment.is_white(self) -> Bool { self is :ice | :green | :amber }

// Each step turns the pigment at its own position in the chain into the next one.
pub const steps = [Gene.green, :amber, :pink, :crimson, :purple, :blue]

// A tip is where a ray runs through the rim, and the field is what's neither ray nor rim.
pub type Region = field | ray | rim | tip

// A plant with no dominant copy of the rim switch makes pink only in its rim, and one with none of
// the ray switch makes crimson only in its rays.
fn is_switched_on(genome: Genome, step: Gene, region: Region) -> Bool {
  match step {
    :pink => region is :rim | :tip or genome.has_dominant(:rim_switch)
    :crimson => region is :ray | :tip or genome.has_dominant(:ray_switch)
    else => true
  }
}

fn works(genome: Genome, step: Gene, region: Region) -> Bool {
  genome.has_dominant(step) and is_switched_on(genome, step, region)
}

// The last pigment that a region makes, which is the one that shows.
fn pigment_in(genome: Genome, region: Region) -> Pigment {
  // A region makes a pigment if, and only if, every step up to it works there.
  claim every at in 0..steps.size {
    (Int(result) > at) == every earlier in 0..=at { works(genome, steps[earlier], region) }
  }

  stop = steps.find_where(step => not works(genome, step, region)) else steps.size
  Pigment.all[stop]
}

pub data Bloom { field: Pigment, ray: Pigment, rim: Pigment, tip: Pigment }

pub fn Bloom.plain(pigment: Pigment) -> Bloom {
  Bloom { field: pigment, ray: pigment, rim: pigment, tip: pigment }
}

// Both switches are always on in the tips, so a flower with white tips is white all over.
pub fn Bloom.is_white(self) -> Bool { @tip.is_white() }

pub fn Bloom.at(self, region: Region) -> Pigment {
  match region {
    :field => @field
    :ray => @ray
    :rim => @rim
    :tip => @tip
  }
}

pub fn bloom(genome: Genome) -> Bloom {
  // This carries the species' rule, which `pigment_in` claims, to each region of the flower.
  claim every region: Region { result.at(region) == pigment_in(genome, region) }

  // These say what each region makes without `works`, so that a slip there can't hide. The tips get
  // as far as the genes do, and another region stops short only at a switch that's off. So no
  // switch gets a region past a broken step.
  claim every at in 0..steps.size {
    (Int(result.tip) > at) == every earlier in 0..=at { genome.has_dominant(steps[earlier]) }
  }

  spec ray_limit = if genome.has_dominant(:rim_switch) { Pigment.blue } else { Pigment.amber }
  spec rim_limit = if genome.has_dominant(:ray_switch) { Pigment.blue } else { Pigment.pink }
  claim Int(result.ray) == min(Int(result.tip), Int(ray_limit))
  claim Int(result.rim) == min(Int(result.tip), Int(rim_limit))
  claim Int(result.field) == min(Int(result.ray), Int(result.rim))

  Bloom {
    field: pigment_in(genome, :field),
    ray: pigment_in(genome, :ray),
    rim: pigment_in(genome, :rim),
    tip: pigment_in(genome, :tip),
  }
}
