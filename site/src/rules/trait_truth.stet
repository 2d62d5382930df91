// Profiles and forecasts never see a gene. These proofs show that they're true all the same.
// They're about `profiles.of_garden`, which is what the page shows, and require nothing of the
// garden.
part proofs/trait_truth

import ./forecast
import ./garden { Garden, kept_plants_are_their_seeds }
import ./genes { Gene, Genome, Tosses }
import ./looks
import ./petals { Bloom, Pigment }
import ./plants { Record }
import ./profiles { Hidden, Profile }
import ./traits { Trait, shows }

// A plant really has a copy of each trait that it's said to hide.
pub proof fn hidden_traits_are_carried(garden: Garden) {
  spec everyone = profiles.of_garden(garden)
  claim every it in everyone {
    garden.genome(it.plant.id) is some(genome)
      and every hidden in it.hidden { has_copy_of(genome, hidden.kind) }
  }

  prove every at, it in everyone { is_true_profile(garden, it) } by { profile_is_true(garden, at) }
}

// A forecast look really can bloom from those two plants.
pub proof fn forecasts_can_bloom(garden: Garden, a: Profile, b: Profile) {
  spec records = garden.records()
  spec everyone = profiles.of_garden(garden)
  claim if everyone.has(a) and everyone.has(b) {
    every look in forecast.of_cross(a, b, records) { can_bloom(garden, look, a, b) }
  }

  prove every at, it in everyone { is_true_profile(garden, it) } by { profile_is_true(garden, at) }
  if everyone.has(a) and everyone.has(b) {
    prove every look in forecast.of_cross(a, b, records) { can_bloom(garden, look, a, b) } by {
      forecast_is_true(garden, records, look, a, b)
    }
  }
}

// A flower stops at a color when it lacks the next step, and has a pattern when it lacks a switch.
// Blue alone comes from a working copy.
spec fn has_copy_of(genome: Genome, kind: Trait) -> Bool {
  match kind {
    :pink => genome.has_copy(:crimson, false)
    :crimson => genome.has_copy(:purple, false)
    :purple => genome.has_copy(:blue, false)
    :blue => genome.has_copy(:blue, true)
    :rim => genome.has_copy(:rim_switch, false)
    :star => genome.has_copy(:ray_switch, false)
  }
}

// Some fall of the coins gives a seed with this look.
spec fn can_bloom(garden: Garden, look: Bloom, a: Profile, b: Profile) -> Bool {
  mother = garden.genome(a.plant.id) else return false
  father = garden.genome(b.plant.id) else return false
  any tosses: Tosses { petals.bloom(genes.seed(mother, father, tosses)) == look }
}
