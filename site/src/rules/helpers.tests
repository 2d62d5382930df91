import random
import ./garden { Cross, Garden, Seedling }
import ./petals { Bloom }
import ./plants { PlantId }
import ./pods { Pod }

pub const moon = PlantId.packet(:moon)
pub const shell = PlantId.packet(:shell)
pub const crane = PlantId.packet(:crane)
pub const frost = PlantId.packet(:frost)
pub const lace = PlantId.packet(:lace)
pub const vega = PlantId.packet(:vega)

// Moon, Crane and Vega share the third break, Shell and Lace the first, and Frost has the second.
pub fn known_garden() -> Garden { Garden([:third, :first, :third, :second, :first, :third]) }

pub fn pod(luck: Int) -> Pod {
  var rng = random.new(luck)
  Pod.random(edit rng)
}

pub fn raise(edit garden: Garden, mother: PlantId, father: PlantId, luck: Int = 1) {
  if not garden.sow(Cross { mother, father, pod: pod(luck) }) { panic("the cross was refused") }
  for pot in 0..16 {
    garden.tend(pot, :water)
    garden.tend(pot, :stake)
  }
}

// Keeps a seedling of the latest cross.
pub fn keep(edit garden: Garden, pot: Int) -> PlantId {
  seedling = Seedling { cross: garden.crosses.size - 1, pot }
  garden.set_on_shelf(seedling, true)
  :kept(garden.kept_plants().find_where(it => it.seedling == seedling) else panic("it wasn't kept"))
}

pub fn keep_with(edit garden: Garden, bloom: Bloom) -> PlantId {
  pot = garden.records()[garden.crosses.size - 1].blooms.find(bloom)
  keep(edit garden, pot else panic("no seedling of the latest cross has that bloom"))
}
