import random
import ./garden { Cross, Garden }
import ./looks
import ./packets { Packet }
import ./petals { Bloom }
import ./plants { PlantId }
import ./pods { Pod }
import ./profiles { Profile }
import ./seedlings { Seedling }

pub const moon = PlantId.packet(:moon)
pub const shell = PlantId.packet(:shell)
pub const crane = PlantId.packet(:crane)
pub const frost = PlantId.packet(:frost)
pub const lace = PlantId.packet(:lace)
pub const vega = PlantId.packet(:vega)

// Moon, Crane and Vega share the third break, Shell and Lace the first, and Frost has the second.
pub fn known_garden() -> Garden { Garden([:third, :first, :third, :second, :first, :third]) }

pub fn pod(luck: Int) -> Pod {
  var rng = random.new(luck)
  Pod.random(edit rng)
}

// Sows a cross and waters it.
pub fn sprout(edit garden: Garden, mother: PlantId, father: PlantId, luck: Int = 1) {
  if not garden.sow(Cross { mother, father, pod: pod(luck) }) { panic("the cross was refused") }
  for pot in 0..16 { garden.tend(pot, :water) }
}

pub fn stake_all(edit garden: Garden) {
  for pot in 0..16 { garden.tend(pot, :stake) }
}

pub fn raise(edit garden: Garden, mother: PlantId, father: PlantId, luck: Int = 1) {
  sprout(edit garden, mother, father, luck: luck)
  stake_all(edit garden)
}

// Stakes one pot of the tray, and keeps its seedling.
pub fn keep_early(edit garden: Garden, pot: Int) {
  seedling = Seedling(garden.crosses.size, pot)
  garden.tend(pot, :stake)
  garden.set_on_shelf(seedling, true)
}

// Keeps a seedling of the latest cross.
pub fn keep(edit garden: Garden, pot: Int) -> PlantId {
  seedling = Seedling(garden.crosses.size - 1, pot)
  garden.set_on_shelf(seedling, true)
  :kept(
    garden.kept_plants().find_where(it => it.origin.seedling == seedling)
      else panic("it wasn't kept")
  )
}

pub fn keep_with(edit garden: Garden, bloom: Bloom) -> PlantId {
  pot = garden.records()[garden.crosses.size - 1].blooms.find(bloom)
  keep(edit garden, pot else panic("no seedling of the latest cross has that bloom"))
}

// Makes forty crosses. Some of the parents are packets, and the rest are seedlings of any age.
pub fn played(seed: u32) -> Garden {
  var rng = random.new(seed)
  var garden = Garden(packets.deal(edit rng))
  packet_ids = Packet.all.map(it => PlantId.packet(it))
  var plants = copy packet_ids
  for _ in 0..40 {
    pool = if rng.chance(0.4) { copy packet_ids } else { copy plants }
    mother = pool[rng.below(pool.size)]
    father = if rng.chance(0.3) { mother } else { pool[rng.below(pool.size)] }
    raise(edit garden, mother, father, luck: rng.below(1_000_000))
    plants.push(keep(edit garden, rng.below(16)))
  }

  garden
}

pub const aoi = PlantId.kept(0)
pub const hana = PlantId.kept(1)
pub const kiku = PlantId.kept(2)
pub const momo = PlantId.kept(3)
pub const sora = PlantId.kept(4)
pub const ume = PlantId.kept(5)

// Each of these crosses is raised in turn, and a seedling with its look is kept.
const family: List<(PlantId, PlantId, Bloom?)> = [
  (moon, lace, Bloom.plain(:purple)),   // Aoi
  (aoi, aoi, looks.rim(:purple)),       // Hana
  (moon, shell, Bloom.plain(:purple)),  // Kiku
  (kiku, kiku, Bloom.plain(:pink)),     // Momo
  (momo, hana, Bloom.plain(:purple)),   // Sora
  (lace, hana, none),
  (frost, hana, Bloom.plain(:blue)),  // Ume
]

// The known garden, after this many of that family's crosses.
pub fn family_garden(crosses: Size) -> Garden {
  var garden = known_garden()
  for (mother, father, look) in family[..crosses] {
    raise(edit garden, mother, father)
    if look is some(bloom) { _ = keep_with(edit garden, bloom) }
  }

  garden
}

// Sows Aoi × Aoi from the first pod whose first pots have these looks.
pub fn with_aoi_selfed(garden: Garden, wanted: [Str]) -> Garden {
  for luck in 0..1000 {
    var sown = copy garden
    sprout(edit sown, aoi, aoi, luck: luck)
    blooms = sown.coming_record()?.blooms else panic("nothing was sown")
    if blooms[..wanted.size].map(it => looks.label(it, :daylight)) == wanted.map(it => "{it}") {
      return sown
    }
  }

  panic("no pod has those looks")
}

// The first release wrote this. Hana was bred from Aoi, who is put away, and her pod is in the
// tray, with one pot in bloom, one sprouted and the rest dry.
pub const old_save: [u8] = embed "old_save.json"

pub fn profile_in(garden: Garden, id: PlantId) -> Profile {
  profiles.of_garden(garden).first_where(it => it.plant.id == id)
    else panic("there's no such plant")
}

// The traits in a look's name. A white has only "white".
pub fn named_in(bloom: Bloom) -> List<Text> {
  looks.label(bloom, :daylight)
    .lower_ascii()
    .replace("crown", "rim star")
    .words()
    .list()
    .map(it => "{it}")
}
