// Which saved gardens are read, and which are set aside.
import json { Json }
import ./garden { Cross, Garden, Sowing }
import ./genes { Genome }
import ./helpers { keep_early, known_garden, lace, moon, old_save, pod, shell, sprout }
import ./looks
import ./packets { Break }
import ./plants { PlantId }
import ./seedlings { Seedling }
import ./tray { Growth, Tray }

// A save with none of a garden's rules, as someone might write one by hand.
data Save {
  breaks: List<Break> = [:third, :first, :third, :second, :first, :third],
  kept: List<SavedPlant> = [],
  crosses: List<Cross> = [],
  sowing: Sowing? = none,
  tipped_out: List<Cross> = [],
}

data SavedPlant { seedling: Seedling, genome: Genome, is_on_shelf: Bool = true }
Save is Json

fn Save.is_read(self) -> Bool { json.try_decode<Garden>(json.encode(self)) is not none }

fn cross(mother: PlantId, father: PlantId) -> Cross { Cross { mother, father, pod: pod(1) } }

fn first_pot_of(cross: Size, genome: Genome, tipped_place: Size? = none) -> SavedPlant {
  SavedPlant { seedling: Seedling { crosses_before: cross, pot: 0, tipped_place }, genome }
}

fn with_first_pot(growth: Growth, cross: Cross) -> Sowing {
  var tray = Tray {}
  tray.pots[0] = growth
  Sowing { cross, tray }
}

// This breeds true, so it's the seed of any cross between two plants that have it.
const flawless = Genome { from_mother: 0xff, from_father: 0xff }

// The first seed of Moon × Shell.
const hybrid = Genome { from_mother: 219, from_father: 214 }

test "a plant can't be its own parent, or its own grandparent" {
  (aoi, hana) = (PlantId.kept(0), PlantId.kept(1))
  expect not Save { crosses: [cross(aoi, aoi)], kept: [first_pot_of(0, flawless)] }.is_read()
  expect not Save {
    crosses: [cross(hana, hana), cross(aoi, aoi)],
    kept: [first_pot_of(0, flawless), first_pot_of(1, flawless)],
  }.is_read()
}

test "a plant can't be crossed before it was sown" {
  (mother, father) = each((PlantId.kept(0), moon), (moon, PlantId.kept(0)))
  crosses = [cross(moon, shell), cross(mother, father)]
  expect Save { crosses, kept: [first_pot_of(0, hybrid)] }.is_read()
  expect not Save { crosses: crosses.reversed(), kept: [first_pot_of(1, hybrid)] }.is_read()
}

test "nor can one that was kept early, whether its tray is growing or was tipped out" {
  (aoi, hana) = (PlantId.kept(0), PlantId.kept(1))
  sowing = with_first_pot(:blooming, cross(aoi, aoi))
  expect not Save { sowing, kept: [first_pot_of(0, flawless)] }.is_read()

  kept = [0, 1].map(place => first_pot_of(0, flawless, tipped_place: place))
  expect not Save { tipped_out: [cross(aoi, aoi)], kept: [kept[0]] }.is_read()
  expect not Save { tipped_out: [cross(hana, hana), cross(aoi, aoi)], kept }.is_read()
}

test "a plant from the tray must have bloomed, and one from a tipped tray must have its cross" {
  (own, aoi) = (cross(moon, shell), first_pot_of(0, hybrid))
  growth = each(Growth.sown, :sprouted, :blooming)
  expect Save { sowing: with_first_pot(growth, own), kept: [aoi] }.is_read()
    == (growth == :blooming)
  expect not Save { kept: [aoi] }.is_read()

  spared = first_pot_of(0, hybrid, tipped_place: 0)
  expect Save { tipped_out: [own], kept: [spared] }.is_read()
  expect not Save { crosses: [own], kept: [spared] }.is_read()
  expect not Save { tipped_out: [own], kept: [first_pot_of(1, hybrid, tipped_place: 0)] }.is_read()
}

test "one seedling can't be two plants" {
  (crosses, aoi) = ([cross(moon, shell)], first_pot_of(0, hybrid))
  expect Save { crosses, kept: [aoi] }.is_read()
  expect not Save { crosses, kept: [aoi, aoi] }.is_read()
}

test "a save's packets have all three breaks, and none more than three times" {
  expect Save { breaks: [:first, :first, :second, :second, :third, :third] }.is_read()
  expect Save { breaks: [:third, :first, :third, :second, :third, :first] }.is_read()
  expect not Save { breaks: List.filled(6, each(Break.first, :second, :third)) }.is_read()
  expect not Save { breaks: [:first, :first, :first, :third, :third, :third] }.is_read()
  expect not Save { breaks: [:first, :first, :first, :first, :second, :third] }.is_read()
}

test "an old save is still read, and its seeds bloom as they did" {
  garden = json.decode<Garden>(old_save)
  expect garden.records().map(it => it.title()) == ["Vega × Frost", "Aoi × Lace"]
  expect garden.kept_plants().map(it => (looks.label(it.plant.bloom, :daylight), it.is_on_shelf))
    == [("Blue", false), ("Purple", true)]
  expect garden.sowing?.tray.count_needing(:water) == 14

  coming = garden.coming_record() else panic("the tray is empty")
  expect coming.blooms.map(it => looks.label(it, :lamplight)) == [
    "Purple crown", "Purple rim", "Icy glow", "Amber glow", "Purple", "Icy glow", "Purple star",
    "Amber glow", "Amber glow", "Purple", "Purple crown", "Icy glow", "Icy glow", "Purple",
    "Icy glow", "Purple",
  ]
}

test "a save names a tipped tray and its plant as earlier releases did" {
  var garden = known_garden()
  sprout(edit garden, moon, lace)
  keep_early(edit garden, 2)
  garden.tip_out()
  text = json.encode(garden)
  expect text.contains(`"kept":[{"seedling":{"cross":0,"pot":2,"tipped_out":0},`)
  expect text.contains(`"crosses":[],"tipped_out":[{"mother":{"packet":"moon"},`)
}
