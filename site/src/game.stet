// The garden that this browser has saved, and what the page derives from it.
import random { Rng }
import storage
import widgets/dialog
import widgets/toasts
import ./rules/forecast
import ./rules/garden { Cross, Garden }
import ./rules/looks
import ./rules/notes { Notes }
import ./rules/packets
import ./rules/petals { Bloom }
import ./rules/plants { PlantId, Record }
import ./rules/pods { Pod, Pot, seeds_in_a_pod }
import ./rules/profiles { Profile }
import ./rules/seedlings { Seedling }
import ./rules/tray { Chore, Growth, Tray }

// Each visitor gets a puzzle of their own, which is saved with their first cross.
var first_garden = new_garden()
live saved = storage.slot("garden", @first_garden, on.outside_change: tidy_up())

pub live is_save_unreadable = @saved.is_unreadable
pub live current = @saved.value
pub live records = @current.records()

live notes = Notes(@records)
pub live sorting = @notes.sorting
pub live packet_crosses = @notes.packet_crosses
pub live question = @notes.question
pub live whites = @notes.whites
pub live clues = @notes.clues
pub live stages = @notes.stages

pub live kept = @current.kept_plants()
pub live fence = looks.fence(@kept)
pub live posts_grown = @fence.count(post => post.climber is not none)
pub live still_wanted = @fence.filter(post => post.climber is none).map(post => post.wants)

pub fn would_fill_fence(bloom: Bloom) -> Bool { @still_wanted == [bloom] }

// This is `profiles.of_garden(@current)`, as game.tests checks. It goes by the three lists, which a
// chore leaves alone, so that it isn't worked out again for each pot.
live packet_plants = @current.packet_plants()
live all_profiles = profiles.of_plants(@packet_plants, @kept, @records)
pub live packet_profiles = @all_profiles.filter(it => it.origin is none)
pub live homegrown = profiles.homegrown(@all_profiles)
pub live potless = profiles.potless(@all_profiles)

pub fn profile_of(id: PlantId) -> Profile? { @all_profiles.first_where(it => it.plant.id == id) }

pub live has_lamp = @notes.has_lamp
pub live is_lamp_new = @notes.is_lamp_new(@records)
var is_switch_on = false
pub live is_lamp_on = @has_lamp and @is_switch_on

pub fn switch_lamp(is_on: Bool) { @is_switch_on = is_on }

// The lamp goes back switched off, whichever tab starts over.
task return_lamp {
  run while not @has_lamp

  switch_lamp(false)
}

// The plant whose pollen is on the brush.
pub var pollen: PlantId? = none

live pollen_giver: Profile? = if @pollen is some(id) { profile_of(id) } else { none }

// What the pollen on the brush can give with this plant. It's none while the brush is clean.
pub fn forecast_for(profile: Profile) -> List<Bloom>? {
  forecast.of_cross(profile, try @pollen_giver, @records)
}

pub fn pair_for(look: Bloom) -> (Profile, Profile)? {
  forecast.best_pair(look, @all_profiles, @records)
}

// The plant whose page is open.
pub var opened: PlantId? = none

pub fn open_page(plant: PlantId) { @opened = plant }
pub fn close_page() { @opened = none }

// A past cross that has been brought back to the bench, in place of the latest.
var revisited: Size? = none

// The cross that's on the bench. It has a tray until all its pots have bloomed. Its pod tells it
// from another with the same number, as after a tray is tipped out.
pub data Showing { cross: Size, pod: Pod, record: Record, tray: Tray? }

pub fn Showing.growth(self, pot: Pot) -> Growth { @tray.map(it => it.pots[pot]) else :blooming }

pub live showing: Showing? = if (@current.sowing, @current.coming_record())
    is (some(sowing), some(record)) {
  Showing { cross: @records.size, pod: sowing.cross.pod, record, tray: sowing.tray }
} else {
  cross: Int = @revisited else (@records.size - 1)
  @records.get(cross)
    .map(record => Showing { cross, pod: @current.crosses[cross].pod, record, tray: none })
}

fn fresh_luck() -> Rng { random.new(Random.bytes(8).load_le64(0)) }

fn new_garden() -> Garden {
  var rng = fresh_luck()
  Garden(packets.deal(edit rng))
}

pub action start_over() {
  skip if running

  is_sure = await dialog.confirm(
    "Start a new garden?",
    detail: "Your plants, fence and notebook will be cleared, and the packets' breaks shuffled.",
    accept: "Start over",
    is_destructive: true,
  )
  if not is_sure { return }
  clear_garden()
  tidy_up()
}

fn clear_garden() { @saved.set(new_garden()) }

// The brush takes pollen from the first flower that it touches, and leaves it on the second.
pub fn touch_with_brush(plant: PlantId) {
  if @current.sowing is not none {
    say_tray_is_full()
  } else if @pollen is some(father) {
    sow(plant, father)
  } else {
    @pollen = plant
  }
}

// Sows a cross that a hint has named. Returns false if the tray is full.
pub fn sow_pair(mother: PlantId, father: PlantId) -> Bool {
  is_tray_free = @current.sowing is none
  if is_tray_free { sow(mother, father) } else { say_tray_is_full() }
  is_tray_free
}

pub fn clean_brush() { @pollen = none }

fn say_tray_is_full() {
  toasts.show("The tray is full. Raise these seedlings first, or tip them out.")
}

// The cross that's still growing is on the bench already.
pub fn revisit(cross: Size) {
  if cross < @records.size {
    if @current.sowing is not none { return say_tray_is_full() }
    @revisited = cross
  }

  close_page()
  Window.focus("bench")
}

fn tidy_up() {
  clean_brush()
  close_page()
  @revisited = none
}

fn sow(mother: PlantId, father: PlantId) {
  var rng = fresh_luck()
  cross = Cross { mother, father, pod: Pod.random(edit rng) }
  tidy_up()
  if @saved.change(garden => garden.sow(cross)) { Window.focus("chore") }
}

pub fn tend(pot: Pot, chore: Chore) { @saved.change(garden => garden.tend(pot, chore)) }

pub fn tend_all(chore: Chore) {
  @saved.change(garden => {
    for pot in 0..seeds_in_a_pod { garden.tend(pot, chore) }
  })
}

pub fn tip_out() { @saved.change(garden => garden.tip_out()) }

pub fn set_on_shelf(seedling: Seedling, is_on_shelf: Bool) {
  @saved.change(garden => garden.set_on_shelf(seedling, is_on_shelf))

  // A plant that's put away takes its pollen with it.
  if @kept.any(it => @pollen == it.plant.id and not it.is_on_shelf) { clean_brush() }
}
