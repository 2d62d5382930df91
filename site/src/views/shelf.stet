// The plants that can be crossed.
import icons { Icon }
import ../game
import ../rules/petals { Bloom }
import ../rules/plants { PlantId }
import ../rules/profiles { Profile }
import ../rules/traits { Trait }
import ./flower { Leaf, Petals }
import ./forecast_strip { ForecastStrip, forecast_in_words }
import ./hides { Hides, hides_in_words }
import ./lamp
import ./potless_plants { PotlessPlants }
import ./steady
import ./trait_filter { TraitFilter }

// The box that the homegrown plants scroll in.
const scroller_id = "scroller"

pub view Shelf() {
  <section
    class="panel shelf"
    class.dusting={game.pollen is not none}
    aria-label="Your plants"
    tabindex="-1"
  >
    <header>
      <h2>"Your plants"</h2>
      if game.pollen is not none {
        <button class="small" on.click={game.clean_brush()}>"Clean the brush"</button>
      }
    </header>
    <p class="aside">
      if game.pollen is none {
        "A plant may hide more than your crosses have proved so far."
      } else {
        "Each cross can give these looks, and maybe more. Gold ones are still wanted."
      }
    </p>
    <h3>"Six packets"</h3>
    <ul class="bare plants packets">
      for profile in game.packet_profiles key profile.plant.id.label() {
        <li><PlantButton profile={profile}/><PageButton id={profile.plant.id}/></li>
      }
    </ul>
    <h3>"Homegrown"</h3>
    // A garden is known by the cross of its first plant, so a new one clears the filter, whichever
    // tab began it.
    <HomegrownPlants key={game.kept.first().map(it => game.current.cross_of(it.origin.seedling))}/>
    if not game.potless.is_empty() { <PotlessPlants/> }
  </section>
}

view HomegrownPlants() {
  var chosen = List<Trait>()
  live listed = profiles.narrowed(game.homegrown, @chosen, game.pollen)

  if game.homegrown.is_empty() {
    <p class="aside">"Seedlings that you keep will stand here, ready to be crossed."</p>
  } else {
    <TraitFilter chosen={edit @chosen} left_out={game.homegrown.size - @listed.size}/>
    <div id={scroller_id}>
      <ul class="bare plants homegrown">
        for profile in @listed.reversed() key profile.plant.id.label() {
          <Homegrown profile={profile}/>
        }
      </ul>
    </div>
  }
}

view Homegrown(profile: Profile) {
  origin = profile.origin else return

  <li>
    <PlantButton profile={profile}>
      " "
      <small>{lamp.label_of(profile.plant.bloom)}</small>
      <small class="parents">{origin.title()}</small>
    </PlantButton>
    <PageButton id={profile.plant.id}/>
    <button
      class="plain corner put-away"
      aria-label="Put away {profile.plant.id.label()}"
      on.click={game.set_on_shelf(origin.seedling, false)}
    >
      <Icon name={icons.x}/>
    </button>
  </li>
}

view PageButton(id: PlantId) {
  <button
    class="plain corner open-page"
    aria-label="Open {id.label()}'s page"
    data-tip="Family and crosses"
    on.click={game.open_page(id)}
  >
    <Icon name={icons.book_open}/>
  </button>
}

view PlantButton(profile: Profile, children: view()) {
  plant = profile.plant
  name = plant.id.label()
  letters = game.sorting.letters_of(plant.id)
  forecast = game.forecast_for(profile)

  <button
    class="plain plant"
    data-plant={name}
    class.giving={game.pollen == plant.id}
    aria-label={if game.pollen is none { "Take pollen from {name}" } else { "Pollinate {name}" }}
    aria-description={description(profile, forecast)}
    on.click={
      if game.pollen is none { steady.hold_still(:card(name), list_id: scroller_id) }
      game.touch_with_brush(plant.id)
    }
  >
    <svg viewBox="-62 -54 124 112" aria-hidden="true">
      <Leaf x={-24} y={24} angle={-128} scale={1.45}/>
      <Leaf x={26} y={22} angle={118} scale={1.25}/>
      <Petals bloom={plant.bloom}/>
    </svg>
    <span class="caption"><b>{name}</b>children()</span>
    <span class="notes">
      <span class="known"><Hides profile={profile}/></span>
      if forecast is some(possible) {
        <span class="outlook"><ForecastStrip forecast={possible}/></span>
      }
    </span>
    if not letters.is_empty() { <span class="seal">{letters}</span> }
  </button>
}

// What a card says, for someone who can't see it.
fn description(profile: Profile, forecast: List<Bloom>?) -> Text {
  look = lamp.label_of(profile.plant.bloom)
  outlook = forecast.map(it => " {forecast_in_words(it)}.") else ""
  "{look}. {hides_in_words(profile)}.{outlook}"
}
