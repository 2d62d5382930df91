// The plants that can be crossed.
import icons { Icon }
import ../game
import ../rules/garden { KeptPlant }
import ../rules/looks
import ../rules/packets { Packet }
import ../rules/plants { Plant }
import ./flower { Leaf, Petals }

pub view Shelf() {
  <section
    class="panel shelf"
    class.dusting={game.pollen is not none}
    aria-label="Your plants"
    tabindex="-1"
  >
    <header>
      <h2>"Your plants"</h2>
      if game.pollen is not none {
        <button class="small" on.click={game.clean_brush()}>"Clean the brush"</button>
      }
    </header>
    <h3>"Six packets"</h3>
    <ul class="bare plants packets">
      for packet in Packet.all {
        <li><PlantButton plant={game.current.packet_plant(packet)}/></li>
      }
    </ul>
    <h3>"Homegrown"</h3>
    if game.shelved.is_empty() {
      <p class="aside">"Seedlings that you keep will stand here, ready to be crossed."</p>
    } else {
      <ul class="bare plants homegrown">
        for kept in game.shelved.reversed() key kept.plant.id.label() { <Homegrown kept={kept}/> }
      </ul>
    }
  </section>
}

view Homegrown(kept: KeptPlant) {
  <li>
    <PlantButton plant={kept.plant}>
      <small>{looks.label(kept.plant.bloom, is_lamp_on: game.is_lamp_on)}</small>
      <small class="parents">{game.records[kept.seedling.cross].title()}</small>
    </PlantButton>
    <button
      class="plain put-away"
      aria-label="Put away {kept.plant.id.label()}"
      on.click={game.set_on_shelf(kept.seedling, false)}
    >
      <Icon name={icons.x}/>
    </button>
  </li>
}

view PlantButton(plant: Plant, children: view()) {
  name = plant.id.label()
  letters = game.sorting.letters_of(plant.id)

  <button
    class="plain plant"
    class.giving={game.pollen == plant.id}
    aria-label={if game.pollen is none { "Take pollen from {name}" } else { "Pollinate {name}" }}
    aria-description={looks.label(plant.bloom, is_lamp_on: game.is_lamp_on)}
    on.click={game.touch_with_brush(plant.id)}
  >
    <svg viewBox="-62 -54 124 112" aria-hidden="true">
      <Leaf x={-24} y={24} angle={-128} scale={1.45}/>
      <Leaf x={26} y={22} angle={118} scale={1.25}/>
      <Petals bloom={plant.bloom} is_lamp_on={game.is_lamp_on}/>
    </svg>
    <b>{name}</b>
    children()
    if not letters.is_empty() { <span class="seal">{letters}</span> }
  </button>
}
