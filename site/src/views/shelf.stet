// The plants that can be crossed.
import ../game
import ../rules/packets { Packet }
import ../rules/plants { Plant }
import ./flower { Leaf, Petals }

pub view Shelf() {
  <section
    class="panel"
    class.dusting={game.pollen is not none}
    aria-label="Your plants"
    tabindex="-1"
  >
    <header>
      <h2>"Your plants"</h2>
      if game.pollen is not none {
        <button class="ghost small" on.click={game.clean_brush()}>"Clean the brush"</button>
      }
    </header>
    <h3>"Six packets"</h3>
    <ul class="bare plants packets">
      for packet in Packet.all { <PlantCard plant={game.current.packet_plant(packet)}/> }
    </ul>
  </section>
}

view PlantCard(plant: Plant) {
  name = plant.id.label()

  <li>
    <button
      class="plain plant"
      class.giving={game.pollen == plant.id}
      aria-label={if game.pollen is none { "Take pollen from {name}" } else { "Pollinate {name}" }}
      on.click={game.touch_with_brush(plant.id)}
    >
      <svg viewBox="-62 -54 124 112" aria-hidden="true">
        <Leaf x={-24} y={24} angle={-128} scale={1.45}/>
        <Leaf x={26} y={22} angle={118} scale={1.25}/>
        <Petals bloom={plant.bloom}/>
      </svg>
      <b>{name}</b>
    </button>
  </li>
}
