// The plants that can be crossed.
import ../game
import ../rules/packets { Packet }
import ../rules/plants { Plant }
import ./flower { Leaf, Petals }

pub view Shelf() {
  <section class="panel" aria-label="Your plants">
    <h2>"Your plants"</h2>
    <h3>"Six packets"</h3>
    <ul class="bare plants packets">
      for packet in Packet.all { <PlantCard plant={game.current.packet_plant(packet)}/> }
    </ul>
  </section>
}

view PlantCard(plant: Plant) {
  <li>
    <div class="plant">
      <svg viewBox="-62 -54 124 112" aria-hidden="true">
        <Leaf x={-24} y={24} angle={-128} scale={1.45}/>
        <Leaf x={26} y={22} angle={118} scale={1.25}/>
        <Petals bloom={plant.bloom}/>
      </svg>
      <b>{plant.id.label()}</b>
    </div>
  </li>
}
