// The six packets in a ring, with a line for each pair that has been crossed.
import ../game
import ../rules/packets { Packet }
import ./flower { LitPetals, polar }

fn position(packet: Packet) -> (F64, F64) {
  (x, y) = polar(1.0, (F64(Int(packet)) - 0.5) / F64(Packet.all.size))
  ((x * 92.0).round(), (y * 62.0).round())
}

pub view CrossWeb() {
  <div class="ring" class.night={game.is_lamp_on}>
    <svg class="web" viewBox="-160 -78 320 156" role="img" aria-label="The crosses between packets">
      for pair, finding in game.packet_crosses key "{pair.0.name} {pair.1.name}" {
        (from, to) = (position(pair.0), position(pair.1))
        <line class={finding.name} x1={from.0} y1={from.1} x2={to.0} y2={to.1}/>
      }
      for packet in Packet.all { <Node packet={packet}/> }
    </svg>
    <ul class="bare aside legend">
      <li><i class="repaired"></i>"made color"</li>
      <li><i class="same_break"></i>"stayed white"</li>
    </ul>
  </div>
}

view Node(packet: Packet) {
  (x, y) = position(packet)
  letter = game.sorting.letters_of(:packet(packet))

  <g class="node" data-packet={packet} transform="translate({x} {y})">
    <g transform="scale(0.42)">
      <LitPetals bloom={game.current.packet_plant(packet).bloom}/>
    </g>
    <text x={if x < 0.0 { -25 } else { 25 }} text-anchor={if x < 0.0 { "end" } else { "start" }}>
      {packet.label}
    </text>
    if not letter.is_empty() {
      <circle r="9.5"/>
      <text class="letter" text-anchor="middle">{letter}</text>
    }
  </g>
}
