// Fireworks over the fence, for the night of the festival.
import ../rules/petals { Pigment }
import ./flower { paint, polar }

// Each has its place across the sky in percent, its height and its color.
const bursts = [
  (8, 150, Pigment.blue),
  (24, 135, :crimson),
  (40, 90, :pink),
  (52, 130, :blue),
  (63, 80, :crimson),
  (77, 140, :purple),
  (93, 150, :pink),
]

const sparks = List
  .filled_by(24, at => {
    reach = if at % 2 == 0 { 44.0 } else { 30.0 }
    (from, to) = (polar(reach * 0.35, F64(at) / 24.0), polar(reach, F64(at) / 24.0))
    "M{from.0.to_fixed(1)} {from.1.to_fixed(1)}L{to.0.to_fixed(1)} {to.1.to_fixed(1)}"
  })
  .join("")

pub view Fireworks() {
  for order, (left, top, color) in bursts key order {
    <svg
      class="firework"
      viewBox="-50 -50 100 100"
      aria-hidden="true"
      style.left="{left}%"
      style.top="{top}px"
      style.--order={order}
    >
      <path d={sparks} stroke={paint(color, :daylight)}/>
      <path d={sparks} stroke="#ffe9a8" transform="rotate(7) scale(0.55)"/>
    </svg>
  }
}
