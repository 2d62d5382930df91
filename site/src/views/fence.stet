// The festival fence, with a post for each look. A vine climbs its post once that look is kept.
import ../game
import ../rules/looks { Post }
import ../rules/petals { Bloom }
import ./flower { Leaf, Petals, paint }
import ./hint { Hint }

pub view Fence() {
  var asked: Size? = none

  <ul class="bare fence" aria-label="The festival fence">
    for index, post in game.fence key index {
      name = looks.label(post.wants, :daylight)
      <li class.grown={post.climber is not none}>
        <button
          class="plain"
          aria-label="{name}: {if post.climber is none { "still wanted" } else { "on the fence" }}"
          on.click={@asked = index}
        >
          <Panel post={post} index={index}/>
          <span class="tag">{name}</span>
        </button>
      </li>
    }
  </ul>
  if @asked is some(index) {
    <Hint post={game.fence[index]} on.close={@asked = none}/>
  }
}

view Panel(post: Post, index: Size) {
  <svg viewBox="0 0 100 156" aria-hidden="true">
    <Bamboo/>
    <Lantern color={if post.climber is none { none } else { paint(post.wants.tip, :daylight) }}/>
    if post.climber is none {
      <g class="wished-for" transform="translate(50 94) scale(0.46)">
        <circle r="62"/>
        <g><Petals bloom={post.wants} light={:daylight}/></g>
      </g>
    } else {
      // Every other vine is mirrored, so that the fence doesn't look printed.
      <g transform={if index % 2 == 1 { "translate(100 0) scale(-1 1)" } else { "scale(1)" }}>
        <Vine bloom={post.wants} shift={index * 7 % 5 * 3 - 6}/>
      </g>
    }
  </svg>
}

view Bamboo() {
  <path class="rail" d="M0 68H100.5M0 122H100.5"/>
  <path class="pole" d="M17 156V50M50 156V42M83 156V50"/>
  <path class="knot" d="M14 65l6 6m0-6-6 6M47 65l6 6m0-6-6 6M80 65l6 6m0-6-6 6"/>
  <path class="knot" d="M14 119l6 6m0-6-6 6M47 119l6 6m0-6-6 6M80 119l6 6m0-6-6 6"/>
}

view Lantern(color: Literal?) {
  <path class="cord" d="M0 1Q50 12 100 1M50 6V11"/>
  <g class="lantern">
    <ellipse cx="50" cy="22" rx="10" ry="10.5" fill={color else "#f3ebdc"}/>
    if color is not none { <ellipse class="flame" cx="50" cy="23" rx="4.5" ry="6"/> }
    <path class="ribs" d="M42 16H58M40 20H60M40 24H60M42 28H58"/>
    <path class="caps" d="M46 11.5H54M46 32.5H54"/>
  </g>
}

// These are (x, y, angle) and (x, y, scale).
const leaves = [
  (44, 146, -80), (56, 140, 95), (30, 122, -130), (72, 118, 130), (52, 108, 170), (28, 96, -70),
  (74, 90, 60), (50, 84, -20), (34, 68, -60), (64, 62, 50),
]

const flowers = [(66, 130, 0.34), (28, 112, 0.44), (72, 88, 0.42), (38, 62, 0.46)]

view Vine(bloom: Bloom, shift: Int) {
  <path
    class="stem"
    pathLength="1"
    d="M48 156C30 138 72 130 58 110S30 96 46 78 70 60 62 46C58 38 70 34 72 42"
  />
  for order, (x, y, angle) in leaves key order {
    <g class="sprig" class.shaded={order % 3 == 0} style.--order={order}>
      <Leaf x={x} y={y} angle={angle + shift * 3} scale={0.95}/>
    </g>
  }
  for order, (x, y, scale) in flowers key order {
    <g transform="translate({x} {y + if order % 2 == 0 { shift } else { -shift }}) scale({scale}) rotate({x + shift * 9})">
      <g class="sprig" style.--order={8 + order * 2}><Petals bloom={bloom} light={:daylight}/></g>
    </g>
  }
}
