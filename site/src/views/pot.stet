// One pot, with its plant at any stage from seed to bloom.
import ../rules/petals { Bloom }
import ../rules/tray { Growth }
import ./flower { Leaf, LitPetals }

pub view PottedPlant(growth: Growth, bloom: Bloom) {
  <svg viewBox="0 0 72 124" aria-hidden="true">
    match growth {
      :sown => <path class="seed" d="M31 97Q33 88 41 90Q43 97 36 99Z"/>
      :sprouted => <Sprout/>
      :blooming => <Vine bloom={bloom}/>
    }
    <ellipse class="soil" class.wet={growth != :sown} cx="36" cy="99" rx="17" ry="3.5"/>
    <path fill="#c06c43" d="M20 104H52L48 122Q48 124 45 124H27Q24 124 24 122Z"/>
    <path fill="#a85a35" d="M20 104H52L51 109H21Z"/>
    <rect fill="#d58154" x="17" y="99" width="38" height="7" rx="2"/>
  </svg>
}

// A morning glory's seed leaves are notched, like a butterfly's wings.
view Sprout() {
  <path class="drops" d="M26 52v5M36 42v5M46 54v5M31 66v5M42 68v5"/>
  <g class="rising">
    <path class="stem" d="M36 99Q34 88 36 78"/>
    <path
      class="seed-leaf"
      d="M36 79C32 66 22 60 20 65C19 68 23 71 25 73C19 72 13 75 16 79C20 84 30 82 36 79Z"
    />
    <path
      class="seed-leaf"
      d="M36 79C40 66 50 60 52 65C53 68 49 71 47 73C53 72 59 75 56 79C52 84 42 82 36 79Z"
    />
  </g>
}

view Vine(bloom: Bloom) {
  <path class="cane" d="M36 99V24"/>
  <g class="rising">
    <path class="stem" d="M33 99C27 90 45 88 41 80C38 74 28 76 31 68C33 62 42 60 38 50"/>
    <Leaf x={39} y={83} angle={84} scale={0.72}/>
    <Leaf x={32} y={76} angle={-104} scale={0.8}/>
  </g>
  <g transform="translate(36 36) scale(0.7)">
    <g class="opening"><LitPetals bloom={bloom}/></g>
  </g>
}
