// A morning glory, seen from the front. It's drawn round the origin, with a radius of about 50.
import ../rules/looks { Light }
import ../rules/petals { Bloom, Pigment }
import ./lamp

pub table paint(pigment: Pigment, light: Light) -> Literal {
  :pink    | _          => "#f79cc4"
  :crimson | _          => "#d31f4e"
  :purple  | _          => "#7a35c2"
  :blue    | _          => "#2b7be8"
  _        | :daylight  => "#fffefa"
  :ice     | :lamplight => "#b5f4ff"
  :green   | :lamplight => "#b0ff7d"
  :amber   | :lamplight => "#ffcd57"
}

// The point at this distance from the origin, `turns` of a circle clockwise from straight up.
pub fn polar(radius: F64, turns: F64) -> (F64, F64) {
  (radius * (turns * full_circle).sin(), -radius * (turns * full_circle).cos())
}

const full_circle = 6.283185307179586

fn outline(points: [(F64, F64)]) -> Text {
  "M{points.map(((x, y)) => "{x.to_fixed(1)} {y.to_fixed(1)}").join("L")}Z"
}

// Five petals that are fused into one wavy disc.
fn disc(radius: F64, ruffle: F64) -> Text {
  outline(List.filled_by(160, at => {
    turns = F64(at) / 160.0
    angle = turns * full_circle * 5.0
    waves = 0.022 * angle.cos() + 0.022 * (2.0 * angle).cos() + ruffle * (5.0 * angle).cos()
    polar(radius * (1.0 + waves), turns)
  }))
}

// One half of a shape is given as (radius, turns), and is mirrored and then repeated on each petal.
fn on_each_petal(half: [(F64, F64)]) -> Text {
  whole = half + half.reversed().map(((radius, turns)) => (radius, -turns))
  List
    .filled_by(
      5,
      petal => outline(whole.map(((radius, turns)) => polar(radius, turns + F64(petal) / 5.0))),
    )
    .join("")
}

const rim_shape = disc(46.5, 0.004)
const field_shape = disc(30.5, 0.022)
const ray_shape = on_each_petal([(0.0, 0.0), (15.0, 0.1), (24.0, 0.058), (33.0, 0.034)])
const tip_shape = on_each_petal([(32.0, 0.036), (41.0, 0.018), (48.6, 0.003)])
const crease_shape = on_each_petal([(8.0, 0.1), (24.0, 0.03), (48.0, 0.0)])

// The shapes that every flower refers to. The page draws this once.
pub view FlowerShapes() {
  <svg class="shapes" aria-hidden="true">
    <defs>
      <path id="petal-rim" d={rim_shape}/>
      <path id="petal-field" d={field_shape}/>
      <path id="petal-ray" d={ray_shape}/>
      <path id="petal-tip" d={tip_shape}/>
      <radialGradient id="petal-light">
        <stop offset="0" stop-color="#c9c94e"/>
        <stop offset="0.1" stop-color="#f7efa6"/>
        <stop offset="0.19" stop-color="#fffdf0"/>
        <stop offset="0.38" stop-color="#fff" stop-opacity="0"/>
        <stop offset="0.39" stop-color="#2a1450" stop-opacity="0"/>
        <stop offset="0.5" stop-color="#2a1450" stop-opacity="0.05"/>
        <stop offset="0.75" stop-color="#2a1450" stop-opacity="0"/>
        <stop offset="0.76" stop-color="#fff" stop-opacity="0"/>
        <stop offset="1" stop-color="#fff" stop-opacity="0.16"/>
      </radialGradient>
      <g id="petal-shading">
        <path d={crease_shape} fill="#3c1460" fill-opacity="0.09"/>
        <path d={crease_shape} fill="#fff" fill-opacity="0.1" transform="rotate(36) scale(0.96)"/>
        <path
          d={rim_shape}
          fill="url(#petal-light)"
          stroke="#2c2342"
          stroke-opacity="0.34"
          stroke-width="0.8"
          vector-effect="non-scaling-stroke"
        />
        <circle r="2.2" fill="#fffef2" stroke="#b9ad45" stroke-width="0.6"/>
      </g>
    </defs>
  </svg>
}

// A flower to place inside a larger drawing. It follows the lamp's switch unless it's given a
// light. lamp.stet says which flowers are given one, and why.
pub view Petals(bloom: Bloom, light: Light? = none) {
  seen_by = light else lamp.light

  <use href="#petal-rim" class="rim" fill={paint(bloom.rim, seen_by)}/>
  <use href="#petal-field" class="field" fill={paint(bloom.field, seen_by)}/>
  <use href="#petal-ray" class="ray" fill={paint(bloom.ray, seen_by)}/>
  <use href="#petal-tip" class="tip" fill={paint(bloom.tip, seen_by)}/>
  <use href="#petal-shading"/>
}

// Petals for a place that goes dark under the lamp, where a white glows and a color is dimmed.
pub view LitPetals(bloom: Bloom) {
  is_dark = lamp.light == :lamplight

  <g
    class.glowing={is_dark and bloom.is_white()}
    class.dim={is_dark and not bloom.field.is_white()}
    color={paint(bloom.tip, lamp.light)}
  >
    <Petals bloom={bloom}/>
  </g>
}

// A flower by itself, which is as wide as its parent's `--flower` says.
pub view Flower(bloom: Bloom, light: Light? = none) {
  <svg class="flower" viewBox="-50 -50 100 100" aria-hidden="true">
    <Petals bloom={bloom} light={light}/>
  </svg>
}

// A three-lobed leaf, whose stalk is at (x, y).
pub view Leaf(x: Int, y: Int, angle: Int, scale: F64 = 1.0) {
  <g transform="translate({x} {y}) rotate({angle}) scale({scale})">
    <path
      class="leaf"
      d="M0-3C-5 3-15 1-16-8C-16-12-15-14-15-16C-12-15-9-15-7-15C-7-22-3-26 0-31C3-26 7-22 7-15C9-15 12-15 15-16C15-14 16-12 16-8C15 1 5 3 0-3Z"
    />
    <path class="veins" d="M0 0V-25M0-4-11-12M0-4 11-12"/>
  </g>
}
