// What each kind of flower is called, and which kinds the festival fence asks for.
import ./garden { KeptPlant }
import ./petals { Bloom, Pigment }

pub type Pattern = plain | rim | star | crown

pub fn pattern(bloom: Bloom) -> Pattern {
  match (bloom.ray == bloom.tip, bloom.rim == bloom.tip) {
    (true, true) => :plain
    (false, true) => :rim
    (true, false) => :star
    (false, false) => :crown
  }
}

// The three whites look alike by day, and each has its own glow under the moth lamp.
pub type Light = daylight | lamplight

pub table pigment_label(pigment: Pigment, light: Light) -> Str {
  :pink    | _          => "Pink"
  :crimson | _          => "Crimson"
  :purple  | _          => "Purple"
  :blue    | _          => "Blue"
  _        | :daylight  => "White"
  :ice     | :lamplight => "Icy glow"
  :green   | :lamplight => "Green glow"
  :amber   | :lamplight => "Amber glow"
}

pub fn label(bloom: Bloom, light: Light) -> Text {
  color = pigment_label(bloom.tip, light)
  if pattern(bloom) == :plain { color } else { "{color} {pattern(bloom).name}" }
}

pub data Count { key label: Text, example: Bloom, count: Int }

// How many of the blooms have each look, with the commonest first.
pub fn tally(blooms: [Bloom], light: Light) -> List<Count> {
  var counts = Map<Text, Count>()
  for bloom in blooms {
    name = label(bloom, light)
    counts.get_or_insert(name, Count { label: name, example: bloom, count: 0 }).count += 1
  }

  counts.values().sorted_by(it => -it.count)
}

pub fn rim(color: Pigment) -> Bloom { Bloom { field: :amber, ray: :amber, rim: color, tip: color } }
pub fn star(color: Pigment) -> Bloom { Bloom { field: :pink, ray: color, rim: :pink, tip: color } }
pub fn crown(color: Pigment) -> Bloom { Bloom { ..rim(:pink), tip: color } }

pub const wanted = [
  Bloom.plain(:pink), Bloom.plain(:crimson), Bloom.plain(:purple), Bloom.plain(:blue),
  rim(:pink), rim(:crimson), rim(:purple), rim(:blue),
  star(:crimson), star(:purple), star(:blue),
  crown(:crimson), crown(:purple), crown(:blue),
]

// A place on the fence, and the first plant that was kept with its look.
pub data Post { wants: Bloom, climber: KeptPlant? }

pub fn fence(kept: [KeptPlant]) -> List<Post> {
  claim result.map(post => post.wants) == wanted
  claim every post in result {
    if post.climber is some(climber) {
      kept.has(climber) and climber.plant.bloom == post.wants
    } else {
      kept.all(it => it.plant.bloom != post.wants)
    }
  }

  wanted.map(wants => Post { wants, climber: kept.first_where(it => it.plant.bloom == wants) })
}
