// One line that always says what to do next.
import ../game
import ../rules/chain
import ../rules/groups
import ../rules/looks
import ../rules/plants { PlantId }

// `tray` is a past cross that the advice offers to fetch.
data Advice { words: Text, tray: Size? = none }

pub view Guide() {
  Advice { words, tray } = advice()

  <p class="guide" class.dusting={game.pollen is not none} role="status">
    <span>
      {words}
      if tray is some(cross) {
        " "
        <button class="plain fetch" on.click={game.revisit(cross)}>"Fetch that tray"</button>
      }
    </span>
  </p>
}

fn advice() -> Advice {
  if advice_at_hand() is some(words) { return Advice { words } }
  unclaimed_look() else Advice { words: next_cross() }
}

// The brush, the bench and a new lamp all come before a look back or another cross.
fn advice_at_hand() -> Text? {
  if game.pollen is some(father) { return brush_advice(father) }
  showing =
    game.showing else return "Touch the flower on any packet to load your brush with its pollen."
  if showing.tray is some(tray) {
    if tray.count_needing(:water) > 0 { return "Sixteen seeds are sown. Water them." }
    return "They've sprouted. Give each a cane to climb, and see how it blooms."
  }

  if game.is_lamp_new and not game.is_lamp_on {
    return "All six are sorted! A neighbor lends you her moth lamp. Switch it on, and look at your whites."
  }

  if showing.record.blooms.any(bloom => game.still_wanted.has(bloom)) {
    return "Something new for the fence! Keep a seedling that has a gold label."
  }

  none
}

fn brush_advice(father: PlantId) -> Text {
  name = father.label()
  match father {
    :packet(packet) =>
      "{name}'s packet says, “{packet.note}” Now brush its pollen onto another flower."
    :kept(_) => "Brush {name}'s pollen onto another flower, or back onto {name} itself."
  }
}

fn unclaimed_look() -> Advice? {
  for cross, record in game.records {
    bloom = record.blooms.first_where(it => game.still_wanted.has(it)) else continue
    words = "The fence still wants the {looks.label(bloom, :daylight).lower_ascii()} from cross {cross + 1}."
    return Advice { words, tray: cross }
  }

  none
}

fn next_cross() -> Text {
  left = game.still_wanted.size
  if game.posts_grown == 0 {
    "Still white. Try a different pair of packets."
  } else if game.records.all(groups.is_between_packets) {
    "Your colored plants hide more than they show. Touch one twice, to pollinate it with itself."
  } else if left > 0 {
    "{left.with_noun("post is", "posts are")} still bare. Choose one on the fence for a hint."
  } else if not chain.is_mapped(game.stages) {
    "The fence is full, and the festival has begun! Can you finish the notebook's chain too?"
  } else {
    "The fence is full, and the chain is mapped. All this, from six white flowers!"
  }
}
