// The notebook's drawing of the pigment chain, with the clues behind it.
import ../game
import ../rules/chain { Clue }
import ../rules/groups
import ../rules/looks
import ../rules/petals { Bloom, Pigment }
import ../rules/traits { Trait }
import ./flower { Flower }
import ./lamp

pub view ChainMap() {
  <h3>"The pigment chain"</h3>
  <ol class="bare chain" aria-label="Pigments, from first to last">
    if game.stages.is_empty() {
      <li><Unknown label="White"/></li>
      <li><Unknown label="Color"/></li>
    }
    for index, stage in game.stages key index {
      <li class="stage" class.unsettled={stage.size > 1} style.flex-grow={stage.size}>
        for pigment in stage { <Bead pigment={pigment}/> }
        if stage.size > 1 { <span class="doubt">"order?"</span> }
      </li>
    }
  </ol>
  <Switch kind={:rim} note="A switch gene: the step from white to color runs only in the rim."/>
  <Switch kind={:star} note="A switch gene: the step after pink runs only in the rays."/>
  <p class="jotting next-step">{next_step(game.stages)}</p>
  if not game.clues.is_empty() {
    <details>
      <summary>"{game.clues.size.with_noun("clue", "clues")} to the order"</summary>
      <ul class="bare aside clues">
        for index, clue in game.clues key index { <li>{explain(clue)}</li> }
      </ul>
    </details>
  }
}

// A switch is noted once a flower has shown it at work.
view Switch(kind: Trait, note: Str) {
  blooms = game.records.flat_map(record => record.blooms)
  bloom = blooms.first_where(it => traits.shows(it, kind)) else return

  <p class="aside switch-note"><Flower bloom={bloom} light={:daylight}/>{note}</p>
}

view Unknown(label: Str) {
  <div class="bead"><span class="unknown">"?"</span>{label}</div>
}

view Bead(pigment: Pigment) {
  <div class="bead">
    <Flower bloom={Bloom.plain(pigment)} light={lamp.chain_light}/>
    if game.whites.find(pigment) is some(index) {
      <span class="seal">{groups.letter(index)}</span>
    } else {
      {looks.pigment_label(pigment, :daylight)}
    }
  </div>
}

fn next_step(stages: [List<Pigment>]) -> Text {
  found = stages.sum(stage => stage.size)
  unsettled = stages.filter(stage => stage.size > 1)
  if chain.is_mapped(stages) {
    "The whole chain is mapped!"
  } else if found == 0 {
    "Nothing to map until two packets make color."
  } else if unsettled.any(stage => not stage[0].is_white()) {
    "Which color comes first? Cross two of one color. Any other color among their seedlings is earlier."
  } else if game.has_lamp and not unsettled.is_empty() {
    "Which glow comes first? Self-pollinate a purple, and then a few of its whites. Any new glow is earlier."
  } else if found < Pigment.all.size {
    "{found} of {Pigment.all.size} pigments found. Each letter marks where that break stops the chain."
  } else {
    "By day, the whites look alike. Sort all six packets to earn a lamp that tells them apart."
  }
}

// A clue about the whites comes only once the lamp is earned, so it can name their glows.
fn explain(clue: Clue) -> Text {
  earlier = looks.pigment_label(clue.earlier, :lamplight)
  later = looks.pigment_label(clue.later, :lamplight).lower_ascii()
  sight = match clue.reason {
    :fell_back => "both parents showed {later}, and a seedling stopped at {earlier.lower_ascii()}"
    :held_back =>
      "a flower stopped at {earlier.lower_ascii()} in its rim, and went on to {later} at its tips"
  }

  "{earlier} comes before {later}. In cross {clue.cross + 1}, {sight}."
}
