// The sixteen pots. A press tends one, and a sweep of the pointer tends each that it passes over.
import ../game { Showing }
import ../rules/garden { Seedling }
import ../rules/looks
import ../rules/petals { Bloom }
import ../rules/pods { Pot, seeds_in_a_pod }
import ../rules/tray { Chore, chore_for }
import ./close_up { CloseUp }
import ./pot { PottedPlant }

pub view SeedTray(showing: Showing) {
  // A sweep does only the chore that its first pot needed.
  var sweep: Chore? = none
  var examined: Pot? = none

  fn sweep_over(pot: Pot, event: PointerEvent) {
    // The button may have been let go outside the tray.
    if event.pressure == 0.0 { @sweep = none }
    if @sweep is some(chore) { game.tend(pot, chore) }
  }

  <ul
    class="bare tray"
    class.night={game.is_lamp_on}
    aria-label="Seed tray"
    on.pointerup={@sweep = none}
    on.pointercancel={@sweep = none}
  >
    for pot in 0..seeds_in_a_pod {
      growth = showing.growth(pot)
      <li style.--pot={pot}>
        <button
          class="plain pot"
          class.blooming={growth == :blooming}
          aria-label={pot_label(showing, pot)}
          on.pointerdown={@sweep = if event.button == 0 { chore_for(growth) } else { none }}
          on.pointerenter={sweep_over(pot, event)}
          on.pointerleave={sweep_over(pot, event)}
          on.click={
            if chore_for(growth) is some(chore) { game.tend(pot, chore) } else { @examined = pot }
          }
        >
          <PottedPlant growth={growth} bloom={showing.record.blooms[pot]}/>
        </button>
        if showing.tray is none {
          <KeepButton
            seedling={Seedling { cross: showing.cross, pot }}
            bloom={showing.record.blooms[pot]}
          />
        }
      </li>
    }
  </ul>
  if @examined is some(pot) {
    <CloseUp showing={showing} first_pot={pot} on.close={@examined = none}/>
  }
}

view KeepButton(seedling: Seedling, bloom: Bloom) {
  kept = game.shelved.first_where(it => it.seedling == seedling)

  <button
    class="plain keep"
    class.new={game.still_wanted.has(bloom)}
    aria-label="Keep pot {seedling.pot + 1}"
    aria-pressed={kept is not none}
    on.click={game.set_on_shelf(seedling, kept is none)}
  >
    {kept.map(it => it.plant.id.label()) else "Keep"}
  </button>
}

fn pot_label(showing: Showing, pot: Pot) -> Text {
  match showing.growth(pot) {
    :sown => "Water pot {pot + 1}"
    :sprouted => "Stake pot {pot + 1}"
    :blooming =>
      "Pot {pot + 1}: {looks.label(showing.record.blooms[pot], is_lamp_on: game.is_lamp_on)}"
  }
}
