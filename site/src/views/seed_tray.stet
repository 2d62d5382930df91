// The sixteen pots. A press tends one, and a sweep of the pointer tends each that it passes over.
import ../game { Showing }
import ../rules/looks
import ../rules/petals { Bloom }
import ../rules/pods { Pot, seeds_in_a_pod }
import ../rules/seedlings { Seedling }
import ../rules/tray { Chore, Growth, chore_for }
import ./close_up { CloseUp }
import ./pot { PottedPlant }
import ./steady

pub view SeedTray(showing: Showing) {
  // A sweep does only the chore that its first pot needed.
  var sweep: Chore? = none
  var has_swept = false
  var examined: Pot? = none

  fn press(growth: Growth, event: PointerEvent) {
    @sweep = chore_of_sweep(growth, event)
    @has_swept = false
  }

  fn sweep_over(pot: Pot, event: PointerEvent) {
    // The window can miss a release, as when a menu opens over it.
    if event.pressure == 0.0 { @sweep = none }
    chore = @sweep else return
    @has_swept = true
    game.tend(pot, chore)
  }

  // The button may be let go outside the tray.
  task end_sweep {
    run while @sweep is not none

    await Window.wait_for(["pointerup", "pointercancel"])
    @sweep = none
  }

  // If selected text reaches into the tray, the browser would drag that in place of a sweep.
  <ul
    class="bare tray"
    class.night={game.is_lamp_on}
    aria-label="Seed tray"
    on.dragstart.prevent={}
  >
    for pot in 0..seeds_in_a_pod {
      growth = showing.growth(pot)
      <li style.--pot={pot}>
        <button
          class="plain pot"
          class.blooming={growth == :blooming}
          aria-label={pot_label(showing, pot)}
          on.pointerdown={press(growth, event)}
          on.pointerenter={sweep_over(pot, event)}
          on.pointerleave={sweep_over(pot, event)}
          on.click={
            // The browser also calls it a click when a sweep ends where it began. A key's has no
            // count.
            if @has_swept and event.click_count > 0 { return }
            if chore_for(growth) is some(chore) { game.tend(pot, chore) } else { @examined = pot }
          }
        >
          <PottedPlant growth={growth} bloom={showing.record.blooms[pot]}/>
        </button>
        if growth == :blooming {
          <KeepButton seedling={Seedling(showing.cross, pot)} bloom={showing.record.blooms[pot]}/>
        }
      </li>
    }
  </ul>
  if @examined is some(pot) {
    <CloseUp showing={showing} first_pot={pot} on.close={@examined = none}/>
  }
}

// Only the main button sweeps. A finger that moves is scrolling the page.
fn chore_of_sweep(growth: Growth, press: PointerEvent) -> Chore? {
  if press.button == 0 and not press.touch { chore_for(growth) } else { none }
}

// A plant's name stays on its pot when it's put away, so that it can be told from its look-alikes.
view KeepButton(seedling: Seedling, bloom: Bloom) {
  kept = game.kept.first_where(it => it.origin.seedling == seedling)
  name = kept.map(it => it.plant.id.label())
  is_on_shelf = kept?.is_on_shelf else false

  <button
    class="plain keep"
    class.new={game.still_wanted.has(bloom)}
    class.numbered={kept?.plant.id.has_number() else false}
    data-pot={seedling.pot}
    aria-label="Keep pot {seedling.pot + 1}"
    aria-description={name}
    aria-pressed={is_on_shelf}
    on.click={
      // The last look begins the festival, which holding still would scroll out of sight.
      if not game.would_fill_fence(bloom) { steady.hold_still(:keep(seedling.pot)) }
      game.set_on_shelf(seedling, not is_on_shelf)
    }
  >
    {name else "Keep"}
  </button>
}

fn pot_label(showing: Showing, pot: Pot) -> Text {
  match showing.growth(pot) {
    :sown => "Water pot {pot + 1}"
    :sprouted => "Stake pot {pot + 1}"
    :blooming =>
      "Pot {pot + 1}: {looks.label(showing.record.blooms[pot], is_lamp_on: game.is_lamp_on)}"
  }
}
