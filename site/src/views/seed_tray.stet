// The sixteen pots. A press tends one, and a sweep of the pointer tends each that it passes over.
import ../game { Showing }
import ../rules/pods { Pot, seeds_in_a_pod }
import ../rules/seedlings { Seedling }
import ../rules/tray { Chore, Growth, chore_for }
import ./close_up { CloseUp }
import ./keep_button { KeepButton }
import ./lamp
import ./pot { PottedPlant }

pub view SeedTray(showing: Showing) {
  // A sweep does only the chore that its first pot needed.
  var sweep: Chore? = none
  var has_swept = false
  var examined: Pot? = none

  fn press(growth: Growth, event: PointerEvent) {
    @sweep = chore_of_sweep(growth, event)
    @has_swept = false
  }

  fn sweep_over(pot: Pot, event: PointerEvent) {
    // The window can miss a release, as when a menu opens over it.
    if event.pressure == 0.0 { @sweep = none }
    chore = @sweep else return
    @has_swept = true
    game.tend(pot, chore)
  }

  // The button may be let go outside the tray.
  task end_sweep {
    run while @sweep is not none

    await Window.wait_for(["pointerup", "pointercancel"])
    @sweep = none
  }

  // If selected text reaches into the tray, the browser would drag that in place of a sweep.
  <ul
    class="bare tray"
    class.night={game.is_lamp_on}
    aria-label="Seed tray"
    on.dragstart.prevent={}
  >
    for pot in 0..seeds_in_a_pod {
      growth = showing.growth(pot)
      <li style.--pot={pot}>
        <button
          class="plain pot"
          class.blooming={growth == :blooming}
          aria-label={pot_label(showing, pot)}
          on.pointerdown={press(growth, event)}
          on.pointerenter={sweep_over(pot, event)}
          on.pointerleave={sweep_over(pot, event)}
          on.click={
            // The browser also calls it a click when a sweep ends where it began. A key's has no
            // count.
            if @has_swept and event.click_count > 0 { return }
            if chore_for(growth) is some(chore) { game.tend(pot, chore) } else { @examined = pot }
          }
        >
          <PottedPlant growth={growth} bloom={showing.record.blooms[pot]}/>
        </button>
        if growth == :blooming {
          <KeepButton seedling={Seedling(showing.cross, pot)} bloom={showing.record.blooms[pot]}/>
        }
      </li>
    }
  </ul>
  if @examined is some(pot) {
    <CloseUp showing={showing} first_pot={pot} on.close={@examined = none}/>
  }
}

// Only the main button sweeps. A finger that moves is scrolling the page.
fn chore_of_sweep(growth: Growth, press: PointerEvent) -> Chore? {
  if press.button == 0 and not press.touch { chore_for(growth) } else { none }
}

fn pot_label(showing: Showing, pot: Pot) -> Text {
  match showing.growth(pot) {
    :sown => "Water pot {pot + 1}"
    :sprouted => "Stake pot {pot + 1}"
    :blooming => "Pot {pot + 1}: {lamp.label_of(showing.record.blooms[pot])}"
  }
}
