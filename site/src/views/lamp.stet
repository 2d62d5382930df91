// The switch for the moth lamp, under which each white pigment has a glow of its own.
import ../game

pub view LampSwitch() {
  if game.has_lamp {
    <label>
      <input
        type="checkbox"
        role="switch"
        checked={game.is_lamp_on}
        on.change={game.switch_lamp(checked)}
      />
      "Moth lamp"
    </label>
  }
}
