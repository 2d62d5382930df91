// The moth lamp's switch, and the light that each flower is seen by.
//
// A plant or a seedling follows the switch wherever it's shown, even in a hint's pair. `Flower` and
// `Petals` do so unless they're given a light, and so do `label_of` and `tally_of` here. The
// exceptions are flowers that stand for something else:
//
// - The fence, a hint's own flower, the forecasts, the notes on switch genes and the welcome's
//   riddle show a kind of flower, and not a plant that could be held under a lamp. What's wanted
//   mustn't seem to change with the switch, so they go by `:daylight`.
// - The notebook's chain goes by `chain_light`.
import ../game
import ../rules/looks { Count, Light }
import ../rules/petals { Bloom }

pub live light: Light = if game.is_lamp_on { :lamplight } else { :daylight }

// The chain shows what the notebook knows. Once the lamp is earned, that includes each white's
// glow, whichever way the switch is set.
pub live chain_light: Light = if game.has_lamp { :lamplight } else { :daylight }

pub fn label_of(bloom: Bloom) -> Text { looks.label(bloom, @light) }
pub fn tally_of(blooms: [Bloom]) -> List<Count> { looks.tally(blooms, @light) }

pub view LampSwitch() {
  if game.has_lamp {
    <label>
      <input
        type="checkbox"
        role="switch"
        checked={game.is_lamp_on}
        on.change={game.switch_lamp(checked)}
      />
      "Moth lamp"
    </label>
  }
}
