// The garden that this browser has saved, and what the page derives from it.
import random { Rng }
import storage
import ./rules/garden { Garden }
import ./rules/packets

// Each visitor gets a puzzle of their own, which is saved with their first cross.
var first_garden = new_garden()
live saved = storage.slot("garden", @first_garden)

pub live current = @saved.value

fn fresh_luck() -> Rng { random.new(Random.bytes(8).load_le64(0)) }

fn new_garden() -> Garden {
  var rng = fresh_luck()
  Garden(packets.deal(edit rng))
}
