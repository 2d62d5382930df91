// A gardener who sees only blooms, and does just what the fence's hints say.
import json
import ./garden { Garden }
import ./groups
import ./helpers { crane, frost, keep, keep_with, known_garden, lace, moon, raise, shell, vega }
import ./looks { crown, rim, star }
import ./packets { Packet }
import ./petals { Bloom, Pigment }
import ./plants { PlantId }

fn blooms_of(edit garden: Garden, mother: PlantId, father: PlantId) -> List<Bloom> {
  cross = garden.crosses.size
  if cross > 200 { panic("the hints lead nowhere") }
  raise(edit garden, mother, father, luck: cross)
  garden.records()[cross].blooms
}

// Crosses two plants, keeps the deepest seedling, and pollinates it with itself until `goal`
// blooms.
fn breed(edit garden: Garden, mother: PlantId, father: PlantId, goal: Bloom) -> PlantId {
  blooms = blooms_of(edit garden, mother, father)
  hybrid = keep_with(edit garden, blooms.max_by(it => Int(it.tip)) else panic("the pod is empty"))
  while not blooms_of(edit garden, hybrid, hybrid).has(goal) {}

  keep_with(edit garden, goal)
}

fn uncover(edit garden: Garden, packet: PlantId, goal: Bloom) -> PlantId {
  for other in Packet.all.map(it => PlantId.packet(it)) {
    if other != packet and not blooms_of(edit garden, packet, other)[0].is_white() {
      return breed(edit garden, packet, other, goal)
    }
  }

  panic("no packet repairs this one")
}

pub fn fill_the_fence(edit garden: Garden) {
  _ = uncover(edit garden, moon, Bloom.plain(:purple))
  rimmed = uncover(edit garden, lace, rim(:purple))
  starred = uncover(edit garden, vega, star(:purple))
  _ = breed(edit garden, rimmed, starred, crown(:purple))
  pink = uncover(edit garden, shell, Bloom.plain(:pink))
  _ = breed(edit garden, pink, rimmed, rim(:pink))
  for (packet, color) in [(crane, Pigment.crimson), (frost, Pigment.blue)] {
    plain = uncover(edit garden, packet, Bloom.plain(color))
    with_rim = breed(edit garden, plain, rimmed, rim(color))
    with_star = breed(edit garden, plain, starred, star(color))
    _ = breed(edit garden, with_rim, with_star, crown(color))
  }
}

// Answers the notebook's questions, and then follows its advice about glows for each pair of
// breaks.
pub fn finish_the_notebook(edit garden: Garden) {
  while groups.sort_out(garden.records()).open_question(garden.records()) is some((a, b)) {
    raise(edit garden, :packet(a), :packet(b))
  }

  founders = groups.sort_out(garden.records()).lettered.map(it => PlantId.packet(it.founder))
  for at, founder in founders {
    _ = blooms_of(edit garden, founder, founders[(at + 1) % founders.size])
    hybrid = keep(edit garden, 0)
    blooms = blooms_of(edit garden, hybrid, hybrid)
    var whites = List<PlantId>()
    for pot, bloom in blooms {
      if bloom.is_white() { whites.push(keep(edit garden, pot)) }
    }

    for white in whites { _ = blooms_of(edit garden, white, white) }
  }
}

// The known garden, with a full fence and a mapped chain.
pub fn finished_garden() -> Garden {
  var garden = known_garden()
  fill_the_fence(edit garden)
  finish_the_notebook(edit garden)
  garden
}

// The scripts in test/ can't call Stet, so they read a copy. README.md says how to make it again.
const copy_for_scripts: [u8] = embed "../../../test/finished_garden.json"

test "the scripts' finished garden is the one that this gardener leaves" {
  expect copy_for_scripts.utf8_lossy().trim() == json.encode(finished_garden())
}
