// The six packets of white flowers that a garden starts with.
must not panic

import random { Rng }
import ./genes { Gene, Genome }
import ./petals
import ./pods { Pod, Pot }

// Behind its white petals, each packet but Moon hides something for the fence. `hides` is a gene of
// which it has only recessive copies, and `note` is the seed seller's hint.
pub table Packet | label: Str | hides: Gene? | note: Str {
  moon           | "Moon"     | none         | "An honest white, from a long line of purples."
  shell          | "Shell"    | :crimson     | "Its grandmother was pink."
  crane          | "Crane"    | :purple      | "Found in a bed of crimsons."
  frost          | "Frost"    | none         | "Half of its family were blue."
  lace           | "Lace"     | :rim_switch  | "Its cousins wear their color on the rim."
  vega           | "Vega"     | :ray_switch  | "From a garden known for its stars."
}

// The three steps that come before any color. A break in any of them makes a white flower.
pub table Break | gene: Gene {
  first         | :green
  second        | :amber
  third         | :pink
}

pub fn Packet.genome(self, broken: Break) -> Genome {
  // A packet is white, and has just one break to thank for it.
  claim petals.bloom(result).is_white()
  claim every other: Break { result.has_dominant(other.gene) == (other != broken) }

  hidden = @hides.map(gene => gene.bit()) else 0
  copies = ~(broken.gene.bit() | hidden | Gene.blue.bit())

  // Frost has the garden's one working copy of the last step.
  blue = if self == :frost { Gene.blue.bit() } else { 0 }
  Genome { from_mother: copies | blue, from_father: copies }
}

// Each packet's break, in the order of `Packet.all`. This is the puzzle that the notebook solves.
pub type Breaks = [Break; 6]

// Each break goes to at least one packet, and at most three.
pub fn is_fair_deal(breaks: Breaks) -> Bool {
  Break.all.all(kind => 1 <= breaks.count(it => it == kind) <= 3)
}

pub fn deal(edit rng: Rng) -> Breaks {
  claim is_fair_deal(result)

  var kinds = [Break.first, :second, :third]
  rng.shuffle(edit kinds)
  [a, b, c] = kinds
  var breaks = [a, a, b, b, c, if rng.chance(0.5) { a } else { c }]
  rng.shuffle(edit breaks)
  breaks
}

// A packet gives every seed a working copy of the two early steps that aren't its break.
proof fn only_its_break_whitens(packet: Packet, broken: Break, seed: Genome) {
  require packet.genome(broken).could_give(seed.from_mother)
    or packet.genome(broken).could_give(seed.from_father)
  claim petals.bloom(seed).is_white() == not seed.has_dominant(broken.gene)

  prove broken == :first or seed.has_dominant(:green)
  prove broken == :second or seed.has_dominant(:amber)
  prove broken == :third or seed.has_dominant(:pink)
}

// This is why a cross with a packet is a fair test of any plant, whatever the luck of the pod.
pub proof fn all_white_means_same_break(
  packet: Packet,
  broken: Break,
  mother: Genome,
  father: Genome,
  pod: Pod,
) {
  require mother == packet.genome(broken) or father == packet.genome(broken)

  spec is_shared = not mother.has_dominant(broken.gene) and not father.has_dominant(broken.gene)
  claim is_shared == every pot: Pot { petals.bloom(pod.seed(mother, father, pot)).is_white() }

  pods.no_copy_misses_a_pod(pod, mother, father, broken.gene)
  prove every pot: Pot {
    petals.bloom(pod.seed(mother, father, pot)).is_white()
      == not pod.seed(mother, father, pot).has_dominant(broken.gene)
  } by {
    only_its_break_whitens(packet, broken, pod.seed(mother, father, pot))
  }
}
