// A pod of seeds, and the luck that fills it.
must not panic

import random { Rng }
import ./genes { Copies, Gene, Genome, Tosses, is_dominant }

pub const seeds_in_a_pod = 16
const pairs = seeds_in_a_pod / 2

// A seed's place in its pod, which is also its pot in the tray.
pub type Pot = Int where 0 <= it < seeds_in_a_pod

// Seeds come in pairs, and the second of a pair gets the copies that the first didn't. Each seed
// still has Mendel's odds, but no copy can miss a whole pod by bad luck, and fool the notebook.
pub data Pod { tosses: [Tosses; pairs] }

pub fn Pod.random(edit rng: Rng) -> Pod {
  var tosses = [Tosses { mother: 0, father: 0 }; pairs]
  for edit toss in tosses {
    toss = Tosses { mother: u8(rng.below(256)), father: u8(rng.below(256)) }
  }

  Pod { tosses }
}

pub fn Pod.seed(self, mother: Genome, father: Genome, pot: Pot) -> Genome {
  claim result.is_child_of(mother, father)

  genes.seed(
    mother,
    father,
    if pot < pairs { @tosses[pot] } else { @tosses[pot - pairs].opposite() },
  )
}

// Between them, the two seeds of a pair have both of each parent's copies of every gene.
pub proof fn a_pair_shares_out_the_copies(pod: Pod, mother: Genome, father: Genome, pot: Pot) {
  require pot < pairs

  spec first = pod.seed(mother, father, pot)
  spec second = pod.seed(mother, father, pot + pairs)
  claim are_both_copies(mother, first.from_mother, second.from_mother)
  claim are_both_copies(father, first.from_father, second.from_father)
}

spec fn are_both_copies(parent: Genome, one: Copies, other: Copies) -> Bool {
  every gene: Gene {
    (a, b) = (is_dominant(parent.from_mother, gene), is_dominant(parent.from_father, gene))
    given = (is_dominant(one, gene), is_dominant(other, gene))
    given == (a, b) or given == (b, a)
  }
}

pub proof fn no_copy_misses_a_pod(pod: Pod, mother: Genome, father: Genome, gene: Gene) {
  spec is_in_a_parent = mother.has_dominant(gene) or father.has_dominant(gene)
  claim is_in_a_parent == any pot: Pot { pod.seed(mother, father, pot).has_dominant(gene) }

  // The first pair is enough.
  prove is_in_a_parent
    == (pod.seed(mother, father, 0).has_dominant(gene)
      or pod.seed(mother, father, pairs).has_dominant(gene))
}
