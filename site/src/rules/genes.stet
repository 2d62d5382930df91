// The genes of a morning glory, and how a seed inherits them.
must not panic

// The first six genes each carry out one step of the pigment chain, and are named for the pigment
// that they make. The last two are switches, which say where in the petal a step is turned on.
pub type Gene = green | amber | pink | crimson | purple | blue | rim_switch | ray_switch

// One copy of every gene, as in a grain of pollen, with a bit for each gene. A set bit is the
// dominant form: a step that works, or a switch that is on all over the petal.
pub type Copies = u8

pub fn Gene.bit(self) -> Copies { u8(1) << Int(self) }

pub fn is_dominant(copies: Copies, gene: Gene) -> Bool { copies & gene.bit() != 0 }

pub data Genome { from_mother: Copies, from_father: Copies }

// One dominant copy is enough, which is how a plant can hide a recessive one.
pub fn Genome.has_dominant(self, gene: Gene) -> Bool {
  claim result == (is_dominant(@from_mother, gene) or is_dominant(@from_father, gene))

  is_dominant(@from_mother | @from_father, gene)
}

// The luck of one seed. Each parent tosses a coin for each gene, to pick the copy that it gives.
pub data Tosses { mother: u8, father: u8 }

pub fn Tosses.opposite(self) -> Tosses { Tosses { mother: ~@mother, father: ~@father } }

fn Genome.give(self, tosses: u8) -> Copies {
  // Each gene follows its own coin, so no two genes are linked.
  claim every gene: Gene {
    is_dominant(result, gene)
      == is_dominant(if tosses & gene.bit() != 0 { @from_mother } else { @from_father }, gene)
  }

  (@from_mother & tosses) | (@from_father & ~tosses)
}

pub spec fn Genome.has_copy(self, gene: Gene, is_dominant_copy: Bool) -> Bool {
  is_dominant(@from_mother, gene) == is_dominant_copy
    or is_dominant(@from_father, gene) == is_dominant_copy
}

pub fn Genome.could_give(self, copies: Copies) -> Bool {
  claim result == every gene: Gene { @has_copy(gene, is_dominant(copies, gene)) }

  (copies ^ @from_mother) & (copies ^ @from_father) == 0
}

pub fn Genome.is_child_of(self, mother: Genome, father: Genome) -> Bool {
  // The claims about seeds all lean on this, so it mustn't come to ask less.
  claim result == every gene: Gene {
    mother.has_copy(gene, is_dominant(@from_mother, gene))
      and father.has_copy(gene, is_dominant(@from_father, gene))
  }

  mother.could_give(@from_mother) and father.could_give(@from_father)
}

pub fn seed(mother: Genome, father: Genome, tosses: Tosses) -> Genome {
  // Every seed gets one copy of each gene from each parent.
  claim result.is_child_of(mother, father)

  // A step that is broken in both parents never mends itself.
  claim every gene: Gene {
    if result.has_dominant(gene) { mother.has_dominant(gene) or father.has_dominant(gene) }
  }

  Genome { from_mother: mother.give(tosses.mother), from_father: father.give(tosses.father) }
}
