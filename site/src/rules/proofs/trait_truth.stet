// The lemmas behind the statements in trait_truth.stet.
part of trait_truth

spec fn is_true_profile(garden: Garden, it: Profile) -> Bool {
  genome = garden.genome(it.plant.id) else return false
  it.plant.bloom == petals.bloom(genome)
    and every hidden in it.hidden { has_copy_of(genome, hidden.kind) }
}

proof fn profile_is_true(garden: Garden, at: Size) {
  spec records = garden.records()
  spec everyone = profiles.of_garden(garden)
  claim if at < everyone.size { is_true_profile(garden, everyone[at]) }

  if at < everyone.size {
    it = everyone[at]
    kept_plants_are_their_seeds(garden)
    if garden.genome(it.plant.id) is some(genome) {
      prove every hidden in it.hidden { has_copy_of(genome, hidden.kind) } by {
        proof_is_true(garden, records, it, genome, hidden)
      }
    }
  }
}

proof fn proof_is_true(
  garden: Garden,
  records: [Record],
  it: Profile,
  genome: Genome,
  hidden: Hidden,
) {
  require garden.has_records(records) and garden.genome(it.plant.id) == genome
  require it.agrees_with(records) and it.hidden.has(hidden)
  require if it.origin is some(origin) { garden.is_true_origin(origin, genome) }

  claim has_copy_of(genome, hidden.kind)

  kind = hidden.kind
  if hidden.witness is :seedling(at) {
    cross = garden.crosses[at]
    if (garden.genome(cross.mother), garden.genome(cross.father)) is (some(mother), some(father)) {
      if records[at].blooms.find_where(bloom => shows(bloom, kind)) is some(pot) {
        one_who_shows_it_has_two_copies(mother, father, cross.pod.seed(mother, father, pot), kind)
      }
    }
  } else if it.origin is some(own) {
    if (garden.genome(own.mother.id), garden.genome(own.father.id))
        is (some(mother), some(father)) {
      one_who_shows_it_has_two_copies(mother, father, genome, kind)
    }
  }
}

// So it got one from each parent, and gives one to every seed.
proof fn one_who_shows_it_has_two_copies(
  mother: Genome,
  father: Genome,
  seed: Genome,
  kind: Trait,
) {
  require seed.is_child_of(mother, father) and kind != :blue
  claim if shows(petals.bloom(mother), kind) or shows(petals.bloom(father), kind) {
    has_copy_of(seed, kind)
  }

  claim if shows(petals.bloom(seed), kind) {
    has_copy_of(mother, kind) and has_copy_of(father, kind)
  }
}

proof fn forecast_is_true(garden: Garden, records: [Record], look: Bloom, a: Profile, b: Profile) {
  require garden.has_records(records) and is_true_profile(garden, a) and is_true_profile(garden, b)
  require looks.wanted.has(look) and forecast.is_forecast(look, a, b, records)
  claim can_bloom(garden, look, a, b)

  if (garden.genome(a.plant.id), garden.genome(b.plant.id)) is (some(mother), some(father)) {
    if records.find_where(record => forecast.bloomed_in(record, look, a, b)) is some(at) {
      cross = garden.crosses[at]
      if records[at].blooms.find(look) is some(pot) {
        if cross.mother == a.plant.id {
          any_child_can_come(mother, father, cross.pod.seed(mother, father, pot))
        } else {
          seed = cross.pod.seed(father, mother, pot)
          swapped = Genome { from_mother: seed.from_father, from_father: seed.from_mother }
          prove petals.bloom(swapped) == petals.bloom(seed)
          any_child_can_come(mother, father, swapped)
        }
      }
    } else {
      luckiest_seed_has_the_look(look, a, b, mother, father)
      any_child_can_come(mother, father, luckiest_seed(look, mother, father))
    }
  }
}

proof fn any_child_can_come(mother: Genome, father: Genome, child: Genome) {
  require mother.could_give(child.from_mother) and father.could_give(child.from_father)
  claim any tosses: Tosses { genes.seed(mother, father, tosses) == child }

  prove genes.seed(mother, father, Tosses {
    mother: ~(mother.from_mother ^ child.from_mother),
    father: ~(father.from_mother ^ child.from_father),
  }) == child
}

// Each parent gives a recessive copy of the genes that the look must lack, and else a working one,
// wherever it has the choice.
spec fn luckiest_seed(look: Bloom, mother: Genome, father: Genome) -> Genome {
  Genome { from_mother: luckiest_copies(look, mother), from_father: luckiest_copies(look, father) }
}

spec fn luckiest_copies(look: Bloom, parent: Genome) -> u8 {
  lacking = lacking_in(look)
  (parent.from_mother & parent.from_father) | ((parent.from_mother | parent.from_father) & ~lacking)
}

spec fn lacking_in(look: Bloom) -> u8 {
  bit_if_shown(look, :pink, :crimson)
    | bit_if_shown(look, :crimson, :purple)
    | bit_if_shown(look, :purple, :blue)
    | bit_if_shown(look, :rim, :rim_switch)
    | bit_if_shown(look, :star, :ray_switch)
}

spec fn bit_if_shown(look: Bloom, kind: Trait, gene: Gene) -> u8 {
  if shows(look, kind) { gene.bit() } else { 0 }
}

proof fn luckiest_seed_has_the_look(
  look: Bloom,
  a: Profile,
  b: Profile,
  mother: Genome,
  father: Genome,
) {
  require looks.wanted.has(look) and forecast.meets_the_conditions(look, a, b)
  require a.plant.bloom == petals.bloom(mother) and b.plant.bloom == petals.bloom(father)
  require every hidden in a.hidden { has_copy_of(mother, hidden.kind) }
  require every hidden in b.hidden { has_copy_of(father, hidden.kind) }
  claim petals.bloom(luckiest_seed(look, mother, father)) == look

  seed = luckiest_seed(look, mother, father)
  luckiest_genes(look, mother, father)
  bloom_in_genes(mother)
  bloom_in_genes(father)
  prove if look.tip == :pink { has_copy_of(mother, :pink) and has_copy_of(father, :pink) }
  prove if look.tip == :crimson {
    has_copy_of(mother, :crimson) and has_copy_of(father, :crimson)
  }

  prove if look.tip == :purple {
    has_copy_of(mother, :purple) and has_copy_of(father, :purple)
  }

  prove if shows(look, :rim) { has_copy_of(mother, :rim) and has_copy_of(father, :rim) }
  prove if shows(look, :star) { has_copy_of(mother, :star) and has_copy_of(father, :star) }
  prove makes_color(seed)
  prove last_color(seed) == look.tip
  prove seed.has_dominant(:rim_switch) == not shows(look, :rim)
  prove look.tip == :pink or seed.has_dominant(:ray_switch) == not shows(look, :star)
  bloom_in_genes(seed)
  traits_settle_the_look(seed, look)
}

proof fn luckiest_genes(look: Bloom, mother: Genome, father: Genome) {
  spec seed = luckiest_seed(look, mother, father)
  claim is_luckiest_in(:green, false, seed, mother, father)
  claim is_luckiest_in(:amber, false, seed, mother, father)
  claim is_luckiest_in(:pink, false, seed, mother, father)
  claim is_luckiest_in(:crimson, shows(look, :pink), seed, mother, father)
  claim is_luckiest_in(:purple, shows(look, :crimson), seed, mother, father)
  claim is_luckiest_in(:blue, shows(look, :purple), seed, mother, father)
  claim is_luckiest_in(:rim_switch, shows(look, :rim), seed, mother, father)
  claim is_luckiest_in(:ray_switch, shows(look, :star), seed, mother, father)
}

spec fn is_luckiest_in(
  gene: Gene,
  must_lack: Bool,
  seed: Genome,
  mother: Genome,
  father: Genome,
) -> Bool {
  if must_lack {
    seed.has_dominant(gene) == not (mother.has_copy(gene, false) and father.has_copy(gene, false))
  } else {
    seed.has_dominant(gene) == (mother.has_dominant(gene) or father.has_dominant(gene))
  }
}

spec fn makes_color(genome: Genome) -> Bool {
  genome.has_dominant(:green) and genome.has_dominant(:amber) and genome.has_dominant(:pink)
}

spec fn last_color(genome: Genome) -> Pigment {
  if not genome.has_dominant(:crimson) { return :pink }
  if not genome.has_dominant(:purple) { return :crimson }
  if genome.has_dominant(:blue) { :blue } else { :purple }
}

proof fn bloom_in_genes(genome: Genome) {
  spec bloom = petals.bloom(genome)
  claim if makes_color(genome) { bloom.tip == last_color(genome) } else { bloom.is_white() }
  claim shows(bloom, :rim) == (makes_color(genome) and not genome.has_dominant(:rim_switch))
  claim shows(bloom, :star)
    == (makes_color(genome) and bloom.tip != :pink and not genome.has_dominant(:ray_switch))
}

proof fn traits_settle_the_look(genome: Genome, look: Bloom) {
  require looks.wanted.has(look) and petals.bloom(genome).tip == look.tip
  require shows(petals.bloom(genome), :rim) == shows(look, :rim)
  require shows(petals.bloom(genome), :star) == shows(look, :star)
  claim petals.bloom(genome) == look
}
