// Which of the fence's looks a cross is known to be able to give. This never reads a plant's genes.
must not panic

import ./looks
import ./petals { Bloom, Pigment }
import ./plants { Record }
import ./profiles { Profile }
import ./traits { Trait, can_be_hidden, shows }

pub fn of_cross(a: Profile, b: Profile, records: [Record]) -> List<Bloom> {
  claim every look in result { looks.wanted.has(look) }
  claim every look in looks.wanted { result.has(look) == is_forecast(look, a, b, records) }

  together = records.filter(record => record.is_cross_of(a.plant.id, b.plant.id))
  looks.wanted.filter(look => can_give(a, b, look, together))
}

// Of the pairs on the shelf whose forecast has this look, one that shows the most of its traits.
pub fn best_pair(look: Bloom, everyone: [Profile], records: [Record]) -> (Profile, Profile)? {
  claim if result is some((a, b)) {
    everyone.has(a) and everyone.has(b) and is_candidate(look, a, b, records)
  }

  claim every a in everyone {
    every b in everyone {
      if is_candidate(look, a, b, records) {
        result is some((mother, father))
          and traits_shown(look, mother, father) >= traits_shown(look, a, b)
      }
    }
  }

  shelf = everyone.filter(it => it.is_on_shelf)
  scores = shelf.map(it => traits_in_common(it.plant.bloom, look))
  with_look = records.filter(record => record.blooms.has(look))
  var best: (Profile, Profile)? = none, most = -1
  for first, a in shelf {
    invariant is_best_so_far(best, most, look, shelf, records)
    invariant every done in 0..first {
      every other in done..shelf.size {
        is_no_better(shelf[done], shelf[other], most, look, records)
      }
    }

    for second in first..shelf.size {
      invariant is_best_so_far(best, most, look, shelf, records)
      invariant every done in 0..first {
        every other in done..shelf.size {
          is_no_better(shelf[done], shelf[other], most, look, records)
        }
      }

      invariant every other in first..second { is_no_better(a, shelf[other], most, look, records) }

      score = scores[first] + scores[second]
      if score > most and can_give(a, shelf[second], look, with_look) {
        best = (a, shelf[second])
        most = score
      }
    }
  }

  best
}

fn traits_in_common(bloom: Bloom, look: Bloom) -> Int {
  Trait.all.count(kind => shows(look, kind) and shows(bloom, kind))
}

fn can_give(a: Profile, b: Profile, look: Bloom, records: [Record]) -> Bool {
  claim result == is_forecast(look, a, b, records)

  follows_from_traits(a, b, look)
    or records.any(record => record.is_cross_of(a.plant.id, b.plant.id) and record.blooms.has(look))
}

// A seed needs a recessive copy from both parents, but a working one from just either.
fn follows_from_traits(a: Profile, b: Profile, look: Bloom) -> Bool {
  claim result == meets_the_conditions(look, a, b)

  parents = [a.plant.bloom, b.plant.bloom]
  parents.any(it => reaches(it, look.tip))
    and has_its_share(a, look)
    and has_its_share(b, look)
    and (shows(look, :rim) or parents.any(it => reaches(it, :pink) and not shows(it, :rim)))
    and (shows(look, :pink)
      or shows(look, :star)
      or parents.any(it => reaches(it, :crimson) and not shows(it, :star)))
}

// Whether a plant is known to have each copy that this look needs from both parents.
fn has_its_share(profile: Profile, look: Bloom) -> Bool {
  can_be_hidden.all(kind => not shows(look, kind) or profile.shows_or_hides(kind))
}

// Whether a flower's tips have this color, or one that's later in the chain.
fn reaches(bloom: Bloom, color: Pigment) -> Bool { Int(bloom.tip) >= Int(color) }

pub spec fn is_forecast(look: Bloom, a: Profile, b: Profile, records: [Record]) -> Bool {
  meets_the_conditions(look, a, b) or any record in records { bloomed_in(record, look, a, b) }
}

pub spec fn bloomed_in(record: Record, look: Bloom, a: Profile, b: Profile) -> Bool {
  parents = (record.mother.id, record.father.id)
  (parents == (a.plant.id, b.plant.id) or parents == (b.plant.id, a.plant.id))
    and record.blooms.has(look)
}

// The four conditions in the README.
pub spec fn meets_the_conditions(look: Bloom, a: Profile, b: Profile) -> Bool {
  (one, other) = (a.plant.bloom, b.plant.bloom)
  (every kind: Trait {
    if kind != :blue and shows(look, kind) {
      (shows(one, kind) or a.hides(kind)) and (shows(other, kind) or b.hides(kind))
    }
  })
    and max(Int(one.tip), Int(other.tip)) >= Int(look.tip)
    and (if not shows(look, :rim) { is_colored_with_no_rim(one) or is_colored_with_no_rim(other) })
    and if look.tip != :pink and not shows(look, :star) {
      is_past_pink_with_no_star(one) or is_past_pink_with_no_star(other)
    }
}

spec fn is_colored_with_no_rim(bloom: Bloom) -> Bool {
  not bloom.is_white() and not shows(bloom, :rim)
}

spec fn is_past_pink_with_no_star(bloom: Bloom) -> Bool {
  bloom.tip is :crimson | :purple | :blue and not shows(bloom, :star)
}

spec fn is_candidate(look: Bloom, a: Profile, b: Profile, records: [Record]) -> Bool {
  a.is_on_shelf and b.is_on_shelf and is_forecast(look, a, b, records)
}

spec fn traits_shown(look: Bloom, a: Profile, b: Profile) -> Int {
  Trait.all.count(kind => shows(look, kind) and shows(a.plant.bloom, kind))
    + Trait.all.count(kind => shows(look, kind) and shows(b.plant.bloom, kind))
}

spec fn is_best_so_far(
  best: (Profile, Profile)?,
  most: Int,
  look: Bloom,
  shelf: [Profile],
  records: [Record],
) -> Bool {
  (a, b) = best else return most == -1
  shelf.has(a)
    and shelf.has(b)
    and is_candidate(look, a, b, records)
    and most == traits_shown(look, a, b)
}

spec fn is_no_better(a: Profile, b: Profile, most: Int, look: Bloom, records: [Record]) -> Bool {
  not is_forecast(look, a, b, records) or traits_shown(look, a, b) <= most
}
