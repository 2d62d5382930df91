// Which of the fence's looks a cross is known to be able to give. This never reads a plant's genes.
must not panic

import ./looks
import ./petals { Bloom, Pigment }
import ./plants { Record }
import ./profiles { Profile }
import ./traits { Trait, can_be_hidden, shows }

pub fn of_cross(a: Profile, b: Profile, records: [Record]) -> List<Bloom> {
  together = records.filter(record => record.is_cross_of(a.plant.id, b.plant.id))
  looks.wanted.filter(look => can_give(a, b, look, together))
}

// Of the pairs on the shelf whose forecast has this look, one that shows the most of its traits.
pub fn best_pair(look: Bloom, everyone: [Profile], records: [Record]) -> (Profile, Profile)? {
  shelf = everyone.filter(it => it.is_on_shelf)
  scores = shelf.map(it => traits_in_common(it.plant.bloom, look))
  with_look = records.filter(record => record.blooms.has(look))
  var best: (Profile, Profile)? = none, most = -1
  for first, a in shelf {
    for second in first..shelf.size {
      score = scores[first] + scores[second]
      if score > most and can_give(a, shelf[second], look, with_look) {
        best = (a, shelf[second])
        most = score
      }
    }
  }

  best
}

fn traits_in_common(bloom: Bloom, look: Bloom) -> Int {
  Trait.all.count(kind => shows(look, kind) and shows(bloom, kind))
}

fn can_give(a: Profile, b: Profile, look: Bloom, records: [Record]) -> Bool {
  follows_from_traits(a, b, look)
    or records.any(record => record.is_cross_of(a.plant.id, b.plant.id) and record.blooms.has(look))
}

// A seed needs a recessive copy from both parents, but a working one from just either.
fn follows_from_traits(a: Profile, b: Profile, look: Bloom) -> Bool {
  parents = [a.plant.bloom, b.plant.bloom]
  parents.any(it => reaches(it, look.tip))
    and has_its_share(a, look)
    and has_its_share(b, look)
    and (shows(look, :rim) or parents.any(it => reaches(it, :pink) and not shows(it, :rim)))
    and (shows(look, :pink)
      or shows(look, :star)
      or parents.any(it => reaches(it, :crimson) and not shows(it, :star)))
}

// Whether a plant is known to have each copy that this look needs from both parents.
fn has_its_share(profile: Profile, look: Bloom) -> Bool {
  can_be_hidden.all(kind => not shows(look, kind) or profile.shows_or_hides(kind))
}

// Whether a flower's tips have this color, or one that's later in the chain.
fn reaches(bloom: Bloom, color: Pigment) -> Bool { Int(bloom.tip) >= Int(color) }
