// A plant's parents and grandparents, drawn above it with the mother on the left.
import ../game
import ../rules/profiles { Profile }
import ./flower { Flower }
import ./hides { Hides, hides_in_words }
import ./lamp

pub view FamilyTree(profile: Profile) {
  <div class="tree">
    <Parents of={profile} side="" has_grandparents={true}/>
    <div class="relative itself"><Likeness profile={profile}/></div>
  </div>
}

// A packet has none. `side` says whose they are, as in "mother's ".
view Parents(of: Profile, side: Str, has_grandparents: Bool) {
  origin = of.origin else return

  <div class="couple">
    for (role, id) in [("mother", origin.mother.id), ("father", origin.father.id)] key role {
      parent = game.profile_of(id) else continue
      <div class="branch">
        if has_grandparents {
          <Parents of={parent} side="{role}'s " has_grandparents={false}/>
        }
        <Relative profile={parent} role="{side}{role}"/>
      </div>
    }
  </div>
}

view Relative(profile: Profile, role: Str) {
  look = lamp.label_of(profile.plant.bloom)

  <button
    class="plain relative"
    aria-label="{profile.plant.id.label()}, its {role}"
    aria-description="{look}. {hides_in_words(profile)}."
    on.click={game.open_page(profile.plant.id)}
  >
    <Likeness profile={profile}/>
  </button>
}

pub view Likeness(profile: Profile) {
  <Flower bloom={profile.plant.bloom}/>
  <b>{profile.plant.id.label()}</b>
  <Hides profile={profile}/>
}
