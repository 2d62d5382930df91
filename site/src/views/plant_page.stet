// All that the notebook knows of one plant.
import icons { Icon }
import widgets/dialog
import ../game
import ../rules/plants { PlantId }
import ../rules/profiles { Profile }
import ../rules/seedlings { Origin }
import ../rules/traits { Trait }
import ./cross_log { Blooms }
import ./family_tree { FamilyTree }
import ./flower { Flower }
import ./hides { TraitTag }
import ./lamp

pub view PlantPage() {
  profile = game.profile_of(game.opened else return) else return
  name = profile.plant.id.label()

  <dialog.Dialog class="plant-page" aria-label="{name}'s page" on.close={game.close_page()}>
    <Heading key={name} profile={profile}/>
    <HiddenTraits profile={profile}/>
    <section>
      <h3>"Its family"</h3>
      if profile.origin is none {
        <p class="aside">"{name} came in a packet, so it has no ancestors here."</p>
      } else {
        <FamilyTree profile={profile}/>
      }
    </section>
    <OwnCrosses id={profile.plant.id}/>
  </dialog.Dialog>
}

view Heading(profile: Profile) {
  plant = profile.plant

  <header tabindex="-1" autofocus>
    <div class="portrait"><Flower bloom={plant.bloom}/></div>
    <div class="titles">
      <h2>{plant.id.label()}</h2>
      <p class="look">{lamp.label_of(plant.bloom)}</p>
      if plant.id is :packet(packet) { <p class="aside">"Its packet says, “{packet.note}”"</p> }
      if profile.origin is some(origin) {
        <p class="aside">"From pot {origin.seedling.pot + 1} of " <OriginLink origin={origin}/></p>
        if not profile.is_on_shelf {
          <button class="primary small" on.click={game.set_on_shelf(origin.seedling, true)}>
            "Put back on the shelf"
          </button>
        }
      }
    </div>
    <button class="ghost icon" aria-label="Close" on.click={game.close_page()}>
      <Icon name={icons.x}/>
    </button>
  </header>
}

view HiddenTraits(profile: Profile) {
  name = profile.plant.id.label()

  <section>
    <h3>"What it hides"</h3>
    if profile.hidden.is_empty() {
      <p class="jotting">"Nothing is proved yet, but {name} may carry more than it shows."</p>
    } else {
      <ul class="bare proofs">
        for hidden in profile.hidden {
          <li>
            <b><TraitTag kind={hidden.kind}/></b>
            " "
            <span>
              if hidden.witness is :seedling(cross) {
                "showed in a seedling, in "
                <CrossLink cross={cross} title={game.records[cross].title()}/>
              } else if profile.origin is some(origin) {
                "came from {parents_showing(hidden.kind, origin)}, in "
                <OriginLink origin={origin}/>
              }
            </span>
          </li>
        }
      </ul>
      <p class="jotting">"{name} may carry more than this."</p>
    }
  </section>
}

fn parents_showing(kind: Trait, origin: Origin) -> Text {
  parents = [origin.mother, origin.father].filter(it => traits.shows(it.bloom, kind))
  match parents {
    [a, b] if a.id != b.id => "its parents {a.id.label()} and {b.id.label()}"
    else => "its parent {parents[0].id.label()}"
  }
}

view OwnCrosses(id: PlantId) {
  <section>
    <h3>"Its crosses"</h3>
    if game.records.any(record => record.has_parent(id)) {
      <ul class="bare own-crosses">
        for cross, record in game.records key cross {
          if record.has_parent(id) {
            <li>
              <CrossLink cross={cross} title={record.title()} word="Cross"/><Blooms cross={cross}/>
            </li>
          }
        }
      </ul>
    } else if game.kept.any(it => it.origin.mother.id == id or it.origin.father.id == id) {
      <p class="aside">"{id.label()} hasn't been a parent in a finished cross yet."</p>
    } else {
      <p class="aside">"{id.label()} hasn't been a parent yet."</p>
    }
  </section>
}

// A tray that was tipped out can't be brought back.
view OriginLink(origin: Origin) {
  if origin.seedling.cross_number() is some(cross) {
    <CrossLink cross={cross} title={origin.title()}/>
  } else {
    {origin.in_words()}
  }
}

view CrossLink(cross: Size, title: Str, word: Str = "cross") {
  <button class="link" on.click={game.revisit(cross)}>"{word} {cross + 1}, {title}"</button>
}
