// The traits that a plant is known to hide, each with a mark that's quick to spot.
import ../rules/profiles { Profile }
import ../rules/traits { Trait }
import ./flower { paint }

// A pattern has no color of its own.
table mark_color(kind: Trait) -> Literal {
  :pink    => paint(:pink, :daylight)
  :crimson => paint(:crimson, :daylight)
  :purple  => paint(:purple, :daylight)
  :blue    => paint(:blue, :daylight)
  else     => "currentColor"
}

pub view TraitTag(kind: Trait) {
  <span class="trait">
    <i class="mark-{kind.name}" style.color={mark_color(kind)}></i>{kind.name}
  </span>
}

// With nothing proved, this asks. It never says that a plant hides nothing.
pub view Hides(profile: Profile) {
  <span class="hides">
    <span class="lead">"hides"</span>
    for it in profile.hidden { " " <TraitTag kind={it.kind}/> }
    if profile.hidden.is_empty() { " " <span class="lead">"?"</span> }
  </span>
}

pub fn hides_in_words(profile: Profile) -> Text {
  if profile.hidden.is_empty() { return "Not known to hide anything" }
  "Hides {profile.hidden.map(it => "{it.kind.name}").join(", ")}"
}
