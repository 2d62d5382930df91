// The traits that a flower can show. They're read from its bloom, and never from its genes.
must not panic

import ./looks
import ./petals { Bloom }

pub type Trait = pink | crimson | purple | blue | rim | star

// One copy of blue is enough, so a plant's relatives never prove that it has one.
pub const can_be_hidden = [Trait.pink, :crimson, :purple, :rim, :star]

// A flower shows the color of its tips, and its pattern.
pub fn shows(bloom: Bloom, kind: Trait) -> Bool {
  // So nothing that's worked out from this can tell the whites apart.
  claim if bloom.is_white() { not result }

  not bloom.is_white() and match kind {
    :pink => bloom.tip == :pink
    :crimson => bloom.tip == :crimson
    :purple => bloom.tip == :purple
    :blue => bloom.tip == :blue
    :rim => looks.pattern(bloom) is :rim | :crown
    :star => looks.pattern(bloom) is :star | :crown
  }
}

test "each of the fence's looks shows the traits in its name, and a crown shows both patterns" {
  for look in looks.wanted {
    expect Trait.all.filter(kind => shows(look, kind)).map(kind => "{kind.name}").join(" ")
      == looks.label(look, :daylight).lower_ascii().replace("crown", "rim star")
  }
}
