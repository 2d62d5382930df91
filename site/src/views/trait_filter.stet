// The toggles that narrow the homegrown plants down by their traits.
import ../rules/traits { Trait }
import ./hides { TraitTag }

pub view TraitFilter(edit chosen: List<Trait>, left_out: Int) {
  fn toggle(kind: Trait) {
    if @chosen.has(kind) { @chosen.retain(it => it != kind) } else { @chosen.push(kind) }
  }

  <div class="filter" role="group" aria-label="Only plants that show or hide" tabindex="-1">
    <div class="toggles">
      for kind in Trait.all {
        <button class="plain toggle" aria-pressed={@chosen.has(kind)} on.click={toggle(kind)}>
          <TraitTag kind={kind}/>
        </button>
      }
    </div>
    <p class="aside">
      <span role="status">
        if @chosen.is_empty() {
          "Narrow by what they show or hide."
        } else {
          "{left_out.with_noun("plant is", "plants are")} left out."
        }
      </span>
      if not @chosen.is_empty() {
        <button class="link" on.click={@chosen = []}>"Show all"</button>
      }
    </p>
  </div>
}
