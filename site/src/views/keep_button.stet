// The label under a pot in bloom, which keeps its seedling or puts it away.
import ../game
import ../rules/petals { Bloom }
import ../rules/seedlings { Seedling }
import ./steady

// A plant's name stays on its pot when it's put away, so that it can be told from its look-alikes.
pub view KeepButton(seedling: Seedling, bloom: Bloom) {
  kept = game.kept.first_where(it => it.origin.seedling == seedling)
  name = kept.map(it => it.plant.id.label())
  is_on_shelf = kept?.is_on_shelf else false

  <button
    class="plain keep"
    class.new={game.still_wanted.has(bloom)}
    class.numbered={kept?.plant.id.has_number() else false}
    data-pot={seedling.pot}
    aria-label="Keep pot {seedling.pot + 1}"
    aria-description={name}
    aria-pressed={is_on_shelf}
    on.click={
      // The last look begins the festival, which holding still would scroll out of sight.
      if not game.would_fill_fence(bloom) { steady.hold_still(:keep(seedling.pot)) }
      game.set_on_shelf(seedling, not is_on_shelf)
    }
  >
    {name else "Keep"}
  </button>
}
