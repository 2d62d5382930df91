import widgets/dialog
import widgets/toasts
import widgets/tooltips
import ./game
import ./views/bench { Bench }
import ./views/cross_log { CrossLog }
import ./views/flower { FlowerShapes }
import ./views/guide { Guide }
import ./views/notebook { Notebook }
import ./views/plant_page { PlantPage }
import ./views/scene { Scene }
import ./views/shelf { Shelf }
import ./views/steady { BrowserLayout, Layout }

with Layout = BrowserLayout {}

// A garden is cleared only after a yes. All else that saves is one of `Garden`'s moves, which keep
// its past.
claim before game.clear_garden() { dialog.confirm returned true }

claim never uses Storage.set except [
  game.clear_garden,
  game.sow,
  game.tend,
  game.tend_all,
  game.tip_out,
  game.set_on_shelf,
]

// The room isn't passed in CSS variables, since each change to one would restyle every card.
view Page() {
  <div
    class="light page"
    style.min-height="calc(100dvh + {steady.room.below}px)"
    on.keydown.escape={game.clean_brush()}
  >
    <FlowerShapes/>
    <Scene/>
    <Guide/>
    if game.is_save_unreadable {
      <p class="alert warning" role="alert">
        "Your saved garden couldn't be read, so this is a new one."
      </p>
    }
    <main class="workspace" style.margin-top="{steady.room.above}px">
      <Shelf/>
      <Bench/>
      <Notebook/>
      if not game.records.is_empty() { <CrossLog/> }
    </main>
    <PlantPage/>
    <dialog.ConfirmDialog/>
    <toasts.ToastList/>
    <tooltips.Tooltips/>
  </div>
}
