import widgets/toasts
import ./game
import ./views/bench { Bench }
import ./views/cross_log { CrossLog }
import ./views/flower { FlowerShapes }
import ./views/guide { Guide }
import ./views/notebook { Notebook }
import ./views/scene { Scene }
import ./views/shelf { Shelf }

view Page() {
  <div class="light page" on.keydown.escape={game.clean_brush()}>
    <FlowerShapes/>
    <Scene/>
    <Guide/>
    <main class="workspace">
      <Shelf/>
      <div class="middle">
        <Bench/>
        if not game.records.is_empty() { <CrossLog/> }
      </div>
      <Notebook/>
    </main>
    <toasts.ToastList/>
  </div>
}
