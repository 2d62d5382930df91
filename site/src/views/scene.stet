// The top of the page: the sky, the title and the fence.
import ../game
import ./fence { Fence }
import ./fireworks { Fireworks }

pub view Scene() {
  is_festival = game.still_wanted.is_empty()

  <header class="scene" class.festival={is_festival}>
    if is_festival { <Fireworks/> }
    <div class="masthead">
      <h1>"Two Whites Make " <em>"Purple"</em></h1>
      <p class="score"><b>"{game.posts_grown} of {game.fence.size}"</b>" on the festival fence"</p>
      if game.showing is not none or not game.kept.is_empty() {
        <button class="small" on.click={game.start_over()}>"New garden"</button>
      }
    </div>
    <Fence/>
  </header>
}
