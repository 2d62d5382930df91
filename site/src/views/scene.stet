// The top of the page: the sky, the title and the fence.
import ../game
import ./fence { Fence }

pub view Scene() {
  <header class="scene">
    <div class="masthead">
      <h1>"Two Whites Make " <em>"Purple"</em></h1>
      <p class="score"><b>"{game.posts_grown} of {game.fence.size}"</b>" on the festival fence"</p>
    </div>
    <Fence/>
  </header>
}
