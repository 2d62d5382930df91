// The foot of the shelf, which names the put-away plants from tipped trays. Any other plant that's
// put away has its name on its pot.
import ../game
import ./flower { Flower }

pub view PotlessPlants() {
  <div class="potless">
    <h3>"Put away"</h3>
    <p class="aside">"Their trays were tipped out. Press a name to put it back from its page."</p>
    <ul class="bare">
      for profile in game.potless.reversed() key profile.plant.id.label() {
        name = profile.plant.id.label()
        <li>
          <button
            class="small"
            aria-label="Open {name}'s page"
            on.click={game.open_page(profile.plant.id)}
          >
            <Flower bloom={profile.plant.bloom}/>{name}
          </button>
        </li>
      }
    </ul>
  </div>
}
