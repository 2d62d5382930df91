// A seedling between its two parents, large enough to compare them region by region.
import icons { Icon }
import ../game { Showing }
import ../rules/looks
import ../rules/petals { Bloom, Region }
import ../rules/pods { Pot, seeds_in_a_pod }
import ./flower { Flower, paint }
import ./lamp
import ./tall_dialog { TallDialog }

table region_label(region: Region) -> Str {
  :field => "Ground"
  :ray   => "Rays"
  :rim   => "Rim"
  :tip   => "Tips"
}

pub view CloseUp(showing: Showing, first_pot: Pot, on.close) {
  var pot: Pot = first_pot

  // Pots that haven't bloomed yet are passed over.
  fn step(direction: Int) {
    ahead =
      List.filled_by(seeds_in_a_pod, it => (@pot + (it + 1) * direction).floor_mod(seeds_in_a_pod))
    @pot = ahead.first_where(it => showing.growth(it) == :blooming) else return
  }

  record = showing.record

  <TallDialog class="close-up" aria-label="Compare the blooms" on.close={on.close()}>
    <h2>"Compare the blooms"</h2>
    <div class="family">
      <Portrait name={record.mother.id.label()} bloom={record.mother.bloom}/>
      <Portrait name="Pot {@pot + 1}" bloom={record.blooms[@pot]}/>
      <Portrait name={record.father.id.label()} bloom={record.father.bloom}/>
    </div>
    <div class="row">
      <button class="icon" aria-label="Previous pot" on.click={step(-1)}>
        <Icon name={icons.chevron_left}/>
      </button>
      <button class="icon" aria-label="Next pot" on.click={step(1)}>
        <Icon name={icons.chevron_right}/>
      </button>
      <button class="end" on.click={on.close()}>"Close"</button>
    </div>
  </TallDialog>
}

view Portrait(name: Str, bloom: Bloom) {
  <div class="portrait">
    <Flower bloom={bloom}/>
    <b>{name}</b>
    <ul class="bare aside">
      for region in Region.all {
        pigment = bloom.at(region)
        <li>
          <i style.background-color={paint(pigment, lamp.light)}></i>
          "{region_label(region)}: {looks.pigment_label(pigment, lamp.light).lower_ascii()}"
        </li>
      }
    </ul>
  </div>
}
