// What a post on the fence says when it's asked: who climbs it, or how to breed its flower.
import ../game
import ../rules/looks { Pattern, Post }
import ../rules/petals { Bloom, Pigment }
import ../rules/plants
import ./family_tree { Likeness }
import ./flower { Flower }
import ./tall_dialog { TallDialog }

table color_hint(color: Pigment) -> Str {
  :pink    => "Pink hides in Shell. A seedling needs it from both parents."
  :crimson => "Crimson hides in Crane. A seedling needs it from both parents."
  :blue    => "Blue hides in Frost, and one copy of it is enough."
  else     => "Purple comes from two whites whose breaks are in different steps."
}

table pattern_hint(pattern: Pattern) -> Str? {
  :plain => none
  :rim   => "The rim hides in Lace. With two copies, color is switched on only at the edge."
  :star  => "The star hides in Vega. With two copies, only the rays get past pink."
  :crown => "A crown is a rim and a star at once, so only the tips of the rays get past pink."
}

pub view Hint(post: Post, on.close) {
  name = looks.label(post.wants, :daylight)

  <TallDialog aria-label={name} on.close={on.close()}>
    <div class="hint">
      <Flower bloom={post.wants} light={:daylight}/>
      <h2>{name}</h2>
      if post.climber is some(kept) {
        <p><b>"{kept.plant.id.label()} climbs here, from {kept.origin.in_words()}."</b></p>
      }
      <p>{color_hint(post.wants.tip)}</p>
      if pattern_hint(looks.pattern(post.wants)) is some(words) { <p>{words}</p> }
      if post.climber is none {
        <p class="aside">
          "What needs two copies skips a generation. Cross the plants that hide it, keep a seedling, "
          "and pollinate that one with itself."
        </p>
        <Pair look={post.wants} on.sow={on.close()}/>
      }
      <button autofocus on.click={on.close()}>"Close"</button>
    </div>
  </TallDialog>
}

view Pair(look: Bloom, on.sow) {
  (mother, father) = game.pair_for(look) else return
  title = plants.title(mother.plant, father.plant)

  <div class="pair">
    <p class="jotting">"{title} can give it."</p>
    <div class="parent"><Likeness profile={mother}/></div>
    <span class="sign" aria-hidden="true">"×"</span>
    <div class="parent"><Likeness profile={father}/></div>
    <button
      class="primary"
      on.click={if game.sow_pair(mother.plant.id, father.plant.id) { on.sow() }}
    >
      "Sow {title}"
    </button>
  </div>
}
