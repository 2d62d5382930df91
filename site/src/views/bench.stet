// The potting bench, where one cross's seedlings are tended and compared.
import icons { Icon }
import ../game
import ../rules/groups
import ../rules/petals { Bloom }
import ../rules/plants { Record }
import ../rules/pods { seeds_in_a_pod }
import ../rules/tray { Chore, Tray }
import ./flower { Flower }
import ./lamp { LampSwitch }
import ./seed_tray { SeedTray }

pub view Bench() {
  <section id="bench" class="panel" aria-label="Potting bench" tabindex="-1">
    if game.showing is some(showing) {
      <header>
        <Heading cross={showing.cross} record={showing.record}/>
        <LampSwitch/>
      </header>
      <SeedTray key={(showing.cross, showing.pod)} showing={showing}/>
      if showing.tray is some(tray) {
        <Chores tray={tray}/>
      } else {
        <p class="verdict">{verdict(showing.record)}</p>
        <Tally blooms={showing.record.blooms}/>
      }
    } else {
      <Welcome/>
    }
  </section>
}

view Welcome() {
  <div class="welcome">
    <div
      class="riddle"
      role="img"
      aria-label="A white flower crossed with a white flower makes what?"
    >
      <Flower bloom={Bloom.plain(:ice)} light={:daylight}/>
      <span class="sign">"×"</span>
      <Flower bloom={Bloom.plain(:ice)} light={:daylight}/>
      <span class="sign">"="</span>
      <span class="mystery">"?"</span>
    </div>
    // A colored plant can outlast a first tray that was tipped out.
    owned = if game.posts_grown == 0 { "flower" } else { "packet" }
    <h2>"The festival is coming, and every {owned} you own is white."</h2>
    <p>
      "A morning glory builds its color in a chain of steps, with a gene for each. "
      "In each of your packets one early step is broken, so the chain stops before any color appears."
    </p>
    <p>"But is it the " <em>"same"</em> " step in all six?"</p>
  </div>
}

view Heading(cross: Size, record: Record) {
  <div class="heading">
    <div class="parents">
      <Flower bloom={record.mother.bloom}/>
      <Flower bloom={record.father.bloom}/>
    </div>
    <div>
      <h2 id="bench-title">"Cross {cross + 1}: {record.title()}"</h2>
      <p class="aside">
        "Seeds from {record.mother.id.label()}, pollen from {record.father.id.label()}"
      </p>
    </div>
  </div>
}

view Chores(tray: Tray) {
  chore = if tray.count_needing(:water) > 0 { Chore.water } else { Chore.stake }
  left = tray.count_needing(chore)

  <div class="chores">
    <button id="chore" class="primary" on.click={game.tend_all(chore)}>
      match chore {
        :water => { <Icon name={icons.droplets}/> "Water them all" }
        :stake => { <Icon name={icons.sprout}/> "Stake them all" }
      }
    </button>
    <p class="aside">"{left} of {seeds_in_a_pod} to go. You can also tend them pot by pot."</p>
    <button class="ghost small" on.click={game.tip_out()}>"Tip out the tray"</button>
  </div>
}

view Tally(blooms: [Bloom]) {
  <ul class="bare tally" aria-label="Blooms in this tray">
    for kind in lamp.tally_of(blooms) {
      <li>
        <Flower bloom={kind.example}/>
        <b>"{kind.count}"</b>
        " {kind.label}"
      </li>
    }
  </ul>
}

fn verdict(record: Record) -> Text {
  (mother, father) = (record.mother.id.label(), record.father.id.label())
  match groups.finding(record) {
    :repaired => "Two whites made color! {mother} and {father} are broken at different steps, so each gave a working copy of the gene that the other lacks."
    :same_break => "All white. {mother} and {father} share a break, so neither has a working copy of that gene to give."
    :bred_true => "All white. {mother} can't repair its own break."
    :unsure => "All white, but between two homegrown plants that could be luck. Cross each with a packet to be sure."
    :has_colored_parent => surprise(record)
  }
}

fn surprise(record: Record) -> Text {
  expected = [lamp.label_of(record.mother.bloom), lamp.label_of(record.father.bloom)]
  if record.blooms.all(bloom => expected.has(lamp.label_of(bloom))) {
    return "No surprises here, though a seedling can carry what it doesn't show. Press one for a closer look."
  }

  "Some look like neither parent. Each seed gets one copy of every gene from each side, so hidden copies can meet."
}
