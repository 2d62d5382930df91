// The notebook, which says only what the recorded crosses show.
import ../game
import ../rules/groups { Group }
import ./chain_map { ChainMap }
import ./cross_web { CrossWeb }

pub view Notebook() {
  <section class="panel notebook" aria-label="Notebook">
    <header><h2>"Notebook"</h2></header>
    <div class="leaves">
      <div class="leaf"><ChainMap/></div>
      <div class="leaf"><Breaks/></div>
    </div>
  </section>
}

view Breaks() {
  <h3>"Who shares a break?"</h3>
  <CrossWeb/>
  <ul class="bare groups">
    for index, group in game.sorting.lettered key index {
      <GroupLine letter={groups.letter(index)} group={group}/>
    }
    for group in game.sorting.loose.filter(it => not it.links.is_empty()) key group.founder {
      <GroupLine letter="?" group={group}/>
    }
  </ul>
  <p class="jotting question">
    if game.question is some((a, b)) {
      "Do {a.label} and {b.label} share a break?"
    } else {
      "All six packets are sorted, into {game.sorting.lettered.size} breaks."
    }
  </p>
}

view GroupLine(letter: Str, group: Group) {
  <li>
    <span class="seal">{letter}</span>
    " "
    <span>
      {group.founder.label}
      for link in group.links key link.cross {
        ", {link.plant.label()} " <small class="aside">"(cross {link.cross + 1})"</small>
      }
    </span>
  </li>
}
