// Every finished cross. Any of them can be brought back to the bench, to keep more of its
// seedlings.
import fields
import extra/data_table
import ../game
import ../rules/petals { Bloom }
import ./flower { LitPetals }
import ./lamp

pub data Entry { number: Int, parents: Text, blooms: Text }
pub Entry is fields.Fields

fn in_words(blooms: [Bloom]) -> Text {
  lamp.tally_of(blooms).map(it => "{it.count} {it.label}").join(", ")
}

pub view CrossLog() {
  live entries = List.filled_by(game.records.size, cross => Entry {
    number: cross + 1,
    parents: game.records[cross].title(),
    blooms: in_words(game.records[cross].blooms),
  })

  live columns = [
    data_table.column("number", "No."),
    data_table.column("parents", "Parents"),
    data_table.column("blooms", "Blooms", sortable: false, cell_class: "wrap"),
  ]
  live table =
    data_table.table(@entries, entry => "{entry.number}", @columns, default_sort: "-number")

  <section class="panel log" aria-label="Past crosses">
    <header><h2>"Past crosses"</h2><data_table.Search table={@table}/></header>
    <data_table.Table table={@table} label="Crosses" cards={false} style.max-height="19rem">
      view cell(entry, field) {
        match field {
          "parents" => <button
            class="link"
            aria-label="Show cross {entry.number}: {entry.parents}"
            on.click={game.revisit(entry.number - 1)}
          >
            {entry.parents}
          </button>
          "blooms" => <Blooms cross={entry.number - 1}/>
          else => "{entry.number}"
        }
      }
    </data_table.Table>
    if @table.page_count > 1 { <data_table.Footer table={@table}/> }
  </section>
}

pub view Blooms(cross: Int) {
  record = game.records.get(cross) else return

  <span
    class="blooms"
    class.night={game.is_lamp_on}
    role="img"
    aria-label={in_words(record.blooms)}
  >
    for kind in lamp.tally_of(record.blooms) {
      <span>
        <svg viewBox="-50 -50 100 100">
          <LitPetals bloom={kind.example}/>
        </svg>
        "{kind.count}"
      </span>
    }
  </span>
}
