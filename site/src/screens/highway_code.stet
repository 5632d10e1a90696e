// A table of every sign. Reading about them here is safe.
import fields
import extra/data_table
import widgets/dialog
import ../law/signs { Kind }
import ../picture/sign_face { SignIcon }
import ./wording { meaning, price_tag }

pub data Entry { kind: Kind, meaning: Text, fine: Text }
pub Entry is fields.Fields

const entries: List<Entry> =
  Kind.all.map(kind => Entry { kind, meaning: meaning(kind), fine: price_tag(kind) })

pub view HighwayCode() {
  var is_open = false

  <button on.click={@is_open = true}>"Highway code"</button>
  if @is_open { <Booklet on.close={@is_open = false}/> }
}

view Booklet(on.close) {
  live columns = [
    data_table.column("kind", "Sign", sortable: false),
    data_table.column("meaning", "Meaning", sortable: false),
    data_table.column("fine", "Fine", sortable: false),
  ]
  live table = data_table.table(entries, entry => entry.kind.name, @columns)

  <dialog.Dialog class="highway-code" aria-label="The highway code" on.close={on.close()}>
    <header>
      <h2>"The highway code"</h2>
      <button on.click={on.close()}>"Close"</button>
    </header>
    <ol>
      <li>
        "A sign binds you once your beam has rested on it for 0.3 seconds, with no house or bus in between."
      </li>
      <li>
        "It binds you until the finish, unless you read one that conflicts. The later one wins."
      </li>
      <li>
        "Speeding and sliding each run up a count, and you're fined whenever it fills. Obeying runs it back down, just as fast. Reading a different sign on the subject empties it, but the same limit or ban again doesn't."
      </li>
      <li>
        "A turn is made once your car's center is 2 m out of a junction, and a shallower dip into any street counts for nothing. Go deeper, and you come back in from that street, so overshooting and backing in can dodge a ban or run into one."
      </li>
      <li>"Every $10 of fines adds a second to your time."</li>
    </ol>
    <data_table.Table table={@table} label="Signs">
      view cell(entry, field) {
        if field == "kind" {
          <span class="named">
            <span aria-hidden="true"><SignIcon kind={entry.kind}/></span>{entry.kind.title}
          </span>
        } else {
          "{@table.cell_text(entry, field)}"
        }
      }
    </data_table.Table>
  </dialog.Dialog>
}
