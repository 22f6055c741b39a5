// Who the compromise is, and a table of what each friend gives up for each contestant.
import extra/data_table { Column, column }
import ../rules/contest { Friend }
import ../rules/ledger { Amount }
import ../rules/wording
import ../state/library

pub view Outcome() {
  <p class="outcome" role="status">{wording.settlement(library.current) else ""}</p>
}

pub view Settlement() {
  if library.compromises.is_empty() { return }

  <div class="settlement">
    <p class="muted">
      "A friend gives up their favorite's score less the contestant's, both at their own balance."
    </p>
    <Concessions/>
  </div>
}

// A friend's column is named by their position.
fn friend_columns(friends: [Friend]) -> List<Column> {
  List.filled_by(
    friends.size,
    i => column("{i}", friends[i].label(i).isolated(), numeric: true, has_data: false),
  )
}

view Concessions() {
  live columns = [
    column("name", "Contestant", sortable: false),
    column("place", "Place", sortable: false),
  ] + friend_columns(library.current.friends)
  live rows = ledger.concessions(library.current)
  live table = data_table.table(@rows, row => "{row.who}", @columns)

  <data_table.Table
    table={@table}
    label="What each friend gives up"
    cards={false}
    class="pin-first"
  >
    view cell(row, field) {
      if field.to_int() is some(position) {
        if row.amounts.get(position) is some(amount) { <GivenUp amount={amount}/> }
      } else {
        <bdi>{@table.cell_text(row, field)}</bdi>
      }
    }
  </data_table.Table>
}

view GivenUp(amount: Amount) {
  if amount.is_largest { <strong>{amount.text}</strong> } else { {amount.text} }
}
