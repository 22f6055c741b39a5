// A table of everyone's marks, score and territory.
import extra/data_table { column }
import ../portraits/portrait { Portrait }
import ../rules/ledger { Entry }
import ../state/library
import ../state/viewing
import ./limelight

pub view Scores() {
  live columns = [
    column("name", "Contestant"),
    column("place", "Place"),
    column("first", library.current.quality(0).isolated(), numeric: true),
    column("second", library.current.quality(1).isolated(), numeric: true),
    column("third", library.current.quality(2).isolated(), numeric: true),
    column("score", "Score", numeric: true),
    column("territory_rank", "Territory", numeric: true),
  ]
  live entries = ledger.entries(library.current, viewing.weights)
  live table = data_table.table(@entries, entry => "{entry.who}", @columns, default_sort: "place")

  <data_table.Table table={@table} label="Scores" cards={false} class="pin-first">
    view cell(entry, field) {
      match field {
        "name" => <Entrant entry={entry}/>
        "place" => "{entry.place_text}"
        "score" => <strong>{entry.score_text}</strong>
        "territory_rank" => "{entry.territory_text}"
        else => "{@table.cell_text(entry, field)}"
      }
    }
  </data_table.Table>
}

view Entrant(entry: Entry) {
  sitter = library.current.contestants.get(entry.who) else return

  <button
    id={limelight.button_id(entry.who)}
    class="plain entrant"
    aria-label="Flatter {entry.name}"
    on.click={limelight.flatter(entry.who)}
    on.focus={limelight.follow(entry.who)}
  >
    <span class="thumbnail"><Portrait subject={library.current.subject} sitter={sitter}/></span>
    <bdi>{entry.name}</bdi>
  </button>
}
