// The ledger's entries, newest first.
import fields { Fields }
import extra/data_table
import ./ledger { Entry }
import ./wording
import ./tally

data Line { position: Int, caravan: Text, average: Text, rank: Text, habits: Text }
Line is Fields

fn line_for(position: Int, entry: Entry) -> Line {
  Line {
    position,
    caravan: "Caravan {entry.journey.number}",
    average: wording.squares(entry.average),
    rank: tally.rank_for(entry.average),
    habits: wording.habits_named(entry),
  }
}

// `on.open` sends the position of the entry that was picked.
pub view EntryTable(entries: [Entry], on.open: Int) {
  live lines = List.filled_by(entries.size, i => line_for(i, entries[i])).reversed()
  live columns = [
    data_table.column("caravan", "Caravan", sortable: false, width: 140),
    data_table.column("average", "Average miss", sortable: false, width: 120),
    data_table.column("rank", "Rank", sortable: false, width: 180),
    data_table.column("habits", "Habits named", sortable: false),
  ]
  live table = data_table.table(@lines, line => "{line.position}", @columns)

  <div class="entries">
    <data_table.Table table={@table} label="Your journeys, newest first">
      view cell(line, field) {
        if field == "caravan" {
          <button class="link row-link" on.click={on.open(line.position)}>{line.caravan}</button>
        } else {
          "{@table.cell_text(line, field)}"
        }
      }
    </data_table.Table>
    if entries.size > data_table.Query {}.page_size { <data_table.Footer table={@table}/> }
  </div>
}
