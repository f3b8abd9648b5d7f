// Every list word, with the letters that go wrong in it.
import fields
import extra/data_table { DataTable, column }
import ../rules/entry { Entry }
import ../rules/notebook { Notebook }
import ../rules/word_report { Spot, report_on }
import ../saved
import ./parts { Stars }

data Row {
  word: Text,
  entry: Entry,
  list: Text,
  stars: Int,
  right: Int,
  missed: Int,
  written: Text,
}

pub Row is fields.Fields

const misspellings_shown = 4

// The newest list comes first, and lines with the same spellings have one row.
fn rows_of(notebook: Notebook) -> List<Row> {
  var rows = Map<List<Text>, Row>()
  for age, week in notebook.weeks.reversed() {
    for entry in week.entries {
      spellings = entry.spellings().sorted()
      if rows.has(spellings) { continue }
      rows[spellings] = row_of(notebook, entry, if age == 0 { "This week" } else { "Earlier" })
    }
  }

  rows.values()
}

fn row_of(notebook: Notebook, entry: Entry, list: Str) -> Row {
  report = report_on(entry, notebook.attempts)
  latest = report.misspellings.reversed()
  Row {
    word: entry.spellings().join(" / "),
    entry,
    list,
    stars: notebook.line_standing(entry).stars(),
    right: report.right,
    missed: latest.size,
    written: latest[..min(latest.size, misspellings_shown)].join(", "),
  }
}

pub view WordTable() {
  live rows = rows_of(saved.notebook)
  live columns = [
    column("word", "Word"),
    column("written", "Latest misspellings", sortable: false),
    column("right", "Right", numeric: true),
    column("missed", "Missed", numeric: true),
    column("stars", "Stars"),
    column("list", "List", filter: true),
  ]
  live table = data_table.table(@rows, row => row.word, @columns)

  <DataTable table={@table} label="Words">
    view cell(row, field) {
      match field {
        "word" => <MarkedLine entry={row.entry}/>
        "stars" => <Stars count={row.stars}/>
        else => "{@table.cell_text(row, field)}"
      }
    }
  </DataTable>
}

view MarkedLine(entry: Entry) {
  live report = report_on(entry, saved.notebook.attempts)

  <span class="word">
    for index, spelling in entry.spellings() key index {
      if index > 0 { " / " }
      if spelling == @report.spelling { <Marks spots={@report.spots}/> } else { {spelling} }
    }
  </span>
}

view Marks(spots: List<Spot>) {
  for index, spot in spots key index {
    shown = "{spot.letter else '^'}"
    if spot.misses == 0 { {shown} } else { <mark class.often={spot.misses > 1}>{shown}</mark> }
  }
}
