// Every list word, with the letters that go wrong in it.
import fields
import extra/data_table { DataTable, column }
import ../rules/entry { Entry }
import ../rules/notebook { Notebook }
import ../rules/word_report { report_on }
import ../saved
import ./parts { Stars }

data Row {
  word: Text,
  variants: List<Text>,
  list: Text,
  stars: Int,
  right: Int,
  missed: Int,
  written: Text,
}

pub Row is fields.Fields

const misspellings_shown = 4

// The newest list comes first, and a word that's on several has one row.
fn rows_of(notebook: Notebook) -> List<Row> {
  var rows = Map<Text, Row>()
  for age, week in notebook.weeks.reversed() {
    for entry in week.entries {
      if rows.has(entry.word) { continue }
      rows[entry.word] = row_of(notebook, entry, if age == 0 { "This week" } else { "Earlier" })
    }
  }

  rows.values()
}

fn row_of(notebook: Notebook, entry: Entry, list: Str) -> Row {
  report = report_on(entry, notebook.attempts)
  latest = report.misspellings.reversed()
  Row {
    word: entry.word,
    variants: entry.variants,
    list,
    stars: notebook.line_standing(entry).stars(),
    right: report.right,
    missed: latest.size,
    written: latest[..min(latest.size, misspellings_shown)].join(", "),
  }
}

pub view WordTable() {
  live rows = rows_of(saved.notebook)
  live columns = [
    column("word", "Word"),
    column("written", "Latest misspellings", sortable: false),
    column("right", "Right", numeric: true),
    column("missed", "Missed", numeric: true),
    column("stars", "Stars"),
    column("list", "List", filter: true),
  ]
  live table = data_table.table(@rows, row => row.word, @columns)

  <DataTable table={@table} label="Words">
    view cell(row, field) {
      match field {
        "word" => <MarkedWord entry={Entry { word: row.word, variants: row.variants }}/>
        "stars" => <Stars count={row.stars}/>
        else => "{@table.cell_text(row, field)}"
      }
    }
  </DataTable>
}

view MarkedWord(entry: Entry) {
  spots = report_on(entry, saved.notebook.attempts).spots

  <span class="word">
    for index, spot in spots key index {
      shown = "{spot.letter else '^'}"
      if spot.misses == 0 { {shown} } else { <mark class.often={spot.misses > 1}>{shown}</mark> }
    }
  </span>
}
