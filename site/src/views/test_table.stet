// Her practice tests, newest first.
import fields
import locale
import extra/data_table { column }
import ../rules/marked_test { MarkedTest, score_of }
import ../rules/notebook { Week }
import ../saved

data Row { number: Int, date: Text, list: Text, score: Text, earlier: Text, misses: Text }

pub Row is fields.Fields

fn row_of(number: Int, marked: MarkedTest, weeks: [Week]) -> Row {
  week = weeks.first_where(it => it.id == marked.week_id) else panic("a list's tests go with it")
  earlier = score_of(marked.answers, is_earlier: true)
  misses = marked.answers.filter_map(answer => {
    word = try answer.attempt.correction
    some("{word} ({if answer.attempt.is_blank() { "left blank" } else { answer.attempt.written }})")
  })

  Row {
    number,
    date: locale.date(marked.day, style: :long),
    list: if week.name.is_empty() { locale.date(week.begun, style: :long) } else { week.name },
    score: score_of(marked.answers, is_earlier: false).text(),
    earlier: if earlier.asked == 0 { "–" } else { earlier.text() },
    misses: if misses.is_empty() { "None" } else { misses.join(", ") },
  }
}

pub view TestTable() {
  live tests = saved.notebook.tests
  live rows = List
    .filled_by(@tests.size, number => row_of(number, @tests[number], saved.notebook.weeks))
    .reversed()
  live columns = [
    column("date", "Date", sortable: false),
    column("list", "List", sortable: false, cell_class: "of-list"),
    column("score", "Score", sortable: false),
    column("earlier", "Earlier words", sortable: false),
    column("misses", "Misses", sortable: false, cell_class: "misses"),
  ]
  live table = data_table.table(@rows, row => "{row.number}", @columns)

  <div class="tests">
    <data_table.Table table={@table} label="Practice tests"/>
    if @table.page_count > 1 { <data_table.Footer table={@table}/> }
  </div>
}
