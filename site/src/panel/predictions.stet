// The independences that her data could test.
import fields
import extra/data_table
import ../board/spotlight { Spot }
import ../causal/independence { Independence }
import ../document
import ../findings
import ../wording { listed }

// With fewer rows than this, a search box and page buttons would only be clutter.
const many_rows = 10

data Row { index: Size, pair: Text, condition: Text }
Row is fields.Fields

fn row_for(index: Size, found: Independence) -> Row {
  given = listed(document.drawn.names(found.given.sorted()))
  Row {
    index,
    pair: listed(document.drawn.names([found.ends.from, found.ends.to])),
    condition: if given.is_empty() { "with no adjustment" } else { "after adjusting for {given}" },
  }
}

pub view Predictions() {
  live all = independence.testable(findings.graph, findings.measured)
  live rows = List.filled_by(@all.size, i => row_for(i, @all[i]))
  live columns = [
    data_table.column("pair", "Should be unrelated", cell_class: "wrap", also_shows: ["condition"]),
  ]
  live table = data_table.table(@rows, row => "{row.index}", @columns)

  <section class="topic">
    if @all.is_empty() {
      <h3>"Nothing to test"</h3>
      <p class="muted">"This diagram doesn't say that any two measured variables are unrelated."</p>
    } else {
      <h3>"{@all.size.with_noun("independence", "independences")} to test"</h3>
      <p class="muted">
        "If one of these pairs is clearly related in your data, an arrow is missing or points the wrong way."
      </p>
      if @all.size >= many_rows or not @table.shown_query.search.is_empty() {
        <data_table.Search table={@table}/>
      }
      <data_table.Table table={@table} label="Independences" cards={false}>
        view cell(row, _) {
          found = @all.get(row.index) else return
          <spotlight.Pointer class="prediction" spot={Spot { ids: found.ids() }}>
            <span class="pair">{row.pair}</span>
            " "
            <small class="muted">{row.condition}</small>
          </spotlight.Pointer>
        }
      </data_table.Table>
      if @all.size >= many_rows { <data_table.Footer table={@table}/> }
    }
  </section>
}
