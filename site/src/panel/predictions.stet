// The independences that her data could test, and how they fare once she has some.
import fields
import extra/data_table
import ../board/spotlight { Spot }
import ../causal/independence
import ../document
import ../findings
import ../numbers/evidence { Evidence }
import ../wording { listed, signed }
import ./data_source { DataSource }

// With fewer rows than this, a search box and page buttons would only be clutter.
const many_rows = 10

// `doubt` grows with the evidence against a row, and is only for sorting.
data Row { index: Size, pair: Text, condition: Text, doubt: F64? }
Row is fields.Fields

live predicted = independence.testable(findings.graph, findings.measured)
live names = @predicted.map(found => document.drawn.names(found.ids()))
live results = @names.map(weigh)
live test_count = @results.count(found => found is not none)

fn weigh(variables: [Text]) -> Evidence? { evidence.weigh(try data_source.measurements, variables) }

fn row_at(index: Size) -> Row {
  given = listed(@names[index][2..])
  Row {
    index,
    pair: listed(@names[index][..2]),
    condition: if given.is_empty() { "with no adjustment" } else { "after adjusting for {given}" },
    doubt: @results[index].map(found => -found.p_value),
  }
}

pub view Predictions() {
  <section class="topic">
    if @predicted.is_empty() {
      <h3>"Nothing to test"</h3>
      <p class="muted">"This diagram doesn't say that any two measured variables are unrelated."</p>
    } else {
      <h3>"{@predicted.size.with_noun("independence", "independences")} to test"</h3>
      <p class="muted">
        "If one of these pairs is clearly related in your data, "
        "the diagram lacks something, or an arrow points the wrong way."
      </p>
      <DataSource/>
      if data_source.measurements is not none { <Summary/> }
      <Results key={@test_count > 0}/>
    }
  </section>
}

view Summary() {
  failed = @results.count(found => found?.contradicts(@test_count) else false)

  <p class="summary" role="status" class.contradicted={failed > 0}>
    if @test_count == 0 {
      "This data can't test any of them."
    } else {
      "This data contradicts {if failed == 0 { "none" } else { "{failed}" }} of the {@test_count} that it can test."
    }
  </p>
  <small class="muted">
    "These partial correlations only see straight-line relations, and passing doesn't prove a diagram."
  </small>
}

fn columns_for(has_results: Bool) -> List<data_table.Column> {
  pair =
    data_table.column("pair", "Should be unrelated", cell_class: "wrap", also_shows: ["condition"])
  if has_results {
    [pair, data_table.column("doubt", "In the data", searchable: false)]
  } else {
    [pair]
  }
}

view Results() {
  live rows = List.filled_by(@predicted.size, i => row_at(i))
  live columns = columns_for(@test_count > 0)
  live table = data_table.table(
    @rows,
    row => "{row.index}",
    @columns,
    default_sort: if @test_count > 0 { "-doubt" } else { "" },
  )

  if @rows.size >= many_rows or not @table.shown_query.search.is_empty() {
    <data_table.Search table={@table}/>
  }
  <data_table.Table table={@table} label="Independences" cards={false}>
    view cell(row, field) {
      if field == "pair" { <Statement row={row}/> } else { <Outcome index={row.index}/> }
    }
  </data_table.Table>
  if @rows.size >= many_rows { <data_table.Footer table={@table}/> }
}

view Statement(row: Row) {
  <spotlight.Pointer class="prediction" spot={Spot { ids: @predicted[row.index].ids() }}>
    <span class="pair">{row.pair}</span>
    " "
    <small class="muted">{row.condition}</small>
  </spotlight.Pointer>
}

view Outcome(index: Size) {
  if @results[index] is some(found) {
    is_contradicted = found.contradicts(@test_count)
    <span class="outcome" class.contradicted={is_contradicted}>
      if is_contradicted { "Related " } else { "Fits " }
      <small class="muted">"r = {signed(found.correlation)}"</small>
    </span>
  } else {
    <span class="outcome muted">"Not tested"</span>
  }
}
