// The independences that her data could test, and how they fare once she has some.
import fields
import extra/data_table
import ../board/spotlight { Spot }
import ../causal/dag { Id }
import ../document
import ../findings
import ../numbers/evidence { Finding }
import ../wording { listed, signed }
import ./checks { TestResult }
import ./data_source { DataSource }

// With fewer rows than this, a search box and page buttons would only be clutter.
const many_rows = 10

// `doubt` is only for sorting.
data Row { index: Size, pair: Text, condition: Text, doubt: F64? }
Row is fields.Fields

fn row_at(index: Size) -> Row {
  check = checks.all[index]
  given = listed(check.names[2..])
  Row {
    index,
    pair: listed(check.names[..2]),
    condition: if given.is_empty() { "with no adjustment" } else { "after adjusting for {given}" },
    doubt: check.result.map(result => doubt_from(result)),
  }
}

// The table sorts a column by one number. A p-value is at most 1, so it only orders the pairs that
// have the same finding.
fn doubt_from(result: TestResult) -> F64 {
  base = match result.finding {
    :related => 0.0
    :unsure => -1.0
    :fits => -2.0
  }

  base - result.measure.p_value
}

pub view Predictions() {
  task keep_up {
    restart on findings.graph,
      findings.selected,
      findings.recorded,
      checks.recorded_names,
      data_source.measurements

    await checks.work_out()
  }

  within = if findings.selected.is_empty() { "" } else { " within the sample" }

  <section class="topic">
    if checks.percent_done is some(percent) {
      <h3>"Working through each pair of variables"</h3>
      <progress aria-label="Progress" value={percent} max="100"></progress>
    } else if checks.all.is_empty() {
      <h3>"Nothing to test"</h3>
      <p class="muted">
        "This diagram doesn't say that any two measured variables are unrelated{within}."
      </p>
    } else {
      <h3>"{checks.all.size.with_noun("independence", "independences")} to test"</h3>
      <p class="muted">
        if not findings.selected.is_empty() {
          "These hold within the sample, where everyone is alike in {listed(document.drawn.names(findings.selected))}. "
        }
        "If one of these pairs is clearly related in your data, "
        "the diagram lacks something, or an arrow points the wrong way."
      </p>
      <DataSource/>
      if data_source.measurements is not none { <Summary/> }
      // The key starts the table afresh when results come or go. Otherwise her last order, search
      // or page would stay, and could hide the related pairs.
      <Results key={checks.test_count > 0}/>
    }
  </section>
}

fn count_of(finding: Finding) -> Int { checks.all.count(check => check.result?.finding == finding) }

view Summary() {
  (failed, unsure) = (count_of(:related), count_of(:unsure))

  <p class="summary" role="status" class.contradicted={failed > 0}>
    if checks.test_count == 0 {
      "This data can't test any of them."
    } else {
      "This data contradicts {if failed == 0 { "none" } else { "{failed}" }} of the {checks.test_count} that it can test"
      if unsure > 0 {
        ", and {unsure.with_noun("is", "are")} unsure. Rare values can coincide by chance"
      }
      "."
    }
  </p>
  <small class="muted">
    "These partial correlations only see straight-line relations, and passing doesn't prove a diagram."
  </small>
}

fn columns_for(has_results: Bool) -> List<data_table.Column> {
  pair =
    data_table.column("pair", "Should be unrelated", cell_class: "wrap", also_shows: ["condition"])
  if has_results {
    [pair, data_table.column("doubt", "In the data", searchable: false)]
  } else {
    [pair]
  }
}

view Results() {
  live rows = List.filled_by(checks.all.size, i => row_at(i))
  live columns = columns_for(checks.test_count > 0)
  live table = data_table.table(
    @rows,
    row => "{row.index}",
    @columns,
    default_sort: if checks.test_count > 0 { "-doubt" } else { "" },
  )

  if @rows.size >= many_rows or not @table.shown_query.search.is_empty() {
    <data_table.Search table={@table}/>
  }
  <data_table.Table table={@table} label="Independences" cards={false}>
    view cell(row, field) {
      check = checks.all[row.index]
      if field == "pair" {
        <Statement row={row} ids={check.ids}/>
      } else {
        <Outcome result={check.result}/>
      }
    }
  </data_table.Table>
  if @rows.size >= many_rows { <data_table.Footer table={@table}/> }
}

view Statement(row: Row, ids: [Id]) {
  <spotlight.Pointer class="prediction" spot={Spot { ids: ids }}>
    <span class="pair">{row.pair}</span>
    " "
    <small class="muted">{row.condition}</small>
  </spotlight.Pointer>
}

view Outcome(result: TestResult?) {
  if result is some(found) {
    <span class="outcome" class.contradicted={found.finding == :related}>
      match found.finding {
        :related => "Related "
        :unsure => "Unsure "
        :fits => "Fits "
      }
      <small class="muted">"r = {signed(found.measure.correlation)}"</small>
    </span>
  } else {
    <span class="outcome muted">"Not tested"</span>
  }
}
