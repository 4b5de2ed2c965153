// The data that the diagram is tested against. It's never saved, and never leaves the browser.
import icons { Icon }
import uploads
import ../document
import ../findings
import ../numbers/dataset { Dataset }
import ../numbers/world
import ../wording { listed }

const max_megabytes = 5
const made_up_rows = 1000

data Source { title: Text, measurements: Dataset, is_made_up: Bool = false }

var source: Source? = none
var problem: Text? = none

live names = document.drawn.names(document.drawn.variables.keys())
pub live measurements = @source?.measurements.named_for(@names)

action open_file(file: File) {
  restart if running

  @problem = none
  @source = await read_source(file) catch refusal {
    @problem = "That file can't be used. {refusal.message}"
    return
  }
}

fn read_source(file: File) -> Source {
  if Files.size(file) > max_megabytes * 1_000_000 {
    fail dataset.NotData { message: "It's over {max_megabytes} MB." }
  }

  text = await Files.read_text(file)
    else fail dataset.NotData { message: "Save it as CSV, in UTF-8." }
  Source { title: Files.name(file), measurements: dataset.parse(text) }
}

fn make_up_data() {
  rows = world.sample(document.drawn, made_up_rows, 1)
  (@source, @problem) =
    (Source { title: "Made-up data", measurements: rows, is_made_up: true }, none)
}

pub view DataSource() {
  <uploads.DropZone class="source" on.files={for file in value { open_file(file) }}>
    if @source is some(opened) {
      <Opened opened={opened}/>
    } else {
      <div class="row">
        <uploads.FileButton
          accept=".csv,.tsv,text/csv"
          multiple={false}
          on.files={for file in value { open_file(file) }}
        >
          <Icon name={icons.file_spreadsheet}/>"Open a CSV file"
        </uploads.FileButton>
        <button class="ghost" on.click={make_up_data()}>"Try made-up data"</button>
      </div>
      <small class="muted">
        "Head each column with a variable's name. The file stays on this device."
      </small>
    }
    if @problem is some(message) { <p class="danger" role="alert">{message}</p> }
  </uploads.DropZone>
}

view Opened(opened: Source) {
  missing =
    document.drawn.names(findings.recorded).filter(name => @measurements?.column(name) is none)

  <div class="row">
    <strong>"{opened.title}, {opened.measurements.row_count.with_noun("row", "rows")}"</strong>
    <button class="small end" on.click={(@source, @problem) = (none, none)}>"Put away"</button>
  </div>
  if opened.is_made_up {
    <small class="muted">
      "It was drawn from the diagram as it was then. Delete an arrow, and see if the tests notice."
    </small>
  }
  if not missing.is_empty() {
    <small class="warning">
      "There's no column of numbers for {listed(missing, last_joint: "or")}."
    </small>
  }
}
