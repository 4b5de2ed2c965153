// The findings, beside the board.
import widgets/tabs
import ../findings
import ./advice { Advice }
import ./path_list { PathList }
import ./predictions { Predictions }
import ./verdict { Verdict }

table Topic   | title: Str {
  advice      | "What to adjust for"
  paths       | "Paths"
  predictions | "Test the diagram"
}

var topic = Topic.advice

pub view Panel() {
  <aside aria-label="Findings">
    <div class="top">
      <Verdict/>
      <tabs.Tabs
        id="topics"
        class="tabs"
        aria-label="Topics"
        items={Topic.all}
        selected={@topic}
        on.select={@topic = value}
      >
        view label(item) { {item.title} }
      </tabs.Tabs>
    </div>
    <tabs.Panel id="topics" class="topics">
      match (@topic, findings.study) {
        (:predictions, _) => <Predictions/>
        (_, none) => <p class="muted">
          "This fills in once the diagram has a cause and an outcome."
        </p>
        (:advice, some(plan)) => <Advice plan={plan}/>
        (:paths, _) => <PathList/>
      }
    </tabs.Panel>
  </aside>
}
