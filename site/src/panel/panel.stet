// The findings, beside the board.
import ../findings
import ./advice { Advice }
import ./verdict { Verdict }

pub view Panel() {
  <aside aria-label="Findings">
    <Verdict/>
    <div class="topics">
      if findings.study is some(plan) { <Advice plan={plan}/> }
    </div>
  </aside>
}
