// A short lesson in the three shapes that every path is made of, and in selection.
import widgets/dialog
import widgets/shortcuts
import ./keys

pub view Help(on.close) {
  <dialog.Dialog class="help" aria-label="How it works" on.close={on.close()}>
    <header class="row">
      <h2>"How it works"</h2>
      <button class="end" on.click={on.close()}>"Close"</button>
    </header>
    <p>
      "An arrow says that one thing may affect another. Association travels along arrows both ways, "
      "so any path between the cause and the outcome can make them go together. "
      "What a variable does to a path depends on how the arrows meet there."
    </p>
    <div class="lessons">
      <Lesson title="A shared cause" middle="Age" points_in={(false, false)}>
        "It makes a false association. " <strong>"Adjusting blocks the path."</strong>
      </Lesson>
      <Lesson title="A step on the way" middle="Melatonin" points_in={(true, false)}>
        "It carries the real effect. " <strong>"Adjusting hides that."</strong>
      </Lesson>
      <Lesson title="A shared effect" middle="Tiredness" points_in={(true, true)}>
        "It blocks the path by itself. " <strong>"Adjusting opens it."</strong>
      </Lesson>
    </div>
    <p>
      "To adjust for a variable is to compare cases that are alike in it, by regression or by "
      "matching. The advice is only as good as the diagram, and its strongest assumptions are the "
      "arrows that you leave out."
    </p>
    <p>
      "If two variables stand for one thing, select one, press " <strong>"Merge into"</strong>
      " and pick the other, which keeps its name and takes over the first's arrows and mark."
    </p>
    <h3>"How the sample was chosen"</h3>
    <p>
      "If everyone in your sample has the same value of a variable, such as “Stayed in the study”, "
      "mark it as a " <strong>"selection variable"</strong> ". It blocks and opens paths just as "
      "adjusting would, whatever else you adjust for. If it's a step on the way to the outcome, or "
      "follows from one or from the outcome, it distorts the effect itself."
    </p>
    <p>
      "A sample that's chosen on the outcome, as in a case-control study, may still give a valid "
      "odds ratio. This page doesn't judge that."
    </p>
    <p>
      "A range isn't one value. If everyone is over 65, they still differ in age. So add a variable "
      "“Over 65”, draw an arrow to it from Age, and mark that one."
    </p>
    <div class="wide-only">
      <shortcuts.Sheet commands={keys.commands}/>
      <p>
        "The arrow keys move the variable that has the focus, or pan if the board itself has it."
      </p>
    </div>
  </dialog.Dialog>
}

// `points_in` says whether the left and the right arrow point at the variable in the middle.
view Lesson(title: Str, middle: Str, points_in: (Bool, Bool), children: view()) {
  <figure>
    <svg viewBox="0 0 180 84" aria-hidden="true">
      <text x="90" y="18" font-weight="600">{middle}</text>
      <text x="34" y="78">"Screens"</text>
      <text x="146" y="78">"Sleep"</text>
      <SmallArrow x={58} degrees={if points_in.0 { -45 } else { 135 }}/>
      <SmallArrow x={122} degrees={if points_in.1 { -135 } else { 45 }}/>
    </svg>
    <figcaption><h3>{title}</h3>children()</figcaption>
  </figure>
}

view SmallArrow(x: Int, degrees: Int) {
  <path d="M-21,0 H21 M13,-5 L21,0 L13,5" transform="translate({x} 44) rotate({degrees})"/>
}
