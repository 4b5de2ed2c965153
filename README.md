# What to Adjust For

A causal diagram for designing a study. Draw what you think causes what, and the page finds the paths that could mislead you, suggests small sets of measured variables that block them, and lists independences that your data could test. It runs in the browser, and sends nothing anywhere.

It's written in Stet, whose pages are experimental. It has only been tried in Chromium.

    stet run --watch    # serves it at http://127.0.0.1:8080
    stet prove          # proves its claims
    stet test           # runs its tests, which need Node 22.15 and Chromium
    stet release        # writes the site to site/dist

## Using it

- **Draw.** Add a variable with the button or a double click, and drag from the dot at its side to draw an arrow. Select one to rename it, or to mark it as the cause, the outcome, unmeasured or a selection variable. If two variables stand for one thing, select one, press "Merge into" and pick the other. With the keyboard, Enter selects, and the arrow keys move a variable or pan the board, whichever has the focus.
- **What to adjust for** has the suggested sets. Use one, or tick your own, and see which paths open and close. If no set will do, it says whether the sample is to blame, and what else you'd have to measure, where that would help. A chart shows how far off your estimate would be in a made-up linear world.
- **Paths** says why each path is open or blocked. Point at one to see it on the diagram.
- **Test the diagram** lists the independences, and can check them against a CSV file.
- The top bar has Undo, six examples, a link to share, and the diagram as text in DAGitty's notation.

## Its rules

A path between the cause and the outcome is *misleading* unless all its arrows point toward the outcome. A set *blocks* a path if it has a variable that the path passes through, other than a shared effect, or if the path has a shared effect that isn't in the set and leads to nothing in it. The claims use these definitions as they stand, over every path ([blocking.stet](site/src/causal/blocking.stet), [study.stet](site/src/causal/study.stet)).

A *selection variable* has the same value for everyone in the sample. It blocks and opens paths as an adjusted one does, and is never suggested. It *distorts the effect* if it's on a chain of arrows from the cause to the outcome, or follows from a variable that is, counting the outcome but not the cause. A set is *enough* if no selection variable distorts the effect, the set and the selection variables together block every misleading path, and the set has none of the *forbidden* variables: the cause, its consequences, the outcome, and the unmeasured and selection variables. The chart's estimates, the independences and the made-up data are all within the sample.

*Merging* one variable into another removes the first. The second keeps its name and place, and takes over the first's arrows with their directions and strengths. Where both had an arrow to the same variable, or from it, the second's is kept, and an arrow between the two goes. The *marks* are cause, outcome, adjusted, unmeasured and selection variable, and the merged variable has whichever either had. A merge is refused if their marks differ, or else if it would close a circle. One that's refused or cancelled changes nothing.

**Proved,** for every diagram, as long as the calculation finishes:

*The advice*

- Every suggested set, together with the selection variables, blocks all the misleading paths, and would leave one open without any one of its members. Neither the set nor the selection variables block a chain from the cause to the outcome.
- No suggested set has an unmeasured variable, a selection variable, the cause, the outcome or a consequence of the cause.
- If any set is enough, at least one is suggested.
- While a selection variable distorts the effect, no set is suggested or approved, and nothing is advised for measuring. Exactly the variables that distort it are named, and each is traced to a variable on a chain.
- The sample is blamed exactly when no set is enough, but one would be with the selection marks removed.
- Smaller sets come first, and none is listed twice. Unless the list says that it's cut short, every set that's enough is on it, or contains one that is.
- A list that's cut short leaves out no set that's smaller than its last, unless it has only one. That one may be far from the smallest.
- When no set is enough and the effect isn't distorted, the path that's given is a misleading one. No selection variable blocks it, and only a forbidden variable could be adjusted for to block it. It isn't proved that this path is open, or that blocking the others would open it.
- Measuring what's advised would make some set enough, and there's such advice whenever measuring could help.
- A set of your own is approved exactly when it's enough. If it isn't, the verdict gives the first of these that's true: it has consequences of the cause, selection distorts the effect, or a misleading path is open. Using a suggested set always leads to approval.

*The paths and independences*

- Each listed path is a real one, and is rightly grouped as open, blocked or causal within the sample. No open one is counted twice, and every path is listed unless the list says that it's cut short. Even then, an open path is listed if there's any, as long as you haven't adjusted for a consequence and the effect isn't distorted.
- The arrows that count as the real effect are just those on a chain from the cause to the outcome.
- The independence that's found for a pair of variables follows from the diagram within the sample, and adjusts for nothing that could be dropped. It uses only measured variables that aren't selection variables. If none is found, no set of those would make the pair independent. That the page lists one for every pair that has one is only tested.

*The edits*

- An arrow is refused exactly when it would close a circle, and so is reversing one. The diagram is then unchanged.
- No diagram has a circle, a dangling arrow, two causes, two outcomes, more than 40 variables, or two names that differ only in case.
- An unmeasured variable stays so until you mark it as measured, and merging it with another leaves an unmeasured one.
- Drawing, reversing or deleting an arrow, or setting its strength, changes nothing else. Deleting a variable takes its arrows, and nothing else.
- Giving a variable a mark replaces the one that it had, and a new cause or outcome leaves the old one as a measured variable. Nothing else changes. Using a set changes only what's adjusted for.
- Adding or renaming a variable gives it the name that you typed, tidied. Moving one puts it where you asked, rounded and on the board. None of these changes another variable or an arrow.
- A merge is refused exactly when the two have different marks, or a chain runs from one to the other through a third variable. The diagram is then unchanged.
- Otherwise the first variable goes, and the second keeps its name and place, and has the mark that either had, if any. Each other variable has an arrow to the merged one just if it had one to either, and likewise from it. Its strength is the second's if the second had that arrow, and otherwise the first's. No other variable changes, and nor does any arrow between others.

The proofs cover the calculations and the single edits above, and not the page that calls them. Nor do they cover reading or writing text, which is also how a diagram is saved and linked. So the advice is proved for the diagram that the page holds, and it's only tested that this is the one you drew or typed. The proofs take as given the definitions above, the short helpers that the claims share with the code, such as `has_arrow`, `is_shared_effect` and `on_board`, and Stet's comparison of Unicode names.

**Checked by the compiler:** the page's code can't make a request or load an address ([package.stet](package.stet)). That doesn't cover its style sheets.

**Checked at run time:** a new arrow joins variables that exist, an arrow that's reversed exists, a merge is of two different variables that exist, and a variable that's made the cause, the outcome, adjusted or a selection variable isn't unmeasured.

**Only tested:**

- That the searches end, that a small diagram's lists aren't cut short, and that shorter paths come first. The searches are compared with a slow model that tries every path and subset of small random diagrams, with many different limits on their tries.
- That the advice on what to measure has every variable that would do by itself, or else a group with none to spare.
- All that the page shows, and all that its controls do, including the loop that goes through the pairs, and whether a path is put down to the sample or to your adjusting. For random diagrams of seven variables, with and without selection, and after random edits and merges, the board, verdict, sets, paths, reasons and independences are read back and compared with the slow model ([drawn.tests](site/src/drawn.tests)).
- That two names which run together are refused, that text which is accepted keeps every variable, arrow, role and strength that it gives, and that what's written reads back the same. The notation hasn't been tried against DAGitty itself.
- Arranging. Within its limit, the search checks its own answer on every call, and otherwise falls back on a ring that's tested with every arrow between 15 of the largest names. Random diagrams are measured as the board draws them ([layout.tests](site/src/diagram/layout.tests)).
- That names run from left to right in Hebrew and Arabic, and that the controls are in view on a phone, which was only emulated. Paths and labels are measured on the screen, but a refusal is only checked for its marks.
- Links, CSV, Undo and what's saved. How a name is tidied and which are refused, where a new variable is put, and the circle, chain or marks that a refusal names. That a cancelled merge changes nothing.
- The chart, the made-up data and the statistics, including which pairs are "Unsure". One test checks the proofs' definitions from outside: in random linear worlds, adjusting for each suggested set recovers the real effect, within a selected sample too.

## Choices and limits

- The question is always the total effect of one cause on one outcome, and those two count as measured, so an unmeasured variable can't be made either. Adjusting for any consequence of the cause gets a warning, even where it happens to be harmless. "No set is enough" is only about adjustment: another design, such as an instrument, may still work. Nor does it try the cause's consequences, though with selection, adjusting for one can sometimes recover the effect.
- A sample that's chosen on the outcome, as in a case-control study, is said to distort the effect. It may still give a valid odds ratio, which the page doesn't judge.
- A selection variable counts as measured, so an unmeasured one can't be made one. It may be a consequence of the cause, which alone gets no warning. The verdict warns first of an adjusted consequence, then of a distorted effect, and then of open paths.
- Where the choice of sample blocks a path or opens a shared effect, it alone is named, even if your adjusting would have done the same. A path that needs one shared effect opened by each is put down to both. The sample is "to blame" if no set is enough, but one would be if the selection variables were ordinary measured ones.
- Selection means one value for everyone, so a range such as "over 65" needs its own variable, with an arrow from Age. In the chart and the made-up data, each selection variable is held at its average. Data that has been made up isn't drawn again when the marks change.
- After a refused merge, the first variable's controls are shown again. A merge doesn't change open data, so the merged variable is matched to a column by its own name.
- A diagram has up to 40 variables. Their names have up to 40 characters, and must differ by more than case.
- After Arrange, or text in which a variable has no position, every arrow points downward and no variables overlap. With up to 15 variables and 30 arrows, no arrow passes behind a variable, and each has a stretch where a click selects it. Past that limit an arrow may be hidden, and so may one after you move, rename, add or connect variables, until you arrange again. Nothing but arranging moves your variables. Many long names can need so much room that you have to zoom in to read them.
- In a path, an arrow's label and a refusal, names run from left to right in any script, and each reads in its own direction. A refusal has invisible marks round such a name for that, but the name itself, the saved text and links don't.
- In the field of "Edit as text", a line between two Hebrew or Arabic names runs from right to left. The browser turns its `->` round with it, so it still points from the cause to the effect, but a name that mixes directions can look split.
- Selecting a variable or an arrow scrolls the page just far enough to show the board and all the controls. On a phone, that can lose your place in the findings.
- A crowded diagram can have too many sets or paths to list. The page then lists some, and says so. Only the listed misleading paths are colored and counted, with "At least", but the verdict is still decided exactly. It can say that there are too many paths when it has in fact listed them all.
- The search for sets stops after 400 tries. If it has found nothing by then, the page shows one set that's enough and has nothing to spare, but may be far from the smallest. In one diagram of 29 variables it had 18 members, where 9 would do. The page says that others may work, but not that they may be smaller.
- One independence is listed for each pair that has any, though the diagram may imply more.
- Delete and Backspace remove what's selected, and not what has the focus, even from a checkbox or an open menu. Undo brings it back.
- The browser keeps one diagram, which its tabs share. An example or a link asks before it replaces your own work, and so does text that you opened before another tab changed the diagram. Undo goes back 200 steps, until you reload or another tab saves.
- If the saved text can't be read, the page opens the sleep example with no notice, and the next save moves that text to the key `diagram.unread`. Only another version of the page, or an edit by hand, should cause that. If the browser is killed within seconds of its first save, a link that's opened at the restart can give way to your own diagram, also with no notice.
- Text that you've changed is kept until you apply or cancel it. Escape doesn't close it, and the browser asks before a reload.
- In text, a selection variable is `[selected]`, and `a <-> b` becomes an unmeasured shared cause. Both of its arrows get the beta's size, and only the one to `b` gets a minus sign. Any other arrow than that, `->` and `<-` is refused, as are unknown attributes, empty braces, a value for a role, and a second role, position or beta that disagrees with the first. An arrow's bend is read and not used, and a beta is rounded to hundredths. A drawing that's under 40 units across is spread out, unless it has a wider bounding box, and a position past ±5000 is moved to the board's edge.
- A name in text needs quotation marks unless it's only letters, digits, `_`, `.`, apostrophes and inner hyphens. Two names on a line can't have just spaces or commas between them, unless they're in a group's braces, as in `c -> {x y}`, which draws two arrows. So `a -> Sleep debt -> b`, `u, v [latent]` and `a -> b c -> d` are refused, and the message gives the line and both names. A name or a group on its own also needs a new line or a semicolon between it and an arrow, so `c -> {x y} z` is refused. Names that differ only in case are one variable.
- A CSV file can be up to 5 MB of UTF-8, and isn't saved. A heading matches a name whatever its case, with `_` or `.` for a space unless that would fit two variables or two headings. A column is skipped unless it has a heading, and holds numbers or just two labels. Each test is a partial correlation on the rows that are complete for it, and a pair is "Related" if p is under 0.05 divided by the number of tests. It's "Unsure" instead if each of its columns has just two values on those rows, and the counts of the two rarer values multiply to under five times the number of rows, whatever is adjusted for. An unsure pair counts as tested but not as contradicted, and is listed after the related ones. A test runs on as few as four rows, where "Related" can easily be chance.
- The page takes a file's values as they stand, and warns of none of these:
  - Every number is a quantity on a straight line. So sites that are coded 1, 2 and 3, a code such as -99 for missing, or a row of totals can make a true diagram "Related".
  - Every row counts as in the sample, even if a selection variable's column varies. Take out the other rows first.
  - With semicolons, `1.234` is read as a decimal, so points for thousands give a wrong r.
  - Of two labels, the one that sorts later counts as the higher, so `low` and `high` give r the opposite sign. `Yes` and `yes` are two labels.
- The examples are for teaching, and their numbers are made up.

## The code

In site/src, causal/ has the rules, with their lemmas in causal/proofs/. diagram/ has the drawn diagram, its shapes, its layout, its notation and the proofs that join its edits to the advice, and numbers/ has the statistics. None of those has vars or views. board/ and panel/ are the two halves of the page.

It uses Stet's look, icons, panes, gestures, undo, data table, code field, uploads, dialogs, toasts, tabs, menus, tooltips and shortcuts. These parts were left:

- `Zoomable` is for a picture that has edges, and takes the double click. The board has no edges, so it uses extra/gestures with that package's buttons.
- `MultiSelect` hides what isn't chosen. Trying one variable after another is the point of "Or try your own", so that has plain checkboxes.
- `Panes` isn't used on a phone, where it left both halves too small.
