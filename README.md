# What to Adjust For

This page helps you to design a study. You draw what you think causes what, and it finds the paths that could make a cause and an outcome go together falsely. It suggests small sets of measured variables to adjust for, and lists independences that your data could test. It runs in the browser, and sends nothing anywhere.

## Try a small study

Run this in the project's folder, and open http://127.0.0.1:8080. You need Stet, and Node 22.15 or later.

    stet run --watch

Suppose that you want to know whether screens shorten sleep, and you can't measure workload. Press "Edit as text", which is the `<>` button at the top. Replace the text with this, and press Apply.

    Screens [exposure]
    Sleep [outcome]
    Workload [latent]
    Screens -> Melatonin -> Sleep
    Age -> Screens
    Age -> Sleep
    Workload -> Screens
    Workload -> Stress -> Sleep

Here `exposure` marks the cause, and `latent` means unmeasured.

1. The page says "2 misleading paths are open". The "Paths" tab shows that they are Screens ← Age → Sleep and Screens ← Workload → Stress → Sleep. Point at one to see it on the diagram.
2. The "What to adjust for" tab suggests one set, Age and Stress. Press "Use", and the page says "No misleading path is open". A chart below shows how far off your estimate would be in a made-up linear world.
3. Now tick Melatonin under "Or try your own". The page warns "You've adjusted for a consequence", since melatonin carries the effect that you're after.

You can also draw. Add a variable with the button or a double click, and drag from the dot at its side to make an arrow. Select a variable to rename, mark or merge it. The "Test the diagram" tab checks the independences against a CSV file. The top bar has Undo, a link to share, and six examples, which are for teaching and have made-up numbers.

## What is proved and what is only tested

It's proved that every suggested set blocks all the misleading paths, has no member to spare, and has no unmeasured variable or consequence of the cause. The verdict, the listed paths and independences, and single edits have proofs too.

What the page shows and what its controls do are only tested, and so are text, saving, links, Undo, arranging, CSV files, the chart and the statistics. So the advice is proved for the diagram that the page holds, and it's only tested that this is the one you drew or typed. The page has only been tried in Chromium, and Stet's pages are experimental.

The next section marks each rule that's proved, and [How it's checked](#how-its-checked) says what the proofs assume.

## Rules and limits

A rule is proved only if it's in a list that says so. The others aren't, and rest on tests.

### The advice

The question is always the total effect of one cause on one outcome. These words have exact meanings, which the proofs use over every path ([blocking.stet](site/src/causal/blocking.stet), [study.stet](site/src/causal/study.stet)).

- A path between the cause and the outcome is *misleading* unless all its arrows point toward the outcome.
- A set *blocks* a path if it has a variable that the path passes through, other than a shared effect. It also does if the path has a shared effect that isn't in the set and leads to nothing in it.
- The *forbidden* variables are the cause, its consequences, the outcome, and the unmeasured and [selection variables](#selection-variables).
- A set is *enough* if it has no forbidden variable, no selection variable distorts the effect, and the set and the selection variables together block every misleading path.

These rules are proved:

- Every suggested set is enough, and would leave a misleading path open without any one of its members. Neither it nor the selection variables block a chain from the cause to the outcome.
- If any set is enough, at least one is suggested. Smaller sets come first, and none is listed twice.
- Unless the list says that it's cut short, every set that's enough is on it, or contains one that is. A list that's cut short leaves out no set that's smaller than its last, unless it has only one.
- A set of your own is approved exactly when it's enough, so using a suggested set always leads to approval. Otherwise the verdict warns first of an adjusted consequence, then of a distorted effect, and then of open paths.
- When no set is enough and the effect isn't distorted, the page gives a misleading path. No selection variable blocks it, and only adjusting for a forbidden variable could.
- Measuring what's advised would make some set enough, and there's such advice whenever measuring could help.

The advice has these limits:

- It isn't proved that the path given for a study with no set is open, or that blocking the others would open it.
- It's only tested that the advice on measuring has every variable that would do by itself, or else a group with none to spare.
- The search for sets stops after 400 tries, and the page then says that others may work. If it has found none by then, it shows one that may be far from the smallest, and doesn't say so. In one diagram of 29 variables that set had 18 members, where 9 would do.
- Adjusting for any consequence of the cause gets a warning, even where it's harmless. The search never tries one, though in a selected sample it can sometimes recover the effect.
- When no set is enough, another design, such as an instrument, may still work.

### Paths

These rules are proved:

- Each listed path is a real one, and is rightly grouped as open, blocked or causal. No open one is counted twice.
- Every path is listed unless the list says that it's cut short. Even then, an open path is listed if there's any, as long as you haven't adjusted for a consequence and the effect isn't distorted.
- The arrows that count as the real effect are just those on a chain from the cause to the outcome.

Shorter paths come first, and each has the reason that it's open or blocked. When a crowded diagram has too many to list, only the listed misleading ones are colored and counted, with "At least", but the verdict is still decided exactly. The page can say that there are too many when it has in fact listed them all.

### Selection variables

A *selection variable* has the same value for everyone in the sample, such as "Stayed in the study". It blocks and opens paths as an adjusted variable does. A range such as "over 65" isn't one value, so it needs its own variable, with an arrow from Age.

It *distorts the effect* if it's on a chain of arrows from the cause to the outcome, or follows from a variable that is, counting the outcome but not the cause. Just being a consequence of the cause gets no warning. So a sample that's chosen on the outcome, as in a case-control study, is said to distort the effect. It may still give a valid odds ratio, which the page doesn't judge.

These rules are proved:

- While the effect is distorted, no set is suggested or approved, and nothing is advised for measuring. Exactly the variables that distort it are named, and each is traced to a variable on a chain.
- The sample is blamed exactly when no set is enough, but one would be if the selection variables were ordinary measured ones.

Where the sample blocks a path or opens a shared effect, it alone is named, even if your adjusting would have done the same. A path that needs one shared effect opened by each is put down to both.

The paths, the independences, the chart's estimates and the made-up data are all within the sample. The last two hold each selection variable at its average.

### Variables and arrows

A variable can have one *mark*, which is cause, outcome, adjusted, unmeasured or selection variable. All the marks but unmeasured count as measured, so an unmeasured variable can't be given another. A name can't be blank, and has up to 40 characters.

These rules are proved:

- No diagram has a circle, a dangling arrow, two causes, two outcomes, more than 40 variables, or two names that differ only in case.
- Drawing or reversing an arrow is refused exactly when it would close a circle, and the diagram is then unchanged.
- Drawing, reversing or deleting an arrow, or setting its strength, changes nothing else. Deleting a variable takes its arrows, and nothing else.
- A new mark replaces the variable's old one, and a new cause or outcome leaves the old one as a measured variable. Nothing else changes. Using a set changes only what's adjusted for.
- An unmeasured variable stays so until you mark it as measured.
- Adding or renaming a variable gives it the name that you typed, with its spaces tidied. Moving one puts it where you asked, rounded and on the board. None of these changes another variable or an arrow.

### Merging

If two variables stand for one thing, select the first, press "Merge into", and pick the second.

These rules are proved:

- A merge is refused exactly when the two have different marks, or a chain through a third variable runs from one to the other, and so would become a circle. The diagram is then unchanged.
- Otherwise the first variable goes. The second keeps its name and place, and has the mark that either had, so a merge with an unmeasured variable leaves an unmeasured one.
- Each other variable has an arrow to the merged one just if it had one to either, and likewise from it. Its strength is the second's if the second had that arrow, and otherwise the first's. An arrow between the two goes, and no other variable or arrow changes.

A refusal names the marks if they differ, and otherwise the chain, and the first variable's controls are then shown again. A cancelled merge changes nothing. A merge doesn't change open data, so the merged variable is matched to a column by its own name.

### Arranging

The page arranges a diagram when you press Arrange, or open text in which any variable has no position. Nothing but arranging moves your variables.

Afterward every arrow points downward, and no variables overlap. With up to 15 variables and 30 arrows, no arrow passes behind a variable, and each has a stretch where a click selects it. Past that limit an arrow may be hidden. So may one after you move, rename, add or connect variables, until you arrange again. Many long names can need so much room that you have to zoom in to read them.

### Text

The text is in DAGitty's notation, though it hasn't been tried against DAGitty itself. Text that's accepted keeps every variable, arrow, role and strength that it gives, and what the page writes reads back the same.

- A name needs quotation marks unless it has only letters, digits, `_`, `.`, apostrophes and inner hyphens. Names that differ only in case are one variable.
- Braces make a group, so `c -> {x y}` draws two arrows. Elsewhere, two names on a line can't have just spaces or commas between them. So `a -> Sleep debt -> b`, `u, v [latent]` and `a -> b c -> d` are refused, with the line and both names.
- A name or a group on its own needs a new line or a semicolon between it and an arrow, so `c -> {x y} z` is refused.
- The arrows are `->`, `<-` and `<->`, and any other is refused. `a <-> b` becomes an unmeasured shared cause. Both of its arrows get the beta's size, and only the one to `b` gets a minus sign.
- A mark is written as a *role*, which is `exposure`, `outcome`, `adjusted`, `latent` or `selected`. The words `cause`, `unmeasured` and `measured` are read too. An arrow's `beta` is its strength, which is rounded to hundredths. Its bend is read and not used.
- Unknown attributes, empty braces and a value for a role are refused. So is a second role, position or beta that disagrees with the first.
- A drawing that's under 40 units across is spread out, unless it has a wider bounding box. A position past ±5000 is moved to the board's edge.
- Text that you've changed is kept until you apply or cancel it. Escape doesn't close it, and the browser asks before a reload.

### Saving, links and Undo

- The browser keeps one diagram, as text, and its tabs share it. A link holds the same text.
- An example or a link asks before it replaces your own work. So does text that you opened before another tab changed the diagram.
- Undo goes back 200 steps, until you reload or another tab saves.
- If the saved text can't be read, the page opens the sleep example with no notice, and the next save moves that text to the key `diagram.unread`. Only another version of the page, or an edit by hand, should cause that.
- If the browser is killed within seconds of its first save, a link that's opened at the restart can give way to your own diagram, also with no notice.

### Independences and data

These rules are proved:

- The independence that's found for a pair of variables follows from the diagram, and adjusts for nothing that could be dropped. It uses only measured variables that aren't selection variables.
- If none is found, no set of those would make the pair independent.

It's only tested that the page lists one for every pair that has any. The diagram may imply more.

- A CSV file can be up to 5 MB of UTF-8, and isn't saved. Made-up data isn't drawn again when the marks change.
- A heading matches a name whatever its case, with `_` or `.` for a space unless that would fit two variables or two headings. A column is skipped unless it has a heading, and holds numbers or just two labels.
- Each test is a partial correlation on the rows that are complete for it. A pair is "Related" if p is under 0.05 divided by the number of tests. A test runs on as few as four rows, where "Related" can easily be chance.
- Such a pair is "Unsure" instead if each of its columns has just two values on those rows, and the counts of the two rarer values multiply to under five times the number of rows, whatever is adjusted for. It counts as tested but not as contradicted, and is listed after the related pairs.

The page takes a file's values as they stand, and warns of none of these:

- Every number is a quantity on a straight line. So sites that are coded 1, 2 and 3, a code such as -99 for missing, or a row of totals can make a true diagram "Related".
- Every row counts as in the sample, even if a selection variable's column varies. Take out the other rows first.
- In a file with semicolons, `1.234` is read as a decimal, so points for thousands give a wrong r.
- Of two labels, the one that sorts later counts as the higher, so `low` and `high` give r the opposite sign. `Yes` and `yes` are two labels.

### Keys and phones

- Enter selects, and the arrow keys move a variable or pan the board, whichever has the focus.
- Delete and Backspace remove what's selected, and not what has the focus, even from a checkbox or an open menu. Undo brings it back.
- Selecting a variable or an arrow scrolls the page just far enough to show the board and all the controls. On a phone, that can lose your place in the findings.

### Hebrew and Arabic names

In a path, an arrow's label and a refusal, names run from left to right in any script, and each reads in its own direction. A refusal has invisible marks round such a name for that, but the name itself, the saved text and links don't.

In the field of "Edit as text", a line between two such names runs from right to left. The browser turns its `->` round with it, so it still points from the cause to the effect, but a name that mixes directions can look split.

## How it's checked

The proofs hold for every diagram, as long as the calculation finishes. They take as given the definitions above, Stet's comparison of Unicode names, and the short helpers that the claims share with the code, such as `has_arrow`, `is_shared_effect` and `on_board`.

The compiler checks that the page's code can't make a request or load an address ([package.stet](package.stet)). That doesn't cover its style sheets.

Four things are checked on every call. A new arrow joins variables that exist, a reversed arrow exists, a merge is of two different variables that exist, and a variable that's given another mark isn't unmeasured.

The main tests work like this:

- The searches are compared with a slow model that tries every path and subset of small random diagrams, with many different limits on their tries. Only that shows that they end, and that a small diagram's lists aren't cut short.
- The board, verdict, sets, paths, reasons and independences are read back from the page and compared with that model. The diagrams are random ones of seven variables, with and without selection, and after random edits and merges ([drawn.tests](site/src/drawn.tests)).
- In random linear worlds, adjusting for each suggested set recovers the real effect, within a selected sample too. That checks the proofs' definitions from outside.
- Arranged diagrams are measured as the board draws them ([layout.tests](site/src/diagram/layout.tests)). Within its limit, the search checks its own answer on every call. If it fails, it uses a ring that's tested with every arrow between 15 of the largest names.
- Paths and labels in Hebrew and Arabic are measured on the screen, but a refusal is only checked for its marks. Phones are only emulated.

## The code

    stet prove      # proves the claims
    stet test       # runs the tests, which need Chromium
    stet release    # writes the site to site/dist

In site/src, these four folders have no vars or views:

- causal/ has the rules of the advice, with their lemmas in causal/proofs/.
- diagram/ has the drawn diagram, its shapes and layout, and the proofs that join its edits to the advice.
- notation/ reads and writes text.
- numbers/ has the statistics.

The page's two halves are in board/ and panel/. In the code, what you've clicked is *active*, and *selected* means a selection variable. The steps that tests share are in the files whose names end in helpers.tests.
