# Reviews

## 2027-01-08, at 1ae627d, after "Merge two variables"

I found one bug, in the phone's layout. I found no wrong set, verdict or merge, and no lost work.

### What I tried

All of it was on the built page, in Chromium. The phones were emulated.

- 300 random diagrams of 5 to 9 variables, with every kind of mark, and 233 merges by mouse, 91 of them refused. The sets, verdicts, independences, merged arrows and strengths, and Undo all agreed with a brute-force model of my own.
- Merging with double clicks, a double click on Cancel, a half-typed name, and Undo part way through.
- Odd names through a reload and a link, mistyped and repeated text, full storage, and coming Back to a page that another tab had changed.
- CSV files with a byte-order mark, tabs, semicolons, stray quotes and empty rows.
- The largest inputs. Advice for 40 variables and up to 780 arrows takes under a second. Testing about 700 independences on a 4.8 MB file takes 42 to 56 seconds, with a progress bar.

### Bug

1. **On a phone, a variable's controls can all be out of view.**
   - Input: open the sleep example at 390 × 664, scroll down just far enough to see both suggested sets (248 px), and tap Age. The diagram is still at the top of the screen. Or hold the phone sideways (667 × 375, 844 × 390 or 915 × 412), and tap Caffeine without scrolling.
   - Right answer: the controls are shown. The ticket says that on a phone "all of a variable's controls should still be in view without scrolling".
   - What it did: upright, the variable got its ring, and all nine controls were hidden behind the diagram, with nothing to say that they were there. Scrolling just to the first set (176 px) hid the name, "Draw an arrow", "Merge into" and Delete. Sideways, none of the nine was whole on the screen, and at 667 × 375 none showed at all. Upright and unscrolled, all were in view at the five sizes that I tried.

### For the owner to decide

These follow from choices that README.md gives or implies, so I haven't counted them as bugs. Each could hurt a user, and the worst come first.

1. **Should text like this be refused?** Each of these is accepted, and gives advice for a diagram that she didn't mean. The only hints are the counts and the drawing.
   - `x [exposure]; y [outcome]; x -> y; u -> {x y}`, and then `u, v [latent]`. Only v becomes unmeasured, and the page suggests u.
   - `x [exposure]; x -> y`, and then `c -> x, y [outcome]`. No arrow goes from c to y, and the verdict is "No misleading path is open". Without `[outcome]`, such a line is refused. `Age -> Sleep length [outcome]` gets through in the same way, and makes "length" the outcome.
   - `x [exposure]; y [outcome]; x -> y; Age -> x; Age -> Sleep debt -> y` also gets "No misleading path is open".
2. **Should a test on rare yes/no columns carry a warning?** With ten unrelated variables, 300 rows and 3% "yes" in each column, 25 of 60 random files "contradicted" the true diagram. With columns of numbers it was 2 of 60, as the 0.05 intends. For a small case, take `a; b` and 100 rows, with three "yes" in each column and one row that has both. The page says "Related r = +0.31", though chance gives such an overlap 9% of the time. README.md only warns of very few rows.
3. **Should the page notice rows from outside the sample?** Take `x -> s -> c; s [selected]`, and a file whose s column has both yes and no, as a trial's file would if it kept those who dropped out. With (x, c) of (1,1), (1,2), (2,1), (2,2) for no, and 4 more in each for yes, it says "Related r = +0.94", and doesn't mention that s varies. The yes rows alone give "Fits r = 0.00".
4. **Should a semicolon file with points for thousands be refused?** For `a; b`, the rows `800;1`, `900;2`, `950;3`, `1.000;4`, `1.100;5` and `1.200;6` give r = −0.84, with no warning. It should be +0.99.
5. **Is one large set good enough when the search is cut short?** Take `x -> y` and nine copies of `c -> {a b} -> x; c -> y`. The one suggestion has all 18 a's and b's, "with nothing to spare", though the nine c's would do. The page says that others may work, but not that they may be smaller, and the brief asks for small sets.
6. **Should "No set of measured variables is enough" say that consequences weren't tried?** Take `x [exposure]; y [outcome]; x -> y; x -> m -> s; u -> {s y}; u [latent]; s [selected]`. Ticking m, which is measured, makes the page's own chart match the real effect, at +0.41. The brief forbids suggesting m, but she may give up a study that would work.
7. **Should she be told when the saved diagram can't be read?** The sleep example opens with no notice. I could only cause that by editing the storage by hand.

Two smaller things. With a variable selected and the "New or example" menu open, Backspace deletes the variable, though Undo brings it back. And the page can say "There are too many paths to list them all" when it has listed the only two, as when seven causes of x are all joined to each other, and none has another way to y.

## 2027-01-08, at c63bbdf, a second look

The code is the same as in the review above, so its bug and questions still stand. I found two more bugs, and in both the page shows arrows that aren't the diagram's. I found no panic and no lost work.

### What I tried

I looked at what's drawn on the screen, and at what the first review left. All of it was on the built page, in Chromium, and touch was emulated.

- Arrange on two examples and on 60 random diagrams, long names, and names in Hebrew and Arabic.
- About 3,000 random steps by mouse and keys, and over 2,000 by touch. They included keys pressed during a drag, a second finger, and turning the phone. After every 60, a second tab showed the same diagram, and Undo and Redo went to the start and back.
- 300 random studies that no set can save, against a model of my own, since README.md names a gap there. The note under the path always agreed with whether it was open, though only three were closed. The chart's three numbers were right in all 300, with random strengths and adjusting.
- Killing the browser half a second after an edit, which kept the edit, and blocked storage, which gets a notice.
- About 30 CSV files, with labels, codes, a repeated heading, a last row cut short, and up to 100,000 columns (4 seconds). Made-up data fits all six examples.
- Dragging among 40 variables and 780 arrows, which takes under 0.1 seconds a move.

### Bugs

1. **The page's own layout can hide an arrow, and show one that doesn't exist.**
   - Input: apply this text, or press Arrange on it: `Screens [exposure]; Sleep [outcome]; Age -> Screens -> {Melatonin Bedtime} -> Sleep; Age -> Sleep`.
   - Right answer: the board shows an arrow from Age to Sleep, and none from Screens to Sleep. The drawing is how she checks her assumptions, and the help says that the strongest are the arrows that she leaves out.
   - What it did: Age → Sleep lay exactly on Age → Screens, went behind Screens, and came out below it. So the board seemed to have a direct arrow from the cause to the outcome, colored as misleading, and Age seemed to affect only Screens. Clicking the arrow from Age to Screens selected Age → Sleep, and Delete removed that one. Only the label under the board showed it.
   - It's common. In 8 of 60 random diagrams of 5 to 10 variables, some arrow was so covered that I found no point where it could be clicked. After Arrange in the warm-up example, Contact sport → Balance in game seems to come out of Warming up.
2. **With names in Hebrew or Arabic, the arrows in a path point the wrong way.**
   - Input: apply this text, which says that age (גיל) affects screens (מסך) and sleep (שינה), and open Paths.

     ```
     מסך [exposure]
     שינה [outcome]
     גיל -> מסך
     גיל -> שינה
     מסך -> שינה
     ```

   - Right answer: with the names put in English, screens ← age → sleep, and screens → sleep, as on the board. README.md allows any name of up to 40 characters.
   - What it did: from left to right, the screen had sleep → age ← screens, and sleep → screens. So a shared cause is shown as a shared effect, a shared effect as a shared cause, and the outcome as causing the cause. The label beside an arrow's Reverse button is backward too, so she may reverse an arrow that was right. So is the circle in a refusal. The board and the advice are right, and so is the text that a test reads back, so it takes a picture to see it.

### For the owner to decide

1. **Should the page say that "Related" can be wrong when a column isn't a straight-line quantity?** It says that "the diagram lacks something, or an arrow points the wrong way", and its note on straight lines warns only that passing proves nothing.
   - Take `site -> {a b}`, with site coded 1, 2 and 3. Give each site the rows (1,1), (1,2), (2,1) and (2,2), and add 4 to both values at site 2. The two are unrelated at every site, but the page says "Related r = +0.93" after adjusting for site. With the sites as three words, the column would be skipped with a warning.
   - Take `a; b`, and 25 copies of those four rows, which gives "Fits r = 0.00". One more row of `-99,-99`, a common code for missing, or a row of totals, gives "Related r = +1.00".
2. **Should the page say which of two labels it counts as the higher?** Take `Stress; Caffeine`, with Caffeine at 1, 2, 1, 2 where Stress is `low`, and 5, 6, 5, 6 where it's `high`. The page says "Related r = −0.97", though more stress goes with more caffeine. With 0 and 1 it says +0.97. A column of just `Yes` and `yes` counts as two labels too.
3. **Should Delete act on the variable that has the focus?** In the sleep example, select Age, press Tab to reach Stress, and press Delete. Age goes. Backspace on a checkbox in the findings also deletes whatever is selected. Undo brings it back.

Two smaller things. Arrange overlaps long names, such as `baseline_systolic_blood_pressure` beside `highest_parental_education_level`, and hides their ends. And if the browser is killed within a few seconds of its first save, a link that's opened at the restart shows for a moment, and then gives way to her own diagram with no question or notice.
