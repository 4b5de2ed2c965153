# Reviews

## 2027-01-08, at 1ae627d, after "Merge two variables"

I found one bug, in the phone's layout. I found no wrong set, verdict or merge, and no lost work.

### What I tried

All of it was on the built page, in Chromium. The phones were emulated.

- 300 random diagrams of 5 to 9 variables, with every kind of mark, and 233 merges by mouse, 91 of them refused. The sets, verdicts, independences, merged arrows and strengths, and Undo all agreed with a brute-force model of my own.
- Merging with double clicks, a double click on Cancel, a half-typed name, and Undo part way through.
- Odd names through a reload and a link, mistyped and repeated text, full storage, and coming Back to a page that another tab had changed.
- CSV files with a byte-order mark, tabs, semicolons, stray quotes and empty rows.
- The largest inputs. Advice for 40 variables and up to 780 arrows takes under a second. Testing about 700 independences on a 4.8 MB file takes 42 to 56 seconds, with a progress bar.

### Bug

1. **On a phone, a variable's controls can all be out of view.**
   - Input: open the sleep example at 390 × 664, scroll down just far enough to see both suggested sets (248 px), and tap Age. The diagram is still at the top of the screen. Or hold the phone sideways (667 × 375, 844 × 390 or 915 × 412), and tap Caffeine without scrolling.
   - Right answer: the controls are shown. The ticket says that on a phone "all of a variable's controls should still be in view without scrolling".
   - What it did: upright, the variable got its ring, and all nine controls were hidden behind the diagram, with nothing to say that they were there. Scrolling just to the first set (176 px) hid the name, "Draw an arrow", "Merge into" and Delete. Sideways, none of the nine was whole on the screen, and at 667 × 375 none showed at all. Upright and unscrolled, all were in view at the five sizes that I tried.

### For the owner to decide

These follow from choices that README.md gives or implies, so I haven't counted them as bugs. Each could hurt a user, and the worst come first.

1. **Should text like this be refused?** Each of these is accepted, and gives advice for a diagram that she didn't mean. The only hints are the counts and the drawing.
   - `x [exposure]; y [outcome]; x -> y; u -> {x y}`, and then `u, v [latent]`. Only v becomes unmeasured, and the page suggests u.
   - `x [exposure]; x -> y`, and then `c -> x, y [outcome]`. No arrow goes from c to y, and the verdict is "No misleading path is open". Without `[outcome]`, such a line is refused. `Age -> Sleep length [outcome]` gets through in the same way, and makes "length" the outcome.
   - `x [exposure]; y [outcome]; x -> y; Age -> x; Age -> Sleep debt -> y` also gets "No misleading path is open".
2. **Should a test on rare yes/no columns carry a warning?** With ten unrelated variables, 300 rows and 3% "yes" in each column, 25 of 60 random files "contradicted" the true diagram. With columns of numbers it was 2 of 60, as the 0.05 intends. For a small case, take `a; b` and 100 rows, with three "yes" in each column and one row that has both. The page says "Related r = +0.31", though chance gives such an overlap 9% of the time. README.md only warns of very few rows.
3. **Should the page notice rows from outside the sample?** Take `x -> s -> c; s [selected]`, and a file whose s column has both yes and no, as a trial's file would if it kept those who dropped out. With (x, c) of (1,1), (1,2), (2,1), (2,2) for no, and 4 more in each for yes, it says "Related r = +0.94", and doesn't mention that s varies. The yes rows alone give "Fits r = 0.00".
4. **Should a semicolon file with points for thousands be refused?** For `a; b`, the rows `800;1`, `900;2`, `950;3`, `1.000;4`, `1.100;5` and `1.200;6` give r = −0.84, with no warning. It should be +0.99.
5. **Is one large set good enough when the search is cut short?** Take `x -> y` and nine copies of `c -> {a b} -> x; c -> y`. The one suggestion has all 18 a's and b's, "with nothing to spare", though the nine c's would do. The page says that others may work, but not that they may be smaller, and the brief asks for small sets.
6. **Should "No set of measured variables is enough" say that consequences weren't tried?** Take `x [exposure]; y [outcome]; x -> y; x -> m -> s; u -> {s y}; u [latent]; s [selected]`. Ticking m, which is measured, makes the page's own chart match the real effect, at +0.41. The brief forbids suggesting m, but she may give up a study that would work.
7. **Should she be told when the saved diagram can't be read?** The sleep example opens with no notice. I could only cause that by editing the storage by hand.

Two smaller things. With a variable selected and the "New or example" menu open, Backspace deletes the variable, though Undo brings it back. And the page can say "There are too many paths to list them all" when it has listed the only two, as when seven causes of x are all joined to each other, and none has another way to y.
