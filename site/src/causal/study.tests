import random
import ./helpers { confounded_dag, dag_of, id, ids, random_dag }
import ./model

fn study_of(arrows: Str, measured: Str, selected: Str = "") -> Study {
  Study {
    graph: dag_of(arrows),
    cause: id("x"),
    outcome: id("y"),
    measured: ids("xy{measured}{selected}"),
    selected: ids(selected),
  }
}

fn all_of(sets: [Str]) -> Advice {
  :adjust_for(Listing { sets: sets.map(ids), is_complete: true })
}

test "a shared cause is suggested, and a mediator or a shared effect isn't" {
  expect study_of("cx cy xm my xe ye", "cme").advise() == all_of(["c"])
}

test "a path that's blocked by a shared effect is left alone" {
  study = study_of("ax am bm by xy", "m")
  expect study.advise() == all_of([""])
  expect study.approves([]) and not study.approves(ids("m"))
}

test "smaller sets come first" {
  expect study_of("ax bx ca cb cy xy", "abc").advise() == all_of(["c", "ab"])
}

test "a consequence isn't suggested even where it's all that would block a path" {
  study = study_of("ux um xm my", "m")
  expect study.advise() == :impossible(ids("xumy")) and not study.approves(ids("m"))
}

test "the advice says what else to measure" {
  expect study_of("ux vu vy wy", "").worth_measuring(ids("uvw")) == [ids("u"), ids("v")]
  expect study_of("ux uy vx vy wy", "").worth_measuring(ids("uvw")) == [ids("uv")]
  expect study_of("yx ux uy", "").worth_measuring(ids("u")) == []
}

test "a search that's cut short still has a set, and says that there may be others" {
  advice = study_of("ax ay bx by cx cy", "abc").advise(max_tries: 2)
  expect advice == :adjust_for(Listing { sets: [ids("abc")], is_complete: false })
}

test "the suggestions are all the model's minimal sets" (seed: u32) {
  var rng = random.new(seed)
  graph = random_dag(edit rng, 7)
  others = ids("cdefg").filter(_ => rng.chance(0.8))
  misleading = model.misleading_paths(graph, 0, 1)
  minimal = model.minimal_sets(graph, 0, 1, others)
  study = Study { graph, cause: 0, outcome: 1, measured: ids("ab") + others }
  match study.advise() {
    :adjust_for(listing) => expect listing.is_complete and listing.sets.sorted() == minimal.sorted()
    :impossible(path) => expect minimal.is_empty() and misleading.has(path)
    :distorted(_) => panic("nothing is selected")
  }
}

test "wherever the tries run out, a list says so, and has the smallest sets" (seed: u32) {
  var rng = random.new(seed)
  graph = confounded_dag(edit rng, 9)
  study = Study { graph, cause: 0, outcome: 1, measured: ids("ihgfedcba") }
  minimal = model.minimal_sets(graph, 0, 1, ids("cdefghi"))

  // Seven variables have 128 subsets, so that many tries are always enough.
  for max_tries in 0..=128 {
    :adjust_for(listing) = study.advise(max_tries: max_tries) else panic("all of them are measured")
    sets = listing.sets.map(set => set.sorted())
    expect not sets.is_empty() and sets.all(set => minimal.has(set))
    expect sets == sets.sorted_by(set => set.size)
    if listing.is_complete {
      expect sets.sorted() == minimal.sorted()
      return
    }

    left_out = minimal.filter(set => not sets.has(set))
    expect sets.size == 1 or left_out.all(set => set.size >= sets[sets.size - 1].size)
  }

  panic("the list was never whole")
}

// Each back door is a chain of its own, so a minimal set is one variable from each.
fn study_of_doors(lengths: [Int]) -> Study {
  var graph = dag_of("ab"), next: Id = 2
  for length in lengths {
    graph.add(dag.Arrow { from: next, to: 0 })
    for i in 1..=length {
      graph.add(dag.Arrow { from: next, to: if i == length { 1 } else { next + 1 } })
      next += 1
    }
  }

  Study { graph, cause: 0, outcome: 1, measured: List.filled_by(Int(next), i => Id(i)) }
}

fn count_of(study: Study) -> (Int, Bool) {
  :adjust_for(listing) = study.advise() else panic("all of them are measured")
  (Set.of(listing.sets).size, listing.is_complete)
}

// The shortest door is blocked first, so doors of 19 and 20 take 1 + 19 + 380 tries, which is all
// there are, and doors of 16 and 24 would take one more. Eight doors of 2 take 255 before any set.
test "the usual limit falls at 400 tries" {
  expect count_of(study_of_doors([19, 20])) == (380, true)
  expect count_of(study_of_doors([16, 24])) == (383, false)
  expect count_of(study_of_doors([2, 2, 2, 2, 2, 2, 2])) == (128, true)
  expect count_of(study_of_doors([2, 2, 2, 2, 2, 2, 2, 2])) == (145, false)
  expect count_of(study_of_doors([2, 2, 2, 2, 2, 2, 2, 2, 2])) == (1, false)
}

test "what's worth measuring is each variable that would do, or a group with none to spare" (
  seed: u32,
) {
  var rng = random.new(seed)
  graph = confounded_dag(edit rng, 8)
  measured = ids("cdefgh").filter(_ => rng.chance(0.3))
  unmeasured = ids("cdefgh").filter(id => not measured.has(id))
  if not model.minimal_sets(graph, 0, 1, measured).is_empty() { return }
  remedies = model.remedies(graph, 0, 1, measured, unmeasured)
  alone = remedies.filter(group => group.size == 1)
  advised = Study { graph, cause: 0, outcome: 1, measured }.worth_measuring(unmeasured)
  if alone.is_empty() {
    expect advised.size == 1 and remedies.has(advised[0])
  } else {
    expect advised == alone
  }
}

test "selecting on a consequence of the cause can open a path that leaves along an arrow" {
  study = study_of("xy xs ls ly", "l", selected: "s")
  expect study.advise() == all_of(["l"]) and study.judge([]) == :leaves_paths_open
  expect study.approves(ids("l")) and not study.approves(ids("ls"))
  expect study_of("xy xs", "", selected: "s").advise() == all_of([""])
  expect study_of("xy xs", "", selected: "s").judge([]) == :sound
}

test "a consequence isn't suggested for a path that selection has opened" {
  study = study_of("xy xd ds ls ly", "d", selected: "s")
  expect study.advise() == :impossible(ids("xdsly")) and study.is_sample_to_blame()
  expect study.worth_measuring(ids("l")) == [ids("l")]
}

test "selecting on what carries the effect, or follows from that, leaves no set that's enough" {
  (arrows, selected, source) =
    each(("xm my ms", "s", "m"), ("xm my ys", "s", "y"), ("xm my", "m", "m"))
  study = study_of(arrows, "", selected: selected)
  found = [Distortion { selected: id(selected), source: id(source) }].list()
  expect study.advise() == :distorted(found) and study.judge([]) == :distorted(found)
  expect study.is_sample_to_blame() and study.worth_measuring(ids("u")) == []
}

expect study_of("ys", "", selected: "s").judge([]) == :sound
expect study_of("xm my ms", "m", selected: "s").judge(ids("m")) == :adjusts_consequences(ids("m"))

test "a path that takes two selection variables to open is blocked at any of its causes" {
  arrows = "xy ax as bs bt ct cy"
  expect study_of(arrows, "abc", selected: "st").advise() == all_of(["a", "b", "c"])
  expect study_of(arrows, "abct", selected: "s").advise() == all_of([""])
}

test "the sample is to blame only if some set would do without it, even one with a selected variable" {
  expect study_of("xy ys cx cy", "", selected: "cs").is_sample_to_blame()
  expect not study_of("xy ys cx cy", "", selected: "s").is_sample_to_blame()
}

test "with selection, the advice, verdicts, blame and remedies are the model's" (seed: u32) {
  var rng = random.new(seed)
  for _ in 0..5 {
    graph = if rng.chance(0.7) { random_dag(edit rng, 7) } else { confounded_dag(edit rng, 7) }
    selected = ids("cdefg").filter(_ => rng.chance(0.25))
    choices = ids("cdefg").filter(id => not selected.has(id) and rng.chance(0.7))
    unmeasured = ids("cdefg").filter(id => not (choices + selected).has(id))
    study = Study {
      graph,
      cause: 0,
      outcome: 1,
      measured: ids("ab") + choices + selected,
      selected,
    }

    misleading = model.misleading_paths(graph, 0, 1)
    minimal = model.minimal_sets(graph, 0, 1, choices, selected: selected)
    distorting = model.distorting(graph, 0, 1, selected)
    match study.advise() {
      :adjust_for(listing) =>
        expect listing.is_complete and listing.sets.sorted() == minimal.sorted()
      :impossible(path) =>
        expect minimal.is_empty() and distorting.is_empty() and misleading.has(path)
      :distorted(all) =>
        expect not all.is_empty() and all.map(found => found.selected) == distorting
    }

    for set in model.subsets(choices) {
      consequences = set.filter(id => model.leads_to(graph, 0, id))
      is_open = misleading.any(path => model.is_open(graph, path, set + selected))
      match study.judge(set) {
        :adjusts_consequences(found) => expect found == consequences and not found.is_empty()
        :distorted(_) => expect consequences.is_empty() and not distorting.is_empty()
        :leaves_paths_open => expect (consequences + distorting).is_empty() and is_open
        :sound => expect (consequences + distorting).is_empty() and not is_open
      }
    }

    unselected = model.minimal_sets(graph, 0, 1, choices + selected)
    expect study.is_sample_to_blame() == (minimal.is_empty() and not unselected.is_empty())
    if not minimal.is_empty() { continue }
    remedies = model.remedies(graph, 0, 1, choices, unmeasured, selected: selected)
    advised = study.worth_measuring(unmeasured)
    expect advised.is_empty() == remedies.is_empty() and advised.all(group => remedies.has(group))
  }
}
