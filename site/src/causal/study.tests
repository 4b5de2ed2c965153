import random
import ./helpers { confounded_dag, dag_of, id, ids, random_dag }
import ./model

fn study_of(arrows: Str, measured: Str) -> Study {
  Study { graph: dag_of(arrows), cause: id("x"), outcome: id("y"), measured: ids("xy{measured}") }
}

fn all_of(sets: [Str]) -> Advice {
  :adjust_for(Listing { sets: sets.map(ids), is_complete: true })
}

test "a shared cause is suggested, and a mediator or a shared effect isn't" {
  expect study_of("cx cy xm my xe ye", "cme").advise() == all_of(["c"])
}

test "a path that's blocked by a shared effect is left alone" {
  study = study_of("ax am bm by xy", "m")
  expect study.advise() == all_of([""])
  expect study.approves([]) and not study.approves(ids("m"))
}

test "smaller sets come first" {
  expect study_of("ax bx ca cb cy xy", "abc").advise() == all_of(["c", "ab"])
}

test "a consequence isn't suggested even where it's all that would block a path" {
  study = study_of("ux um xm my", "m")
  expect study.advise() == :impossible(ids("xumy")) and not study.approves(ids("m"))
}

test "the advice says what else to measure" {
  expect study_of("ux vu vy wy", "").worth_measuring(ids("uvw")) == [ids("u"), ids("v")]
  expect study_of("ux uy vx vy wy", "").worth_measuring(ids("uvw")) == [ids("uv")]
  expect study_of("yx ux uy", "").worth_measuring(ids("u")) == []
}

test "a search that's cut short still has a set, and says that there may be others" {
  advice = study_of("ax ay bx by cx cy", "abc").advise(max_tries: 2)
  expect advice == :adjust_for(Listing { sets: [ids("abc")], is_complete: false })
}

test "the suggestions are all the model's minimal sets" (seed: u32) {
  var rng = random.new(seed)
  graph = random_dag(edit rng, 7)
  others = ids("cdefg").filter(_ => rng.chance(0.8))
  misleading = model.misleading_paths(graph, 0, 1)
  minimal = model.minimal_sets(graph, 0, 1, others)
  study = Study { graph, cause: 0, outcome: 1, measured: ids("ab") + others }
  match study.advise() {
    :adjust_for(listing) => expect listing.is_complete and listing.sets.sorted() == minimal.sorted()
    :impossible(path) => expect minimal.is_empty() and misleading.has(path)
  }
}

test "wherever the tries run out, a list says so, and has the smallest sets" (seed: u32) {
  var rng = random.new(seed)
  graph = confounded_dag(edit rng, 9)
  study = Study { graph, cause: 0, outcome: 1, measured: ids("ihgfedcba") }
  minimal = model.minimal_sets(graph, 0, 1, ids("cdefghi"))

  // Seven variables have 128 subsets, so that many tries are always enough.
  for max_tries in 0..=128 {
    :adjust_for(listing) = study.advise(max_tries: max_tries) else panic("all of them are measured")
    sets = listing.sets.map(set => set.sorted())
    expect not sets.is_empty() and sets.all(set => minimal.has(set))
    expect sets == sets.sorted_by(set => set.size)
    if listing.is_complete {
      expect sets.sorted() == minimal.sorted()
      return
    }

    left_out = minimal.filter(set => not sets.has(set))
    expect sets.size == 1 or left_out.all(set => set.size >= sets[sets.size - 1].size)
  }

  panic("the list was never whole")
}

// Each back door is a chain of its own, so a minimal set is one variable from each.
fn study_of_doors(lengths: [Int]) -> Study {
  var graph = dag_of("ab"), next: Id = 2
  for length in lengths {
    graph.add(dag.Arrow { from: next, to: 0 })
    for i in 1..=length {
      graph.add(dag.Arrow { from: next, to: if i == length { 1 } else { next + 1 } })
      next += 1
    }
  }

  Study { graph, cause: 0, outcome: 1, measured: List.filled_by(Int(next), i => Id(i)) }
}

fn count_of(study: Study) -> (Int, Bool) {
  :adjust_for(listing) = study.advise() else panic("all of them are measured")
  (Set.of(listing.sets).size, listing.is_complete)
}

// The shortest door is blocked first, so doors of 19 and 20 take 1 + 19 + 380 tries, which is all
// there are, and doors of 16 and 24 would take one more. Eight doors of 2 take 255 before any set.
test "the usual limit falls at 400 tries" {
  expect count_of(study_of_doors([19, 20])) == (380, true)
  expect count_of(study_of_doors([16, 24])) == (383, false)
  expect count_of(study_of_doors([2, 2, 2, 2, 2, 2, 2])) == (128, true)
  expect count_of(study_of_doors([2, 2, 2, 2, 2, 2, 2, 2])) == (145, false)
  expect count_of(study_of_doors([2, 2, 2, 2, 2, 2, 2, 2, 2])) == (1, false)
}

test "what's worth measuring is each variable that would do, or a group with none to spare" (
  seed: u32,
) {
  var rng = random.new(seed)
  graph = confounded_dag(edit rng, 8)
  measured = ids("cdefgh").filter(_ => rng.chance(0.3))
  unmeasured = ids("cdefgh").filter(id => not measured.has(id))
  if not model.minimal_sets(graph, 0, 1, measured).is_empty() { return }
  remedies = model.remedies(graph, 0, 1, measured, unmeasured)
  alone = remedies.filter(group => group.size == 1)
  advised = Study { graph, cause: 0, outcome: 1, measured }.worth_measuring(unmeasured)
  if alone.is_empty() {
    expect advised.size == 1 and remedies.has(advised[0])
  } else {
    expect advised == alone
  }
}
