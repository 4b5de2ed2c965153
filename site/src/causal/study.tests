import random
import ./helpers { dag_of, id, ids, random_dag }
import ./model

fn study_of(arrows: Str, measured: Str) -> Study {
  Study { graph: dag_of(arrows), cause: id("x"), outcome: id("y"), measured: ids("xy{measured}") }
}

fn all_of(sets: [Str]) -> Advice {
  :adjust_for(Listing { sets: sets.map(ids), is_complete: true })
}

test "a shared cause is suggested, and a mediator or a shared effect isn't" {
  expect study_of("cx cy xm my xe ye", "cme").advise() == all_of(["c"])
}

test "a path that's blocked by a shared effect is left alone" {
  study = study_of("ax am bm by xy", "m")
  expect study.advise() == all_of([""])
  expect study.approves([]) and not study.approves(ids("m"))
}

test "smaller sets come first" {
  expect study_of("ax bx ca cb cy xy", "abc").advise() == all_of(["c", "ab"])
}

test "a consequence isn't suggested even where it's all that would block a path" {
  study = study_of("ux um xm my", "m")
  expect study.advise() == :impossible(ids("xumy")) and not study.approves(ids("m"))
}

test "the advice says what else to measure" {
  expect study_of("ux vu vy wy", "").worth_measuring(ids("uvw")) == [ids("u"), ids("v")]
  expect study_of("ux uy vx vy wy", "").worth_measuring(ids("uvw")) == [ids("uv")]
  expect study_of("yx ux uy", "").worth_measuring(ids("u")) == []
}

test "a search that's cut short still has a set, and says that there may be others" {
  advice = study_of("ax ay bx by cx cy", "abc").advise(max_tries: 2)
  expect advice == :adjust_for(Listing { sets: [ids("abc")], is_complete: false })
}

test "the suggestions are all the model's minimal sets" (seed: u32) {
  var rng = random.new(seed)
  graph = random_dag(edit rng, 7)
  others = ids("cdefg").filter(_ => rng.chance(0.8))
  misleading = model.paths(graph, [0], 1).filter(path => not model.is_causal(graph, path))
  enough = model.subsets(others.filter(id => not model.leads_to(graph, 0, id)))
    .filter(set => not misleading.any(path => model.is_open(graph, path, set)))

  // This asks more than the claim does: no smaller part of a set may be enough.
  minimal = enough.filter(set => model.subsets(set).count(subset => enough.has(subset)) == 1)
  study = Study { graph, cause: 0, outcome: 1, measured: ids("ab") + others }
  match study.advise() {
    :adjust_for(listing) => expect listing.is_complete and listing.sets.sorted() == minimal.sorted()
    :impossible(path) => expect minimal.is_empty() and misleading.has(path)
  }
}
