fn suggested(example: Example) -> List<Text> {
  drawn = example.diagram()
  some(:adjust_for(listing)) = drawn.study()?.advise() else return []
  listing.sets.map(set => drawn.names(set).sorted().join(" + ")).sorted()
}

expect suggested(:sleep) == ["Age + Caffeine + Stress", "Age + Workload"]
expect suggested(:birth_weight) == ["Poverty"]
expect suggested(:tutoring) == ["Aptitude + Selective school", "Family income + Selective school"]
expect suggested(:coffee) == []
expect suggested(:dropping_out) == ["Severity at the start"]

expect suggested(:warm_up) == [
  "Balance before game + Coach",
  "Balance before game + Team motivation",
  "Coach + Fitness",
  "Fitness + Genetics",
  "Fitness + Team motivation",
  "Muscle fatigue + Tissue disorder",
  "Muscle fatigue + Tissue weakness",
]
