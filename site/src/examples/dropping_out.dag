dag {
  "New drug" [exposure, pos="0,60"]
  Recovery [outcome, pos="560,60"]
  "Side effects" [pos="60,220"]
  "Stayed in the study" [selected, pos="280,340"]
  "Severity at the start" [pos="500,220"]
  "New drug" -> Recovery [beta=0.2]
  "New drug" -> "Side effects" [beta=0.9]
  { "Side effects" "Severity at the start" } -> "Stayed in the study" [beta=-0.9]
  "Severity at the start" -> Recovery [beta=-0.9]
}
