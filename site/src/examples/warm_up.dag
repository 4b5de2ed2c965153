dag {
  "Warming up" [exposure, pos="0,560"]
  Injury [outcome, pos="760,560"]
  Coach [pos="110,0"]
  Genetics [pos="590,0"]
  Fitness [pos="340,80"]
  "Team motivation" [pos="0,170"]
  "Balance before game" [pos="250,215"]
  "Tissue disorder" [pos="740,150"]
  "Muscle fatigue" [pos="540,250"]
  "Tissue weakness" [pos="780,340"]
  "Previous injury" [pos="215,445"]
  "Contact sport" [pos="385,350"]
  "Balance in game" [pos="420,560"]
  Coach -> { Fitness "Team motivation" }
  Genetics -> { Fitness "Tissue disorder" "Muscle fatigue" }
  Fitness -> "Balance before game" -> "Warming up" -> "Balance in game"
  Fitness -> "Muscle fatigue" -> "Balance in game" -> Injury [beta=-0.5]
  "Team motivation" -> { "Previous injury" "Warming up" }
  "Tissue disorder" -> { "Muscle fatigue" "Tissue weakness" } -> Injury
  "Contact sport" -> { "Previous injury" "Balance in game" }
}
