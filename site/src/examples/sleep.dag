dag {
  "Evening screen use" [exposure, pos="0,270"]
  "Sleep length" [outcome, pos="620,270"]
  Age [pos="310,180"]
  Stress [pos="370,85"]
  Caffeine [pos="560,10"]
  Workload [pos="90,40"]
  Melatonin [pos="310,345"]
  "Daytime tiredness" [pos="310,440"]
  "Love of gadgets" [latent, pos="40,510"]
  "Wears a tracker" [pos="310,550"]
  "Worry about sleep" [latent, pos="580,510"]
  "Evening screen use" -> "Sleep length" [beta=-0.15]
  "Evening screen use" -> Melatonin [beta=-0.4]
  Melatonin -> "Sleep length" [beta=0.3]
  Age -> "Evening screen use" [beta=-0.4]
  Age -> "Sleep length" [beta=-0.3]
  Workload -> { "Evening screen use" Stress Caffeine } [beta=0.8]
  { Stress Caffeine } -> "Sleep length" [beta=-0.6]
  "Evening screen use" -> "Daytime tiredness"
  "Sleep length" -> "Daytime tiredness" [beta=-0.9]
  "Love of gadgets" -> { "Evening screen use" "Wears a tracker" } [beta=0.9]
  "Worry about sleep" -> "Wears a tracker" [beta=0.9]
  "Worry about sleep" -> "Sleep length" [beta=-0.7]
}
