dag {
  Coffee [exposure, pos="0,240"]
  "Heart disease" [outcome, pos="560,240"]
  Smoking [latent, pos="280,130"]
  Age [pos="280,0"]
  "Blood pressure" [pos="280,360"]
  Coffee -> "Blood pressure" [beta=0.2]
  "Blood pressure" -> "Heart disease"
  Smoking -> { Coffee "Heart disease" } [beta=0.8]
  Age -> { Coffee "Heart disease" }
}
