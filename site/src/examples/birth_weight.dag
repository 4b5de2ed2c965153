dag {
  "Smoking in pregnancy" [exposure, pos="0,170"]
  "Infant death" [outcome, pos="560,170"]
  Poverty [adjusted, pos="280,30"]
  "Low birth weight" [adjusted, pos="230,300"]
  "Birth defects" [latent, pos="480,410"]
  Poverty -> { "Smoking in pregnancy" "Infant death" } [beta=0.4]
  "Smoking in pregnancy" -> "Infant death" [beta=0.1]
  "Smoking in pregnancy" -> "Low birth weight" [beta=0.8]
  "Low birth weight" -> "Infant death" [beta=0.3]
  "Birth defects" -> { "Low birth weight" "Infant death" } [beta=0.9]
}
