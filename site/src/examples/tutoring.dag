dag {
  Tutoring [exposure, pos="0,320"]
  "Exam result" [outcome, pos="520,320"]
  "Selective school" [pos="260,160"]
  "Family income" [pos="0,0"]
  Aptitude [pos="520,0"]
  Tutoring -> "Exam result" [beta=0.3]
  "Family income" -> { Tutoring "Selective school" } [beta=0.9]
  Aptitude -> { "Selective school" "Exam result" } [beta=0.9]
  "Selective school" -> { Tutoring "Exam result" }
}
