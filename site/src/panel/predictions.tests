import test_tabs { css }
import ../helpers { choose, node, open_page }

with test_tabs

test "the independences are listed, and only name what's measured" {
  tab = open_page()
  choose(tab, "Tutoring and exams")
  tab.click("Test the diagram")
  expect tab.texts(css(".prediction")) == [
    "Family income and Aptitude with no adjustment",
    "Tutoring and Aptitude after adjusting for Selective school and Family income",
    "Exam result and Family income after adjusting for Tutoring, Selective school and Aptitude",
  ]

  tab.click(node("Selective school"))
  tab.click("Measured")
  expect tab.texts(css(".prediction")) == ["Family income and Aptitude with no adjustment"]
  choose(tab, "Blank diagram")
  tab.click("Replace")
  expect tab.is_visible("Nothing to test")
}
