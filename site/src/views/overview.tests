import test_tabs { css, open_tab, role }
import ../page_tests/helpers/one_week { with_one_week_arranged }
import ../page_tests/helpers/readings { figures, row_names }
import ../page_tests/helpers/steps { paste }

with test_tabs

test "the overview says where the time goes, and who hands leads to whom" {
  // Queue has 27 of the 51 hours. Ivy reached Sales after 10 hours, and Jade after 7.
  tab = with_one_week_arranged()
  expect tab.texts(css(".finding :is(h2, p)")) == [
    "Leads lose the most time in Queue",
    "It has 53% of all the working hours that leads have waited. A typical visit to Marketing takes 7 h, and leads reach Sales 8.5 h old, which is 1.1 working days.",
  ]
  expect tab.texts(css(".part p")) == [
    "7 h median visit",
    "Age on arrival 0 min",
    "2 still waiting",
    "3 h median visit",
    "Age on arrival 8.5 h",
    "0 still waiting",
  ]
  expect tab.texts(css(".map text")) == ["3 handed on", "1 bounced back"]
  expect tab.is_visible(role(:img, "1 bounced back from Sales to Marketing"))
  expect tab.attribute(css(".back .arc"), "d") == "M 372 0 C 372 48 188 48 188 10"
}

test "hoisting a team shows the delays inside it, and changes none of its figures" {
  tab = with_one_week_arranged()
  tab.click("Hoist Marketing")
  expect row_names(tab) == "Marketing, New, Queue"
  expect tab.texts(css(".part :is(.title, b)")) == ["New", "2 h", "Queue", "5 h"]
  expect tab.texts(css(".map text")) == ["3 handed on"]
  expect tab.has_text(css(".finding p"), "It has 75% of all")
  expect figures(tab, "Marketing") == "3 | 7 h | 100% | 0 | 1 | 2 | 2"
  tab.click("Whole pipeline")
  expect tab.texts(css(".part .title")) == ["Marketing", "Sales"]
}

test "ungrouping the hoisted team goes back to the whole pipeline" {
  tab = with_one_week_arranged()
  tab.click("Hoist Marketing")
  tab.click("Ungroup")
  expect tab.texts(css(".part .title")) == ["New", "Queue", "Sales"]
}

test "an age is given in working days only once it's a whole one" {
  (called, ending) = each(
    ("09:00", "0 min old."),
    ("10:00", "1 h old."),
    ("16:59", "8 h old."),
    ("17:00", "8 h old, which is 1 working day."),
  )
  tab = open_tab("/")
  paste(tab, "A,2026-11-02 09:00,New\nA,2026-11-02 {called},Called\nA,2026-11-04 09:00,Won")
  sentences = tab.texts(css(".finding p"))[0]
  expect sentences.cut_text("leads reach Called ").1 == ending
}
