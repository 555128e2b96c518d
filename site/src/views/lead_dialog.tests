import test_tabs { css }
import ../page_tests/helpers/one_week { with_one_week_arranged }
import ../page_tests/helpers/steps { row }

with test_tabs

test "a lead's history is drawn to scale at each level" {
  tab = with_one_week_arranged()
  tab.click(row("Sales"))
  tab.click("Bounced back (1)")
  tab.click("Jade")
  expect tab.is_visible("25 h of working time, and lost")
  expect tab.texts(css(".lane-team > div"))
    == ["Marketing, 7 h", "Sales, 3 h", "Marketing, 5 h", "Sales, 10 h"]
  expect tab.attribute(css(".lane-team > :nth-child(2)"), "style") == "left: 28%; width: 12%;"
  expect tab.texts(css(".stays li > :not(.muted)")).join(" ")
    == "New 6 h Queue 1 h Called 3 h Queue 5 h Called 10 h Lost"
  tab.press("escape")
  expect tab.count(css("dialog")) == 0
}
