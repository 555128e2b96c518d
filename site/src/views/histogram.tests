import test_tabs { css }
import ../page_tests/helpers/one_week { with_one_week, with_one_week_arranged }
import ../page_tests/helpers/steps { row }

with test_tabs

test "complete visits and leads still waiting are tallied apart" {
  // Queue's visits took 1, 5 and 9 hours, and one has lasted 12 so far.
  tab = with_one_week()
  expect tab.texts(css(".axis span")).join(" ") == "0–1 1–2 2–4 4–8 8–16 16–32 32–64 >64 h"
  expect tab.texts(css(".bars.complete > div")) == ["1", "", "", "1", "1", "", "", ""]
  expect tab.texts(css(".bars.waiting > div")) == ["", "", "", "", "1", "", "", ""]
  expect tab.texts(css(".histogram p")) == [
    "3 complete visits Half took up to 5 h, and 9 in 10 up to 9 h.",
    "1 still waiting The longest has waited 12 h so far.",
  ]
}

test "the bars above and below the line share one scale" {
  // Marketing's visits took 5, 7 and 10 hours, and two have lasted 0 and 14 so far.
  tab = with_one_week_arranged()
  tab.click(row("Marketing"))
  expect tab.bounding_boxes(css(".bars i")).map(bar => bar.height) == [80.0, 40.0, 40.0, 40.0]
}
