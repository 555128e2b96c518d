import test_tabs { BrowserTab, css }
import ../page_tests/helpers/one_week { with_one_week_arranged }

with test_tabs

fn left_edges(tab: BrowserTab, line: Str) -> List<F64> {
  tab.bounding_boxes(css("{line} > :is(.cell, .spread)")).map(box => box.x.round())
}

test "each figure is under its title, and a screen reader gets its name beside it" {
  tab = with_one_week_arranged()
  tab.resize(1400, 800)
  expect tab.texts(css(".titles > span"))[1..] == [
    "Complete visits", "Median visit", "Median, and 9 in 10", "Went on", "Bounced back", "Returns",
    "Missed deadlines", "Still waiting",
  ]
  expect tab.texts(css("[data-name=Marketing] .cell")).join("")
    == ", complete visits 3, median 7 h, went on 100%, bounced back 0, returns 1, missed deadlines 2, still waiting 2"
  expect left_edges(tab, "[data-name=Marketing]") == left_edges(tab, ".titles")
}
