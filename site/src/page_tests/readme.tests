// The first example in README.md, step by step. If this changes, so does that.
import test_tabs { css, open_tab }
import ./helpers/readings { figures, row_names }
import ./helpers/steps { give_own, move, paste }

with test_tabs

const rows = """
  Lead,Changed,Status
  Acme,2026-11-02 09:00,New
  Acme,2026-11-02 10:00,Queue
  Acme,2026-11-03 11:00,Called
  Acme,2026-11-03 13:00,Won
  Bolt,2026-11-02 09:00,New
  Bolt,2026-11-02 12:00,Queue
  Bolt,2026-11-02 14:00,Called
  Bolt,2026-11-03 10:00,Lost
  Cog,2026-11-02 11:00,New
  Cog,2026-11-02 13:00,Queue
  """

test "the first example gives the figures that README.md shows" {
  set_time_limit(2m)
  tab = open_tab("/")
  paste(tab, rows)
  move(tab, "New", "Marketing")
  move(tab, "Queue", "Sales")
  move(tab, "Called", "Sales")
  give_own(tab, "Queue", "4")
  expect row_names(tab) == "Marketing, New, Sales, Queue, Called, Won, Lost"
  expect ["Marketing", "New", "Sales", "Queue", "Called"].map(name => figures(tab, name)) == [
    "3 | 2 h | 100% | 0 | 0 | 0 | 0",
    "3 | 2 h | 100% | 0 | 0 | 0 | 0",
    "2 | 8.5 h | 50% | 0 | 0 | 2 | 1",
    "2 | 5.5 h | 100% | 0 | 0 | 2 | 1",
    "2 | 3 h | 50% | 0 | 0 | 0 | 0",
  ]

  tab.click("Try it under Marketing")
  expect tab.texts(css(".trial h2")) == ["2 missed deadlines would change hands"]
  expect tab.texts(css(".trial :is(dt, dd)")).join(", ")
    == "Marketing, Missed 0 → 2, Median 2 h → 7.5 h, Sales, Missed 2 → 0, Median 8.5 h → 3 h"
}
