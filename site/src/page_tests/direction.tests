// Which way the page takes a paste's rows to run.
import test_tabs { css }
import ./helpers/readings { figures, top_line }
import ./helpers/steps { drop_file, previewing, use_and_arrange }

with test_tabs

// No lead has two dates, so nothing in these rows shows that the newest is first.
const same_day = "C,2026-11-04,Called\nC,2026-11-04,Fresh\nB,2026-11-03,Called\nB,2026-11-03,Fresh"

test "a direction that's picked orders each day's changes, and is saved with the paste" {
  tab = previewing(same_day)
  expect tab.value("Rows run") == "oldest_first"
  expect tab.is_visible("This orders a lead's changes with the same time.")
  use_and_arrange(tab)
  expect tab.texts(css(".map text")) == ["2 bounced back"]
  tab.click("Paste histories")
  tab.type("Rows run", "Newest first")
  tab.click("Use these histories")
  for _ in 0..2 {
    expect figures(tab, "Marketing") == "2 | 0 min | 100% | 0 | 0 | 0 | 0"
    expect figures(tab, "Sales") == "0 | – | – | 0 | 0 | 0 | 2"
    expect tab.texts(css(".map text")) == ["2 handed on"]
    tab.reload()
  }

  tab.click("Paste histories")
  expect tab.value("Rows run") == "newest_first"
}

test "the guess follows the rows until there's a pick, which lasts as long as the columns do" {
  rows = "Lead,Changed,Status\nA,2026-11-03,Called\n"
  tab = previewing(rows)
  tab.type("Dates like 3/4/26", "Day first")
  tab.click("Use these histories")
  tab.click("Paste histories")
  expect tab.value("Rows run") == "oldest_first"
  tab.type("Status changes", "{rows}A,2026-11-02,Fresh")
  expect tab.value("Rows run") == "newest_first"

  tab.type("Rows run", "Oldest first")
  tab.type("Dates like 3/4/26", "Day first")
  drop_file(tab, "more.csv", "{rows}A,2026-11-01,Fresh")
  expect tab.value("Rows run") == "oldest_first"
  drop_file(tab, "other.csv", "B,2026-11-03,Called\nB,2026-11-02,Fresh")
  expect tab.value("Rows run") == "newest_first"
}

test "daily exports are read as one, and their headers aren't reported" {
  tab = previewing("""
    Lead,Changed,Status
    Acme,2026-11-02 09:00,Called
    Acme,2026-11-02 09:00,Fresh
    Lead,Changed,Status
    Acme,2026-11-03 11:00,Lost
    """)
  tab.type("Rows run", "Newest first")
  expect tab.texts(css("dialog .alert"))
    == ["3 changes to 1 lead in 3 statuses, from 2 Nov 2026 to 3 Nov 2026."]
  use_and_arrange(tab)
  expect top_line(tab) == "1 lead, as of 3 Nov 2026"
  expect figures(tab, "Marketing") == "1 | 0 min | 100% | 0 | 0 | 0 | 0"
  expect figures(tab, "Sales") == "1 | 10 h | 0% | 0 | 0 | 0 | 0"
}
