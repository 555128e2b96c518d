import test_tabs { css, open_tab }
import ../page_tests/helpers/one_week { with_one_week }
import ../page_tests/helpers/readings { figures, top_line }
import ../page_tests/helpers/steps { paste, set_period }

with test_tabs

test "workdays, opening hours and holidays all change a wait" {
  // Kiwi now waits 7 hours on Friday and 9 on Saturday, and Monday is a holiday.
  tab = with_one_week()
  wait_so_far = css(".lists tbody td:nth-child(3)")
  tab.click("Working hours")
  tab.click("Sat")
  tab.type("Closes", "18:00")
  tab.type("Holiday", "2026-11-09")
  tab.click("Save")
  expect tab.texts(wait_so_far) == ["16 h"]
  tab.click("Working hours")
  tab.click("Remove 9 Nov 2026")
  tab.click("Save")
  expect tab.texts(wait_so_far) == ["22 h"]
}

test "an earlier date shows who was waiting then, and outlasts saving the hours" {
  tab = with_one_week()
  set_period(tab, "", "2026-11-02")
  tab.click("Working hours")
  tab.click("Save")
  expect top_line(tab) == "2 leads, as of 2 Nov 2026"
  expect figures(tab, "Queue") == "1 | 1 h | 100% | 0 | 0 | 0 | 1"
}

test "impossible hours can't be saved, and Cancel forgets them" {
  tab = with_one_week()
  tab.click("Working hours")
  tab.type("Opens", "17:00")
  expect tab.is_disabled("Save") and tab.is_visible("The office has to open before it closes.")
  tab.click("Cancel")
  tab.click("Working hours")
  expect tab.is_enabled("Save")
}

test "at least one day has to be a working day" {
  tab = open_tab("/")
  problem = "Pick at least one working day."
  tab.click("Working hours")
  for name in ["Mon", "Tue", "Wed", "Thu", "Fri"] { tab.click(name) }

  expect tab.is_visible(problem) and tab.is_disabled("Save")
  tab.click("Sun")
  expect not tab.is_visible(problem) and tab.is_enabled("Save")
}

test "the hours outlast every paste, but not starting over" {
  rows = "Acme,2026-11-02 09:00,New\nAcme,2026-11-03 11:00,Won"
  tab = open_tab("/")
  tab.click("Working hours")
  tab.type("Closes", "12:00")
  tab.click("Save")
  paste(tab, rows)
  expect figures(tab, "New") == "1 | 5 h | 100% | 0 | 0 | 0 | 0"
  paste(tab, "{rows}\nBolt,2026-11-03 11:00,New")
  expect figures(tab, "New") == "1 | 5 h | 100% | 0 | 0 | 0 | 1"
  tab.click("Start over")
  tab.click("Remove them")
  paste(tab, rows)
  expect figures(tab, "New") == "1 | 10 h | 100% | 0 | 0 | 0 | 0"
}
