import test_tabs { css }
import ../page_tests/helpers/one_week { with_one_week, with_one_week_arranged }
import ../page_tests/helpers/readings { closed_count, figures, miss_counts, row_names }
import ../page_tests/helpers/steps { give_own, move, paste, row }
import ../page_tests/helpers/three_weeks { with_sales_at }

with test_tabs

test "a team's visits join its statuses' stays" {
  // Its complete visits took 10, 7 and 5 hours. Ivy and Kiwi are over the deadline.
  tab = with_one_week_arranged()
  expect figures(tab, "Marketing") == "3 | 7 h | 100% | 0 | 1 | 2 | 2"
  expect figures(tab, "Sales") == "3 | 3 h | 33% | 1 | 1 | 0 | 0"
  expect tab.attribute(css("[data-name=Marketing] .bar"), "style") == "width: 70%;"
  give_own(tab, "Queue", "")
  expect figures(tab, "Marketing") == "3 | 7 h | 100% | 0 | 1 | 0 | 2"
}

test "a status can be dragged into a team, but a team can't" {
  tab = with_one_week()
  tab.drag(row("Queue"), row("Marketing"))
  tab.drag(row("Called"), row("Sales"))
  expect figures(tab, "Sales") == "3 | 3 h | 33% | 1 | 1 | 0 | 0"
  tab.drag(row("Sales"), row("Marketing"))
  expect tab.has_text(css(".toast"), "nothing can hold a team")
  expect figures(tab, "Marketing") == "3 | 5 h | 100% | 0 | 1 | 0 | 1"
}

test "a stage is added, named, filled and ungrouped" {
  tab = with_one_week_arranged()
  tab.click(row("Marketing"))
  tab.click("Add a stage")
  expect tab.is_focused("Name")
  tab.type("Name", "Routing")
  move(tab, "Queue", "Marketing › Routing")
  expect figures(tab, "Routing") == "3 | 5 h | 100% | 0 | 1 | 2 | 1"
  tab.click(row("Routing"))
  tab.click("Ungroup")
  expect row_names(tab) == "Marketing, New, Queue, Sales, Called, Won, Lost"
}

test "a status that's taken out of its group bounces nobody" {
  tab = with_one_week_arranged()
  move(tab, "New", "No team")
  expect figures(tab, "New") == "3 | 2 h | 100% | 0 | 0 | 0 | 1"
}

test "the order decides what's a bounce, and an ending decides who is waiting" {
  tab = with_one_week_arranged()
  tab.click("Move up")
  expect figures(tab, "New") == "3 | 2 h | 0% | 3 | 0 | 0 | 1"
  tab.click("Move down")
  expect figures(tab, "New") == "3 | 2 h | 100% | 0 | 0 | 0 | 1"
  tab.click(row("Won"))
  tab.type("A lead here is", "waiting")
  expect figures(tab, "Won") == "0 | – | – | 0 | 0 | 0 | 1"
}

test "a deadline that makes no sense leaves the old one" {
  tab = with_one_week_arranged()
  tab.type("Deadline in hours", "-3")
  tab.click(row("New"))
  expect figures(tab, "Queue") == "3 | 5 h | 100% | 0 | 1 | 2 | 1"
}

test "the slowest status stays selected when it's made to close leads" {
  tab = with_one_week()
  tab.type("A lead here is", "lost")
  expect tab.texts(css(".inspector h2")) == ["Queue"]
}

test "a status that's made to close leads loses its own deadline, until Undo" {
  set_time_limit(2m)
  tab = with_sales_at("3")
  give_own(tab, "Queue", "20")
  expect miss_counts(tab, "Sales") == "4"
  tab.type("A lead here is", "lost")
  expect closed_count(tab, "Queue") == "1 lead closed as lost"
  expect tab.value("Deadline in hours") == "" and tab.is_disabled("Deadline in hours")
  tab.click("Undo")
  expect tab.value("Deadline in hours") == "20" and miss_counts(tab, "Sales") == "4"
}

test "only a status that no history has can be removed, and that starts no trial" {
  set_time_limit(2m)
  tab = with_sales_at("3")
  paste(tab, "Zed,2026-11-02,Fresh\nZed,2026-11-03,Queue")
  tab.click(row("Queue"))
  expect not tab.is_visible("Remove unused status")
  tab.click(row("Called"))
  tab.click("Remove unused status")
  without_called = "Marketing, Fresh, Sales, Queue, Won, Lost"
  expect row_names(tab) == without_called and tab.count(css(".trial")) == 0
  tab.click("Undo")
  expect row_names(tab) == "Marketing, Fresh, Sales, Queue, Called, Won, Lost"
  tab.press("control+shift+z")
  expect row_names(tab) == without_called
}

test "a name is trimmed, and a blank one leaves the old one" {
  set_time_limit(2m)
  tab = with_sales_at("3")
  for typed in ["  Field sales ", "   "] {
    tab.type("Name", typed)
    tab.press("enter")

    // The attribute has any spaces that a row's text would hide.
    expect tab.is_visible(row("Field sales"))
    expect row_names(tab) == "Marketing, Fresh, Field sales, Queue, Called, Won, Lost"
  }
}
