import test_tabs { BrowserTab, css }
import ../page_tests/helpers/one_week { one_week, with_one_week_arranged }
import ../page_tests/helpers/readings { figures, miss_counts }
import ../page_tests/helpers/steps { give_each, give_own, move, paste, row, set_period }
import ../page_tests/helpers/three_weeks { with_sales_at }

with test_tabs

test "moving a status shows which misses would be someone else's, until it's put back" {
  // Sales would have had Ivy for 11 hours, and Jade for an unbroken 19.
  tab = with_one_week_arranged()
  tab.click("Try it under Sales")
  tab.reload()
  expect tab.texts(css(".trial :is(h2, p)"))
    == ["2 missed deadlines would change hands", "2 in Queue: Marketing → Sales"]
  expect tab.texts(css(".trial :is(dt, dd)")).join(", ")
    == "Marketing, Missed 2 → 0, Median 7 h → 2 h, Sales, Missed 0 → 2, Median 3 h → 15 h"
  expect figures(tab, "Sales") == "2 | 15 h | 50% | 0 | 0 | 2 | 1"
  tab.click("See which")
  expect tab.texts(css("dialog td:is(:first-child, :nth-child(4), :last-child)"))
    == ["Kiwi", "7 h", "Marketing → Sales", "Ivy", "4 h", "Marketing → Sales"]
  tab.click("Close")
  tab.click("Put back")
  expect figures(tab, "Sales") == "3 | 3 h | 33% | 1 | 1 | 0 | 0" and tab.count(css(".trial")) == 0
}

test "a move that's kept is what the next one is compared with" {
  tab = with_one_week_arranged()
  move(tab, "Queue", "Sales")
  tab.click("Keep")
  tab.click(row("Sales"))
  tab.click("Ungroup")
  expect tab.texts(css(".trial p")) == ["2 in Queue: Sales → No team"]
  tab.click("Undo")
  tab.click("Undo")
  expect tab.texts(css(".trial p")) == ["2 in Queue: Marketing → Sales"]
}

test "a status that's taken in during a trial is in the outline that it's compared with" {
  set_time_limit(2m)
  tab = with_one_week_arranged()
  paste(tab, "{one_week}\nKiwi,someday,Parked")
  move(tab, "Queue", "Sales")
  saved = tab.stored(:local, "workspace") else ""
  tab.store(:local, "workspace", saved.replace("someday", "2026-11-09 15:00"))
  expect tab.texts(css(".trial dd")).filter(it => it.starts_with("Missed"))
    == ["Missed 2 → 0", "Missed 0 → 2"]
}

fn said(tab: BrowserTab) -> List<Text> { tab.texts(css(".trial :is(h2, p)")) }

// These are Marketing's and then Sales'.
fn counts(tab: BrowserTab) -> List<Text> {
  tab.texts(css(".trial dd")).filter(it => it.starts_with("Missed"))
}

test "a status that leaves its team's deadline behind is said to lose its misses" {
  set_time_limit(2m)
  tab = with_sales_at("3")
  move(tab, "Queue", "Marketing")
  expect said(tab) == [
    "No missed deadline would change hands",
    "4 misses in Queue would no longer count: 3 h, from Sales → No deadline",
  ]
  expect counts(tab) == ["Missed 0 → 0", "Missed 6 → 2"]

  // Bolt's 22 hours and Cog's 57 are misses under either deadline.
  give_each(tab, "Marketing", "20")
  expect said(tab) == [
    "2 missed deadlines would change hands",
    "2 in Queue: Sales → Marketing",
    "2 misses in Queue would no longer count: 3 h, from Sales → 20 h, from Marketing",
  ]
  expect counts(tab) == ["Missed 0 → 2", "Missed 6 → 2"]
  tab.click("See which")
  expect tab.texts(css("dialog td:is(:first-child, :nth-child(4))"))
    == ["Cog", "37 h", "Bolt", "2 h"]
  tab.click("Close")
  tab.click("Put back")
  expect miss_counts(tab, "Marketing Sales") == "0 6"
    and tab.value("Deadline for each status") == "20"
}

test "a status that comes under a team's deadline is said to gain misses, in the period" {
  set_time_limit(2m)
  tab = with_sales_at("3")
  move(tab, "Fresh", "Sales")
  expect said(tab)[1..] == ["2 misses in Fresh would be new: No deadline → 3 h, from Sales"]
  expect counts(tab) == ["Missed 0 → 0", "Missed 6 → 8"]
  set_period(tab, "2026-11-09", "2026-11-15")
  expect said(tab)[1..] == ["1 miss in Fresh would be new: No deadline → 3 h, from Sales"]
  expect counts(tab) == ["Missed 0 → 0", "Missed 1 → 2"]
}

test "a team that's ungrouped comes back with its deadline, and no new team gets it" {
  set_time_limit(2m)
  tab = with_sales_at("3")
  tab.click("Ungroup")
  tab.reload()
  expect said(tab)[1..] == [
    "4 misses in Queue would no longer count: 3 h, from Sales → No deadline",
    "2 misses in Called would no longer count: 3 h, from Sales → No deadline",
  ]
  tab.click("Put back")
  expect miss_counts(tab, "Sales") == "6"
  tab.click(row("Sales"))
  tab.click("Ungroup")
  tab.click("Keep")
  tab.click("Add a team")
  expect tab.value("Deadline for each status") == ""
}

// Sales holds its statuses to 3 hours, and has an empty stage, Nurture, with these hours.
fn with_nurture_at(hours: Str) -> BrowserTab {
  tab = with_sales_at("3")
  tab.click("Add a stage")
  tab.type("Name", "Nurture")
  tab.press("enter")
  give_each(tab, "Nurture", hours)
  tab
}

test "a move within a team is a trial if it lengthens a status's deadline" {
  set_time_limit(2m)
  tab = with_nurture_at("100")
  move(tab, "Queue", "Sales › Nurture")
  expect said(tab) == [
    "No missed deadline would change hands",
    "4 misses in Queue would no longer count: 3 h, from Sales → 100 h, from Nurture",
  ]
  expect counts(tab) == ["Missed 6 → 2"]
  tab.click("Put back")
  expect miss_counts(tab, "Sales") == "6" and said(tab) == []
}

test "so is one that shortens it, until a deadline is cleared and nothing is at stake" {
  set_time_limit(2m)
  tab = with_nurture_at("1")
  move(tab, "Queue", "Sales › Nurture")
  expect said(tab)[1..] == ["1 miss in Queue would be new: 3 h, from Sales → 1 h, from Nurture"]
  expect counts(tab) == ["Missed 6 → 7"]
  give_each(tab, "Nurture", "")
  expect said(tab) == [] and miss_counts(tab, "Nurture Sales") == "4 6"
  give_each(tab, "Nurture", "100")
  expect said(tab) == [] and miss_counts(tab, "Nurture Sales") == "0 2"
}

test "a move that changes neither the team nor the hours is no trial" {
  set_time_limit(2m)
  (stage, own) = each(("3", ""), ("100", "3"))
  tab = with_nurture_at(stage)
  give_own(tab, "Queue", own)
  move(tab, "Queue", "Sales › Nurture")
  expect said(tab) == [] and miss_counts(tab, "Nurture Sales") == "4 6"
}

test "ungrouping a stage is a trial if its statuses are then held to other hours" {
  set_time_limit(2m)
  tab = with_nurture_at("100")
  move(tab, "Queue", "Sales › Nurture")
  tab.click("Keep")
  tab.click(row("Nurture"))
  tab.click("Ungroup")
  expect said(tab)[1..] == ["4 misses in Queue would be new: 100 h, from Nurture → 3 h, from Sales"]
  expect counts(tab) == ["Missed 2 → 6"]
  tab.click("Put back")
  tab.click(row("Queue"))
  expect tab.is_visible("100 h, from Nurture") and miss_counts(tab, "Sales") == "2"
}
