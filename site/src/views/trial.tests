import test_tabs { css }
import ../office { arranged, figures, four_leads, move, paste, row }

with test_tabs

test "moving a status shows which misses would be someone else's, until it's put back" {
  // Sales would have had Acme for 11 hours, and Bolt for an unbroken 19.
  tab = arranged()
  tab.click("Try it under Sales")
  tab.reload()
  expect tab.texts(css(".trial :is(h2, p)"))
    == ["2 missed deadlines would change hands", "2 in Queue: Marketing → Sales"]
  expect tab.texts(css(".trial :is(dt, dd)")).join(", ")
    == "Marketing, Missed 2 → 0, Median 7 h → 2 h, Sales, Missed 0 → 2, Median 3 h → 15 h"
  expect figures(tab, "Sales") == "2 | 15 h | 50% | 0 | 0 | 2 | 1"
  tab.click("See which")
  expect tab.texts(css("dialog td:is(:first-child, :nth-child(4), :last-child)"))
    == ["Cog", "7 h", "Marketing → Sales", "Acme", "4 h", "Marketing → Sales"]
  tab.click("Close")
  tab.click("Put back")
  expect figures(tab, "Sales") == "3 | 3 h | 33% | 1 | 1 | 0 | 0" and tab.count(css(".trial")) == 0
}

test "a move that's kept is what the next one is compared with" {
  tab = arranged()
  move(tab, "Queue", "Sales")
  tab.click("Keep")
  tab.click(row("Sales"))
  tab.click("Ungroup")
  expect tab.texts(css(".trial p")) == ["2 in Queue: Sales → No team"]
  tab.click("Undo")
  tab.click("Undo")
  expect tab.texts(css(".trial p")) == ["2 in Queue: Marketing → Sales"]
}

test "a status that's taken in during a trial is in the outline that it's compared with" {
  tab = arranged()
  paste(tab, "{four_leads}\nCog,someday,Parked")
  move(tab, "Queue", "Sales")
  saved = tab.stored(:local, "workspace") else ""
  tab.store(:local, "workspace", saved.replace("someday", "2026-11-09 15:00"))
  expect tab.texts(css(".trial dd")).filter(it => it.starts_with("Missed"))
    == ["Missed 2 → 0", "Missed 0 → 2"]
}
