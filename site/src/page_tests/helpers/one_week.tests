// Four leads, from Monday, November 2 to the next Monday, whose figures can be worked out by hand.
// The office is open from 9 to 5, and these are their stays, in working hours:
//
//   Ivy    New 1, Queue 9, Called 2, Won
//   Jade   New 6, Queue 1, Called 3, Queue 5, Called 10, Lost
//   Kiwi   New 2, Queue 12 and still waiting, over a weekend
//   Lark   New 0 and still waiting
import test_tabs { BrowserTab, open_tab }
import ./steps { give_own, move, paste }

pub const one_week = """
  Lead,Changed,Status
  Ivy,2026-11-02 09:00,New
  Ivy,2026-11-02 10:00,Queue
  Ivy,2026-11-03 11:00,Called
  Ivy,2026-11-03 13:00,Won
  Jade,2026-11-02 09:00,New
  Jade,2026-11-02 15:00,Queue
  Jade,2026-11-02 16:00,Called
  Jade,2026-11-03 11:00,Queue
  Jade,2026-11-03 16:00,Called
  Jade,2026-11-05 10:00,Lost
  Kiwi,2026-11-06 09:00,New
  Kiwi,2026-11-06 11:00,Queue
  Lark,2026-11-09 15:00,New
  """

pub fn with_one_week() -> BrowserTab {
  tab = open_tab("/")
  paste(tab, one_week)
  tab
}

// Marketing has New and Queue, and Sales has Called. Queue has a deadline of 5 hours.
pub fn with_one_week_arranged() -> BrowserTab {
  tab = with_one_week()
  move(tab, "Called", "Sales")
  move(tab, "New", "Marketing")
  move(tab, "Queue", "Marketing")
  give_own(tab, "Queue", "5")
  tab
}
