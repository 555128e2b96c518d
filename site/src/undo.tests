// How far back Undo goes, with one tab or two.
import test_tabs { css, open_tab }
import ./office { missed, paste, period_shown, row, with_sales_at_three }

with test_tabs

test "a change from another tab is one more step, and the steps before it are still there" {
  set_time_limit(2m)
  first = with_sales_at_three()
  second = open_tab("/")
  first.click("Start over")
  first.click("Remove them")
  second.click(css(".over-time tbody tr:first-child .row-link"))
  expect period_shown(first) == "2026-10-05/2026-10-11" and first.is_enabled("Undo")
  first.click("Undo")
  expect first.is_visible("Invented example") and period_shown(first) == "/"
  first.click("Undo")
  expect first.texts(css(".dataset")) == ["4 leads, as of 17 Nov 2026"]
  expect missed(first, "Sales") == "6" and missed(second, "Sales") == "6"
}

test "what a paste replaced is still there after 150 more changes" {
  set_time_limit(5m)
  tab = with_sales_at_three()
  paste(tab, "Zed,2026-11-02,Fresh\nZed,2026-11-03,Queue")
  tab.click(row("Queue"))
  for _ in 0..75 {
    tab.click("Move down")
    tab.click("Move up")
  }

  for _ in 0..150 { tab.press("control+z") }

  expect tab.texts(css(".dataset")) == ["1 lead, as of 3 Nov 2026"]
  tab.press("control+z")
  expect tab.texts(css(".dataset")) == ["4 leads, as of 17 Nov 2026"]
  expect missed(tab, "Sales") == "6"
}
