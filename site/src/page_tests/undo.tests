// How far back Undo goes, with one tab or two.
import random
import test_tabs { css, open_tab }
import ./helpers/readings { miss_counts, period_shown, top_line }
import ./helpers/steps { drop_file, paste, row, set_period }
import ./helpers/three_weeks { with_sales_at }

with test_tabs

test "a change from another tab is one more step, and the steps before it are still there" {
  set_time_limit(2m)
  first = with_sales_at("3")
  second = open_tab("/")
  first.click("Start over")
  first.click("Remove them")
  second.click(css(".over-time tbody tr:first-child .row-link"))
  expect period_shown(first) == "2026-10-05/2026-10-11" and first.is_enabled("Undo")
  first.click("Undo")
  expect first.is_visible("Invented example") and period_shown(first) == "/"
  first.click("Undo")
  expect top_line(first) == "4 leads, as of 17 Nov 2026"
  expect miss_counts(first, "Sales") == "6" and miss_counts(second, "Sales") == "6"
}

test "what a paste replaced is still there after 150 more changes" {
  set_time_limit(5m)
  tab = with_sales_at("3")
  paste(tab, "Zed,2026-11-02,Fresh\nZed,2026-11-03,Queue")
  tab.click(row("Queue"))
  for _ in 0..75 {
    tab.click("Move down")
    tab.click("Move up")
  }

  for _ in 0..150 { tab.press("control+z") }

  expect top_line(tab) == "1 lead, as of 3 Nov 2026"
  tab.press("control+z")
  expect top_line(tab) == "4 leads, as of 17 Nov 2026"
  expect miss_counts(tab, "Sales") == "6"
}

test "neither tab keeps a copy of a large paste for each step" {
  set_time_limit(2m)
  (first, second) = (open_tab("/"), open_tab("/"))
  rows = "A,2026-11-02,New,{"n".repeat(500_000)}\nA,2026-11-03,Called,"
  first.click("Paste histories")
  drop_file(first, "notes.csv", "Lead,Changed,Status,Notes\n{rows}")
  first.click("Use these histories")
  var sizes = List<Int>()
  for _ in 0..2 {
    for day in 10..15 { set_period(first, "", "2026-11-{day}") }

    sizes.push(first.memory() + second.memory())
  }

  expect period_shown(second) == "/2026-11-14" and sizes[1] - sizes[0] < 500_000
}

type Act = change | undo | redo | reload

// Reloads are rare, so that the steps can pile up.
const acts: List<Act> = [:change, :change, :change, :undo, :undo, :undo, :redo, :redo, :reload]

// What one tab can go back to and forward to, with the nearest last.
type Trail { behind: List<Text> = [], ahead: List<Text> = [] }

test "each tab can go back through all that it has shown since it was loaded" {
  set_time_limit(3m)
  tabs = [open_tab("/"), open_tab("/")]
  var trails = [Trail {}, Trail {}], shown = top_line(tabs[0])
  var rng = random.new(each(1, 2, 3, 4))
  for i in 0..30 {
    own = rng.below(2)
    other = 1 - own
    was = copy shown
    match acts[rng.below(acts.size)] {
      :change => {
        if i % 2 == 0 {
          paste(tabs[own], "A,2026-11-{(i + 1).zero_pad(2)},New")
        } else {
          set_period(tabs[own], "", "2026-11-{(i + 1).zero_pad(2)}")
        }

        shown = top_line(tabs[own])
        expect shown.ends_with("as of {i + 1} Nov 2026")
        trails[own] = Trail { behind: trails[own].behind + [was] }
      }
      :undo => if trails[own].behind.pop() is some(earlier) {
        tabs[own].click("Undo")
        trails[own].ahead.push(was)
        shown = earlier
      }
      :redo => if trails[own].ahead.pop() is some(later) {
        tabs[own].click("Redo")
        trails[own].behind.push(was)
        shown = later
      }
      :reload => {
        tabs[own].reload()
        trails[own] = Trail {}
      }
    }

    if shown != was {
      trails[other] = Trail { behind: trails[other].behind + [was] }
    }

    for at, tab in tabs {
      expect top_line(tab) == shown
      expect tab.is_disabled("Undo") == trails[at].behind.is_empty()
      expect tab.is_disabled("Redo") == trails[at].ahead.is_empty()
    }
  }

  for earlier in reverse trails[0].behind {
    tabs[0].click("Undo")
    expect top_line(tabs[0]) == earlier
  }

  expect tabs[0].is_disabled("Undo")
}
