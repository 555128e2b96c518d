import test_tabs { BrowserTab, css, open_blank_tab, open_tab, role }
import ../page_tests/helpers/one_week { one_week, with_one_week }
import ../page_tests/helpers/readings { figures, row_names, top_line }
import ../page_tests/helpers/steps { drop_file, paste, previewing }

with test_tabs

test "pasted histories replace the example, and outlast a reload" {
  tab = with_one_week()
  tab.reload()
  expect tab.texts(css(".is-status .name")) == ["New", "Queue", "Called", "Won", "Lost"]
  expect figures(tab, "New") == "3 | 2 h | 100% | 0 | 0 | 0 | 1"
  expect figures(tab, "Queue") == "3 | 5 h | 100% | 0 | 1 | 0 | 1"
  expect figures(tab, "Called") == "3 | 3 h | 33% | 1 | 1 | 0 | 0"
  expect figures(tab, "Sales") == "0 | – | – | 0 | 0 | 0 | 0"
  expect tab.is_visible("1 lead closed as won")
}

test "real leads aren't held to the example's deadlines, even if it has all their statuses" {
  tab = open_tab("/")
  paste(tab, "Acme,2026-11-02 09:00,New\nAcme,2026-11-02 14:00,Won")
  expect figures(tab, "New") == "1 | 5 h | 100% | 0 | 0 | 0 | 0"
  expect row_names(tab) == "Marketing, Sales, New, Won"
}

test "a paste can be undone and redone" {
  tab = with_one_week()
  tab.press("control+z")
  expect tab.is_visible("Invented example") and tab.is_disabled("Undo")
  tab.click("Redo")
  expect top_line(tab) == "4 leads, as of 9 Nov 2026"
}

test "mistakes are pointed out before anything is replaced" {
  tab = open_tab("/")
  tab.click("Paste histories")
  tab.type("Status changes", "A,\"2026-11-02,New")
  expect tab.has_text(role(:alert), "can't be split") and tab.is_disabled("Use these histories")
  tab.type("Status changes", "A,3/4/2026,New\nA,soon,Called")
  expect tab.texts(css(".problems p")) == ["Line 2 has “soon” for a date."]
  tab.type("Dates like 3/4/26", "Day first")
  expect tab.is_visible("1 change to 1 lead in 1 status, from 3 Apr 2026 to 3 Apr 2026.")
  tab.click("Cancel")
  expect tab.is_visible("Invented example")
}

test "a file can be dropped, and is used even if the browser has no room to save it" {
  tab = open_tab("/")
  tab.set_storage_full(true)
  tab.click("Paste histories")
  drop_file(tab, "leads.csv", one_week)
  tab.click("Use these histories")
  expect top_line(tab) == "4 leads, as of 9 Nov 2026"
}

test "a file that isn't UTF-8 is refused, and the rows that were there stay" {
  rows = "Acme,2026-11-02 09:00,New\nAcme,2026-11-03 11:00,Won"
  tab = previewing(rows)
  drop_file(tab, "utf-16.csv", [255, 254, 65, 0])
  expect tab.texts(css("dialog .alert")) == [
    "That file isn't UTF-8 text. Save it as CSV, or copy its cells and paste them here.",
    "2 changes to 1 lead in 2 statuses, from 2 Nov 2026 to 3 Nov 2026.",
  ]
  expect tab.value("Status changes") == rows
}

test "a paste can have 200 statuses, but no more" {
  rows = List.filled_by(201, i => "L{i},2026-11-02,S{i}\n")
  tab = previewing("")
  drop_file(tab, "most.csv", rows[..200].join(""))
  expect tab.is_enabled("Use these histories") and tab.count(role(:alert)) == 0
  drop_file(tab, "more.csv", rows.join(""))
  expect tab.is_disabled("Use these histories")
  expect tab.texts(role(:alert))
    == ["That's 201 different statuses, and the limit is 200. Is the status column the right one?"]
}

test "a newer export's dates are read in the order that they show" {
  tab = with_one_week()
  tab.click("Paste histories")
  drop_file(tab, "new.csv", "Lead,Changed,Status\nA,02/11/2026,New\nA,13/11/2026,Won")
  expect tab.texts(css("dialog .alert"))
    == ["2 changes to 1 lead in 2 statuses, from 2 Nov 2026 to 13 Nov 2026."]
}

test "whenever the dates change, a guess follows them if they show an order, and a pick never does" {
  set_time_limit(2m)
  is_picked = each(false, true)
  tab = open_tab("/")
  tab.click("Paste histories")
  cases: List<(List<Text>, Text?)> = [
    (["13/11/2026"], some("day_first")),
    (["11/13/2026"], some("month_first")),
    (["11/13/2026", "14/11/2026", "15/11/2026"], some("day_first")),
    (["3/4/2026", "2026-11-13"], none),
  ]
  orders = [("day_first", "20/1/2026", "month_first"), ("month_first", "1/20/2026", "day_first")]
  for i, (dates, shown) in cases {
    for (earlier, telling, other) in orders {
      // Each round has another first line, which ends the last one's pick.
      header = "Lead,Changed,Status,Other {i} {earlier}\n"
      expected = if is_picked { earlier } else { shown else earlier }
      drop_file(tab, "{i}-{earlier}-old.csv", "{header}A,{telling},New,{telling}")
      expect tab.value("Dates like 3/4/26") == earlier
      if is_picked {
        for order in [other, earlier] { tab.type("Dates like 3/4/26", order) }
      }

      // Until some field is changed, the whole layout is guessed afresh.
      for column in ["4: Other {i} {earlier}", "2: Changed"] { tab.type("Date column", column) }

      rows = dates.map(date => "A,{date},New,{telling}\n").join("")
      drop_file(tab, "{i}-{earlier}-new.csv", header + rows)
      expect tab.value("Dates like 3/4/26") == expected
      tab.type("Date column", "4: Other {i} {earlier}")
      expect tab.value("Dates like 3/4/26") == earlier
      tab.type("Date column", "2: Changed")
      expect tab.value("Dates like 3/4/26") == expected
    }
  }
}

test "times in UTC are moved to this device's zone, and keep their order as the clocks go back" {
  tab = open_blank_tab()
  tab.set_time_zone("America/New_York")
  tab.visit("/")
  paste(tab, "A,2026-11-01T05:50Z,New\nA,2026-11-01T06:10Z,Queue\nA,2026-11-02T16:00Z,Won")
  expect figures(tab, "Queue") == "1 | 2 h | 100% | 0 | 0 | 0 | 0"
}

test "another tab's paste is shown, and Undo brings back what it replaced" {
  first = with_one_week()
  paste(open_tab("/"), "Z,2026-12-01,New")
  expect top_line(first) == "1 lead, as of 1 Dec 2026"
  first.click("Undo")
  expect top_line(first) == "4 leads, as of 9 Nov 2026"
}

test "30,000 changes are counted, but not with their columns mixed up" {
  set_time_limit(2m)
  rows = List.filled_by(30_000, i => "L{i / 5},11/{2 + i % 5}/2026 1:15 PM,S{i % 5}")
  tab = open_tab("/")
  tab.click("Paste histories")
  drop_file(tab, "year.csv", rows.join("\n"))
  tab.type("Lead column", "3: S0")
  expect tab.has_text(role(:alert), "of their own") and tab.is_disabled("Use these histories")
  tab.type("Status column", "1: L0")
  expect tab.has_text(role(:alert), "6,000 different") and tab.is_disabled("Use these histories")
  tab.type("Lead column", "1: L0")
  tab.type("Status column", "3: S0")
  tab.click("Use these histories")
  expect figures(tab, "S0") == "6,000 | 8 h | 100% | 0 | 0 | 0 | 0"
}

const two_days = "Lead,Changed,Status\nAcme,02/11/2026 09:00,New\nAcme,03/11/2026 09:00,Called\n"

fn medians(tab: BrowserTab) -> List<Text> { tab.texts(css(".is-status .median b")) }

test "a picked order outlasts a reload and a new row, and the row that it can't read is reported" {
  rows = "{two_days}Bolt,11/13/2026 09:00,New\n"
  problem = "Line 4 has “11/13/2026 09:00” for a date."
  tab = previewing(rows)
  tab.type("Dates like 3/4/26", "Day first")
  expect tab.texts(css(".problems p")) == [problem]
  tab.click("Use these histories")
  expect medians(tab) == ["8 h", "–"]
  tab.reload()
  tab.click("Paste histories")
  drop_file(tab, "more.csv", "{rows}Acme,04/11/2026 09:00,Won")
  expect tab.value("Dates like 3/4/26") == "day_first"
  expect tab.texts(css(".problems p")) == [problem]
  tab.click("Use these histories")
  expect medians(tab) == ["8 h", "8 h"]
}

test "a pick outlasts an edit, however the file's lines ended" {
  rows = "{two_days}Bolt,11/13/2026 09:00,New\n"
  tab = previewing("")
  drop_file(tab, "leads.csv", rows.replace("\n", each("\r\n", "\r")))
  tab.type("Dates like 3/4/26", "Day first")
  expect tab.has_text(css("dialog .success"), "2 changes")
  tab.press_in("Status changes", "control+end")
  tab.press("enter")
  expect tab.value("Status changes") == "{rows}\n" and tab.value("Dates like 3/4/26") == "day_first"
}

test "an order that was only guessed is guessed again" {
  tab = previewing(two_days)
  expect tab.value("Dates like 3/4/26") == "month_first"
  tab.click("Use these histories")
  expect medians(tab) == ["160 h", "–"]
  tab.click("Paste histories")
  drop_file(tab, "more.csv", "{two_days}Acme,13/11/2026 09:00,Won")
  expect tab.value("Dates like 3/4/26") == "day_first"
  tab.click("Use these histories")
  expect medians(tab) == ["8 h", "64 h"]
}
