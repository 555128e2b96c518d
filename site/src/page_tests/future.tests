// What the paste dialog says of changes that are dated after today.
import clock { FakeClock }
import test_tabs { css, open_blank_tab }
import ./helpers/readings { top_line }
import ./helpers/steps { previewing }

with test_tabs
with Clock = FakeClock { ms: 1_799_398_800_000 }  // This is 8 January 2027, at 09:00 UTC.

const acme = "Acme,2026-11-02 09:00,Fresh\nAcme,2027-01-08 23:00,Called"

test "a mistyped year is pointed out, and still counts" {
  tab = previewing(acme)
  expect tab.texts(css("dialog .alert"))
    == ["2 changes to 1 lead in 2 statuses, from 2 Nov 2026 to 8 Jan 2027."]
  tab.type("Status changes", "{acme}\nCog,2062-11-02 09:00,Fresh")
  expect tab.texts(css("dialog .alert")) == [
    "3 changes to 2 leads in 2 statuses, from 2 Nov 2026 to 2 Nov 2062.",
    "1 change is in the future, and will still count Check line 3.",
  ]
  tab.click("Use these histories")
  expect top_line(tab) == "2 leads, as of 2 Nov 2062"
}

test "in any zone, the future begins at the device's next midnight" {
  (zone, today, tomorrow, midnight_in_utc) = each(
    ("UTC", "2027-01-08", "2027-01-09", "2027-01-09T00:00Z"),
    ("Pacific/Honolulu", "2027-01-07", "2027-01-08", "2027-01-08T10:00Z"),
    ("Asia/Tokyo", "2027-01-08", "2027-01-09", "2027-01-08T15:00Z"),
  )
  tab = open_blank_tab()
  tab.set_time_zone(zone)
  tab.visit("/")
  tab.click("Paste histories")
  tab.type("Status changes", "A,{today} 23:59:59.9,New\nB,{tomorrow},New\nC,{midnight_in_utc},New")
  expect tab.texts(css(".future :is(strong, p)"))
    == ["2 changes are in the future, and will still count", "Check lines 2, 3."]
}

test "each future change is counted once, and the first five are given by their lines" {
  (count, lines) = each((5, "3, 6, 9, 12, 15"), (7, "3, 6, 9, 12, 15 and others"))

  // The leads' first rows come in the opposite order, and a row with no status isn't a change.
  rows = List.filled_by(
    count,
    i => "L{count - 1 - i},2026-11-02,New\nX,2062-11-02,\nL{i},2062-11-02,New\n",
  )
  tab = previewing(rows.join("").repeat(2))
  expect tab.texts(css(".future :is(strong, p)"))
    == ["{count} changes are in the future, and will still count", "Check lines {lines}."]
}
