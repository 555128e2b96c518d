import test_tabs { BrowserTab, css, open_tab }
import ../page_tests/helpers/lost_leads { with_eon_reopened }
import ../page_tests/helpers/readings { figures, period_shown }
import ../page_tests/helpers/steps { give_own, paste, row, set_period }
import ../page_tests/helpers/three_weeks { with_three_weeks }

with test_tabs

fn titles(tab: BrowserTab) -> Text { tab.texts(css(".over-time thead th")).join(" | ") }

fn labels(tab: BrowserTab) -> List<Text> { tab.texts(css(".over-time .row-link")) }

fn marked(tab: BrowserTab) -> List<Text> { tab.texts(css(".over-time [aria-current=true]")) }

fn in_line(number: Int, selector: Str) -> Text {
  css(".over-time tbody tr:nth-child({number}) {selector}")
}

// Each line's figures are written as `figures` writes a row's.
fn lines(tab: BrowserTab) -> List<Text> {
  List.filled_by(labels(tab).size, i => tab.texts(in_line(i + 1, "b")).join(" | "))
}

const sales_weeks: List<Text> = [
  "1 | 16 h | 100% | 0 | 0 | 2 | 2",
  "2 | 14 h | 0% | 1 | 1 | 1 | 1",
  "0 | – | – | 0 | 0 | 1 | 2",
]

test "a team has a line for each week or month, and a closing status has none" {
  tab = with_three_weeks()
  tab.click(row("Sales"))
  expect labels(tab) == ["2 Nov 2026", "9 Nov 2026", "16 Nov 2026 so far"]
  expect lines(tab) == sales_weeks and marked(tab) == []
  expect tab.count(css(".over-time .cut-off")) == 0
  expect titles(tab)
    == "Week of | Complete visits | Median visit | Median, to scale | Went on | Bounced back | Returns | Missed deadlines | Still waiting"

  // The bars are for 16 and 14 hours, and a week with no median has none.
  widths = tab.bounding_boxes(css(".over-time .bar")).map(box => box.width)
  expect widths.map(width => (16.0 * width / widths[0]).to_fixed(1)) == ["16.0", "14.0"]

  tab.click("Month")
  expect labels(tab) == ["November 2026 so far"]
    and lines(tab) == ["3 | 16 h | 33% | 1 | 1 | 4 | 2"]
  tab.click(row("Lost"))
  expect tab.count(css(".over-time")) == 0
}

test "selecting a line makes it the period, and changes no line's figures" {
  tab = with_three_weeks()
  tab.click(row("Sales"))
  for i, period in ["2026-11-02/2026-11-08", "2026-11-09/2026-11-15", "2026-11-16/"] {
    tab.click(in_line(i + 1, ".row-link"))
    expect period_shown(tab) == period and figures(tab, "Sales") == sales_weeks[i]
    expect marked(tab) == [labels(tab)[i]] and lines(tab) == sales_weeks
  }

  tab.click("Undo")
  expect marked(tab) == ["9 Nov 2026"]
  set_period(tab, "2026-11-09", "2026-11-14")
  expect marked(tab) == [] and lines(tab) == sales_weeks
}

test "a status that was only selected for being the slowest stays selected" {
  tab = open_tab("/")
  paste(tab, "A,2026-11-02 09:00,New\nA,2026-11-09 09:00,Called\nA,2026-11-10 09:00,Won")

  // Any part of a line selects it.
  tab.point_at(css(".over-time tbody tr:nth-child(2)"), 600.0, 10.0)
  tab.pointer_down()
  tab.pointer_up()
  expect tab.texts(css(".finding em, .inspector h2")) == ["Called", "New"]
}

test "the lines follow regrouping, deadlines and working hours" {
  tab = with_three_weeks()
  set_period(tab, "2026-11-09", "2026-11-15")
  tab.click(row("Queue"))
  tab.click("Try it under Marketing")
  tab.click(row("Marketing"))
  expect lines(tab)[1] == "2 | 15.5 h | 50% | 0 | 1 | 1 | 2"
  tab.click("Put back")
  expect lines(tab)[1] == "1 | 3 h | 100% | 0 | 1 | 0 | 1"

  // Bolt now misses the deadline on the 9th, and Cog on the 10th, unless the 9th is a holiday.
  give_own(tab, "Queue", "16")
  expect lines(tab)[..2] == ["1 | 12 h | 100% | 0 | 0 | 0 | 2", "2 | 12 h | 50% | 0 | 1 | 2 | 1"]
  tab.click("Working hours")
  tab.type("Holiday", "2026-11-09")
  tab.click("Save")
  expect lines(tab)[1] == "2 | 8 h | 50% | 0 | 1 | 1 | 1"
}

test "a visit that's closed and reopened inside its branch is complete in both weeks" {
  tab = with_eon_reopened()
  tab.click(row("Sales"))
  expect lines(tab) == ["1 | 2 h | 0% | 0 | 0 | 0 | 0", "1 | 5 h | 100% | 0 | 0 | 0 | 0"]
}

test "quiet weeks have lines too, and beyond 26 the page says that it has the latest" {
  (first, notes) = each(("2026-05-25", 0), ("2026-05-24", 1))
  tab = open_tab("/")
  paste(tab, "A,{first},New\nB,2026-11-17,New")
  expect labels(tab).size == 26 and labels(tab)[0] == "25 May 2026"
  expect lines(tab)[1] == "0 | – | – | 0 | 0 | 0 | 1"
  expect tab.texts(css(".over-time .cut-off"))
    == List.filled(notes, "Showing the latest 26 weeks. The first change was on 24 May 2026.")
}

test "a phone has the outline's three figures, and the bars" {
  tab = with_three_weeks()
  tab.click(row("Sales"))
  tab.resize(each(320, 390), 800)
  expect titles(tab)
    == "Week of | Median visit | Median, to scale | Missed deadlines | Still waiting"
  expect lines(tab) == ["16 h | 2 | 2", "14 h | 1 | 1", "– | 1 | 2"]
  expect figures(tab, "Sales") == "16 h | 4 | 2" and tab.count(css(".over-time .bar")) == 2
  expect not tab.overflows_horizontally(css(".over-time :has(> table)"))
  expect not tab.overflows_horizontally(css("html"))
}
