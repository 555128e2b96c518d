import test_tabs { css }
import ../page_tests/helpers/one_week { with_one_week_arranged }
import ../page_tests/helpers/steps { row }

with test_tabs

test "each of a team's figures has its leads listed, longest first" {
  tab = with_one_week_arranged()
  cells = css(".lists tbody td")
  tab.click(row("Marketing"))
  expect tab.texts(cells).join(" | ")
    == "Kiwi | Fri 6 Nov 2026, 09:00 | 14 h | Queue | Still waiting | Lark | Mon 9 Nov 2026, 15:00 | 0 min | New | Still waiting"
  tab.click("Missed deadlines (2)")
  expect tab.texts(cells).join(" | ")
    == "Kiwi | Fri 6 Nov 2026, 11:00 | 12 h | 7 h | Queue | Still waiting | Ivy | Mon 2 Nov 2026, 10:00 | 9 h | 4 h | Queue | Went on to Called"
  tab.click("Complete visits (3)")
  expect tab.texts(css(".lists tbody td:nth-child(3)")) == ["10 h", "7 h", "5 h"]
  tab.click("Bounced back (0)")
  expect tab.is_visible("No lead was sent back from here.")
  tab.click(row("Sales"))
  expect tab.texts(cells).join(" | ")
    == "Jade | Mon 2 Nov 2026, 16:00 | 3 h | Called | Bounced back to Queue"
}
