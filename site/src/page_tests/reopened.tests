// What the page shows for leads that were closed and then changed again. There are 160 working
// hours from November 2 to the same time on November 30.
import test_tabs { BrowserTab, css }
import ./helpers/lost_leads { two_lost_leads, with_lost_in_sales }
import ./helpers/readings { ages_on_arrival, closed_count, figures }
import ./helpers/steps { move, row }

with test_tabs

const sales_with_just_acme = "1 | 2 h | 0% | 0 | 0 | 0 | 0"

fn after(rows: Str) -> BrowserTab { with_lost_in_sales("{two_lost_leads}\n{rows}") }

fn complete_visits(tab: BrowserTab, name: Str) -> Text {
  tab.click(row(name))
  tab.click(css("[role=tab]", showing: "Complete visits"))
  tab.texts(css(".lists tbody td")).join(" | ")
}

test "a lead that enters a team only by being closed hasn't visited it" {
  tab = after("")
  expect figures(tab, "Sales") == sales_with_just_acme
  expect ages_on_arrival(tab) == ["0 min", "1 h"]
  expect closed_count(tab, "Lost") == "2 leads closed as lost"
}

test "nor has it once it's reopened" {
  tab = after("Bolt,2026-11-30 11:00,Fresh")
  expect figures(tab, "Sales") == sales_with_just_acme
  expect ages_on_arrival(tab) == ["0 min", "1 h"]
  expect figures(tab, "Marketing") == "2 | 1.5 h | 50% | 0 | 1 | 0 | 1"
  expect closed_count(tab, "Lost") == "1 lead closed as lost"
  expect tab.texts(css(".map text")) == ["1 handed on"]
  tab.click(row("Marketing"))
  tab.click("Bolt")
  expect tab.texts(css(".stays li > :not(.muted)")).join(" ") == "Fresh 2 h Lost 160 h Fresh 0 min"
}

test "a visit that was lost stays lost when another team reopens the lead" {
  tab = after("Acme,2026-11-30 11:00,Fresh")
  expect figures(tab, "Sales") == sales_with_just_acme
  expect complete_visits(tab, "Sales") == "Acme | Mon 2 Nov 2026, 10:00 | 2 h | Lost | Lost"
  expect tab.texts(css(".map text")) == ["1 handed on"]
}

test "a lead that's closed and reopened inside a team makes one visit, without the closed hours" {
  tab = after("Acme,2026-11-30 11:00,Called\nAcme,2026-11-30 14:00,Fresh")
  expect figures(tab, "Sales") == "1 | 5 h | 0% | 1 | 0 | 0 | 0"
  expect figures(tab, "Called") == "2 | 2.5 h | 0% | 1 | 1 | 0 | 0"
  move(tab, "Lost", "No team")
  expect figures(tab, "Sales") == "2 | 2.5 h | 0% | 1 | 1 | 0 | 0"
}

test "closing a lead again lengthens no visit" {
  tab = after("Bolt,2026-11-30 11:00,Lost\nAcme,2026-11-30 11:00,Junk")
  move(tab, "Junk", "Sales")
  expect figures(tab, "Sales") == sales_with_just_acme
  expect closed_count(tab, "Lost") == "1 lead closed as lost"
  expect closed_count(tab, "Junk") == "1 lead closed as lost"
}

test "a lead arrives when its first open status begins, and reopening it is no handoff" {
  tab = after("Bolt,2026-11-03 11:00,Called\nBolt,2026-11-03 15:00,Lost")
  expect figures(tab, "Sales") == "2 | 3 h | 0% | 0 | 0 | 0 | 0"
  expect ages_on_arrival(tab) == ["0 min", "5.5 h"]
  expect complete_visits(tab, "Sales")
    == "Bolt | Tue 3 Nov 2026, 11:00 | 4 h | Lost | Lost | Acme | Mon 2 Nov 2026, 10:00 | 2 h | Lost | Lost"
  expect tab.texts(css(".map text")) == ["1 handed on"]
}

test "a lead's history gives its closed hours to their status, and to no team's visit" {
  tab = after(
    "Acme,2026-11-30 11:00,Called\nAcme,2026-11-30 14:00,Fresh\nBolt,2026-11-30 11:00,Fresh"
  )
  tab.click(row("Marketing"))
  tab.click("Bolt")
  expect tab.texts(css(".lane-team > div")) == ["Marketing, 2 h", "Marketing, 3 h"]
  expect tab.texts(css(".lane-status > div")) == ["Fresh, 2 h", "Lost, 160 h", "Fresh, 3 h"]
  tab.press("escape")
  tab.click("Acme")
  expect tab.texts(css(".lane-team > div"))
    == ["Marketing, 1 h", "Sales, 5 h, apart from 159 h closed"]
  expect tab.texts(css(".lane-status > div"))
    == ["Fresh, 1 h", "Called, 2 h", "Lost, 159 h", "Called, 3 h"]
}
