// What the page guesses that a status means.
import test_tabs { BrowserTab, open_tab }
import ./helpers/readings { closed_count, figures }
import ./helpers/steps { paste, row }

with test_tabs

fn meaning(tab: BrowserTab, status: Str) -> Text {
  tab.click(row(status))
  tab.value("A lead here is")
}

test "a closing word is found next to punctuation, but not before an apostrophe" {
  names = [
    "Closed (Won)", "Closed/Lost", "Closed (Not Won)", "Won't respond", "Won’t buy",
    "Not yet converted",
  ]
  var rows = ""
  for i, name in names { rows += "L{i},2026-11-02,New\nL{i},2026-11-03,{name}\n" }

  tab = open_tab("/")
  paste(tab, rows)
  expect names.map(name => meaning(tab, name)) == ["won", "lost", "lost", "", "", ""]
  expect closed_count(tab, "Closed/Lost") == "1 lead closed as lost"
  expect figures(tab, "Won’t buy") == "0 | – | – | 0 | 0 | 0 | 1"
}

test "a status that was made to mean waiting isn't guessed again after a paste that lacks it" {
  rows = "A,2026-11-02,New\nA,2026-11-03,Almost won"
  tab = open_tab("/")
  paste(tab, rows)
  expect meaning(tab, "Almost won") == "won"
  tab.type("A lead here is", "waiting")
  paste(tab, "A,2026-11-02,New")
  paste(tab, rows)
  expect meaning(tab, "Almost won") == ""
}
