// What the page shows when the times of day have a column of their own.
import test_tabs { css, role }
import ./helpers/readings { figures }
import ./helpers/steps { previewing, use_and_arrange }

with test_tabs

const header = "Lead,Date,Time,Status\n"

const acme = """
  Acme,2026-11-02,09:00,Fresh
  Acme,2026-11-02,2:30 PM,Called
  Acme,2026-11-03,10:00,Lost
  """

test "a column of times is found and read, with or without a header, and after a reload" {
  tab = previewing("{each(header, "")}{acme}")
  use_and_arrange(tab)
  tab.reload()
  expect figures(tab, "Marketing") == "1 | 5.5 h | 100% | 0 | 0 | 0 | 0"
  expect figures(tab, "Sales") == "1 | 3.5 h | 0% | 0 | 0 | 0 | 0"
  tab.click("Paste histories")

  // The options' values count from 0.
  expect tab.value("Time column") == "2" and tab.value("Lead column") == "0"
}

test "with None for the time, each change is at the start of its day" {
  tab = previewing("{each(header, "")}{acme}")
  tab.type("Time column", "None")
  use_and_arrange(tab)
  expect figures(tab, "Marketing") == "1 | 0 min | 100% | 0 | 0 | 0 | 0"
  expect figures(tab, "Sales") == "1 | 8 h | 0% | 0 | 0 | 0 | 0"
}

test "the time can't share a column" {
  tab = previewing("{header}{acme}")
  for column in ["1: Lead", "2: Date", "4: Status"] {
    tab.type("Time column", column)
    expect tab.texts(role(:alert)) == ["The time needs a column of its own, or else None."]
    expect tab.is_disabled("Use these histories")
  }

  tab.type("Time column", "3: Time")
  expect tab.is_enabled("Use these histories")
}

test "a time replaces the date's own, a blank one doesn't, and a bad one is reported" {
  tab = previewing("""
    {header}{acme}
    Bolt,2026-11-03,,Fresh
    Bolt,2026-11-03 00:00,9:30,Called
    Bolt,2026-11-03,25:00,Lost
    """)
  tab.type("Time column", "3: Time")
  expect tab.texts(css(".problems p")) == ["Line 7 has “25:00” for a time."]
  use_and_arrange(tab)
  expect figures(tab, "Marketing") == "2 | 3 h | 100% | 0 | 0 | 0 | 0"
  expect figures(tab, "Sales") == "1 | 3.5 h | 0% | 0 | 0 | 0 | 1"
}
