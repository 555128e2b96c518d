// What the page makes of the work that it finds in the browser.
import test_tabs { BrowserTab, css, open_blank_tab, open_tab, role }
import ./helpers/readings { closed_count, figures, miss_counts, period_shown }
import ./helpers/steps { drop_file, paste, row }

with test_tabs

fn opened_on(saved: Str) -> BrowserTab {
  tab = open_blank_tab()
  tab.store(:local, "workspace", saved)
  tab.visit("/")
  tab
}

// The first release saved this, with the rows in place of ROWS. It's never to be brought up to
// date.
const first_release = `{"source":{"text":"ROWS","layout":{"lead":0,"date":1,"status":3,"order":"month_first"}},"is_example":false,"outline":{"nodes":{"group:1":{"id":"group:1","name":"Marketing","kind":"team"},"group:2":{"id":"group:2","name":"Sales","kind":"team"},"status:fresh":{"id":"status:fresh","name":"Fresh","kind":"status","parent":"group:1"},"status:called":{"id":"status:called","name":"Called","kind":"status","parent":"group:2"},"status:lost":{"id":"status:lost","name":"Lost","kind":"status"}},"order":["group:1","group:2","status:lost","status:fresh","status:called"]},"endings":{"status:lost":"lost"},"deadlines":{},"week":{"workdays":[true,true,true,true,true,false,false],"opens":32400,"closes":61200,"holidays":[]}}`

fn saved_by_first_release(rows: Str) -> Text {
  first_release.replace("ROWS", rows.replace("\n", `\n`))
}

test "older work keeps its figures: its direction is guessed, and its times' column isn't read" {
  tab = opened_on(saved_by_first_release("""
    Lead,Date,Time,Status
    Acme,2026-11-03,10:00,Lost
    Acme,2026-11-02,2:30 PM,Called
    Acme,2026-11-02,09:00,Fresh
    """))
  expect figures(tab, "Marketing") == "1 | 0 min | 100% | 0 | 0 | 0 | 0"
  expect figures(tab, "Sales") == "1 | 8 h | 0% | 0 | 0 | 0 | 0"
}

test "older work has no deadline on any team" {
  tab = opened_on(saved_by_first_release("Acme,2026-11-02,,Fresh\nAcme,2026-11-30,,Called"))
  tab.click(row("Marketing"))
  expect tab.value("Deadline for each status") == ""
    and miss_counts(tab, "Marketing Sales") == "0 0"
}

test "older work has a day of three exports put in order, whichever reader it was saved with" {
  (fresh, called, lost) =
    ("A,2026-11-03,,Fresh\n", "A,2026-11-04,,Called\n", "A,2026-11-04,,Lost\n")
  saved = saved_by_first_release([fresh, called, lost, fresh, called, called].join(""))
  edition = each("", `"edition":"first",`, `"edition":"second",`)
  tab = opened_on(saved.replace(`"layout":`, edition + `"layout":`))
  expect closed_count(tab, "Lost") == "1 lead closed as lost"
}

test "older work's order of day and month stays while the rows leave it open, but is only a guess" {
  saved = saved_by_first_release("Acme,02/11/2026,,Fresh")
  tab = opened_on(saved.replace("month_first", "day_first"))
  tab.click("Paste histories")
  for (name, date, order) in [("open", "3/11", "day_first"), ("shown", "11/13", "month_first")] {
    drop_file(tab, name, "Acme,02/11/2026,,Fresh\nAcme,{date}/2026,,Called")
    expect tab.value("Dates like 3/4/26") == order
  }
}

test "older work's statuses keep their meanings, whatever would be guessed now" {
  rows = "Acme,2026-11-02,,Fresh\nAcme,2026-11-03,,Called"
  saved = saved_by_first_release(rows).replace("Called", "Closed/Won")
  tab = opened_on(saved.replace("status:called", "status:closed/won"))
  expect figures(tab, "Closed/Won") == "0 | – | – | 0 | 0 | 0 | 1"
  paste(tab, "Bolt,2026-11-03,Closed/Won")
  expect figures(tab, "Closed/Won") == "0 | – | – | 0 | 0 | 0 | 1"
}

// This has a value in each of the workspace's fields. It's never to be brought up to date either.
const mid_trial = `{"source":{"text":"Acme,2026-11-02 09:00,Queue\nAcme,2026-11-17 09:00,Won","layout":{"lead":0,"date":1,"status":2,"order":"month_first","is_order_picked":false}},"is_example":false,"outline":{"nodes":{"group:1":{"id":"group:1","name":"Marketing","kind":"team"},"group:2":{"id":"group:2","name":"Sales","kind":"team","shared_deadline":10800},"status:queue":{"id":"status:queue","name":"Queue","kind":"status","parent":"group:1"},"status:won":{"id":"status:won","name":"Won","kind":"status"}},"order":["group:1","group:2","status:won","status:queue"]},"baseline":{"nodes":{"group:1":{"id":"group:1","name":"Marketing","kind":"team"},"group:2":{"id":"group:2","name":"Sales","kind":"team","shared_deadline":10800},"status:queue":{"id":"status:queue","name":"Queue","kind":"status","parent":"group:2"},"status:won":{"id":"status:won","name":"Won","kind":"status"}},"order":["group:1","group:2","status:won","status:queue"]},"endings":{"status:won":"won"},"deadlines":{"status:queue":72000},"week":{"workdays":[true,true,true,true,true,false,false],"opens":32400,"closes":61200,"holidays":[]},"from":"2026-11-03","as_of":"2026-11-15"}`

test "a trial, both kinds of deadline and a period open as they were, and are saved the same way" {
  tab = opened_on(mid_trial)
  expect tab.texts(css(".trial p")) == ["1 in Queue: Sales → Marketing"]
  expect tab.value("Deadline in hours") == "20" and period_shown(tab) == "2026-11-03/2026-11-15"
  tab.click("Put back")
  expect tab.stored(:local, "workspace") != mid_trial
  tab.click("Undo")
  expect tab.stored(:local, "workspace") == mid_trial
}

// The latest change can move to the day before when the device's zone changes.
test "a saved From that has come to be after the report's time is pointed out" {
  saved = saved_by_first_release("Acme,2026-11-02,,Fresh\nAcme,2026-11-03,,Called")
  tab = opened_on(saved.replace(`"week":`, `"from":"2026-11-04","week":`))
  expect tab.has_text(role(:alert), "From can't be after 3 Nov 2026.")
  expect figures(tab, "Marketing") == "0 | – | – | 0 | 0 | 0 | 0"
  tab.click("All time")
  expect figures(tab, "Marketing") == "1 | 8 h | 100% | 0 | 0 | 0 | 0"
}

const notice = "Your saved work couldn't be read, so this is the example instead."

test "saved work that can't be read is owned up to, until something new is saved" {
  tab = opened_on("oops")
  expect tab.is_visible("Invented example") and tab.is_visible(notice)
  paste(tab, "A,2026-11-02,New")
  expect not tab.is_visible(notice)
  tab.reload()
  expect not tab.is_visible(notice) and tab.stored(:local, "workspace.unread") == "oops"
}

test "a first visit has no such notice" {
  tab = open_tab("/")
  expect tab.is_visible("Invented example") and not tab.is_visible(notice)
}

test "however saved work is damaged, the page shows the example and says why" {
  set_time_limit(2m)
  whole = saved_by_first_release("Acme,2026-11-02,,Fresh")
  damaged: Text = each(
    "",
    "null",
    whole.first_bytes(200),
    whole.replace("month_first", "year_first"),
    whole.replace(`"parent":"group:1"`, `"parent":"group:9"`),
    whole.replace("32400", "70000"),
    whole.replace("Acme", `\"Acme`),
  )
  tab = opened_on(damaged)
  expect tab.is_visible("Invented example") and tab.is_visible(notice)

  // Another tab may mend it. If that damages it again, this one has the work until it's reloaded.
  tab.store(:local, "workspace", whole)
  expect not tab.is_visible("Invented example") and not tab.is_visible(notice)
  tab.store(:local, "workspace", damaged)
  expect not tab.is_visible("Invented example") and not tab.is_visible(notice)
  tab.reload()
  expect tab.is_visible("Invented example") and tab.is_visible(notice)
}

test "a paste that there's no room to save isn't called the example" {
  tab = opened_on("oops")
  tab.set_storage_full(true)
  paste(tab, "A,2026-11-02,New")
  expect not tab.is_visible("Invented example") and not tab.is_visible(notice)
}
