import messages
import ./sheet { guess_layout, rows_of }

with Intl = messages.English { offset: 0s }

fn pasted(text: Str) -> ChangeLog {
  rows = rows_of(text) catch e { panic("{e}") }
  read(rows, guess_layout(rows))
}

fn stories(log: ChangeLog) -> List<Text> {
  log.leads.map(
    (lead, changes) => "{lead}: {changes.map(it => "{log.names[it.status]}").join(" ")}"
  )
}

test "columns are found with any separator, in any order, with or without a header" {
  text = each(
    "Acme,2026-11-02,New\nAcme,2026-11-03,Called",
    "2026-11-02\tAcme\tNew\r\n\r\n2026-11-03\t Acme \tCalled\r\n",
    "Status;When;Lead\nNew;2.11.2026;Acme\nCalled;13.11.2026;Acme",
    "Edited By,Lead ID,Old Value,New Value,Edit Date\nAl,Acme,,New,11/2/2026 9:00 AM\nBo,Acme,New,Called,11/3/2026 9:00 AM",
  )
  expect stories(pasted(text)) == ["Acme: New Called"] and pasted(text).problems.is_empty()
}

test "the date of the change is preferred to the date that the lead was created" {
  rows = rows_of("Created,Lead,Status,Changed\n2026-01-01,Acme,New,2026-11-02")
  expect guess_layout(rows) == Layout { lead: 1, date: 3, status: 2, order: :month_first }
}

test "a status matches in any case, but a lead doesn't" {
  expect stories(pasted("a1,2026-11-02,New\nA1,2026-11-02,NEW")) == ["a1: New", "A1: New"]
}

test "an export with the newest first is turned round, so that ties come out right" {
  log = pasted("A,2026-11-03,Won\nA,2026-11-02,Called\nA,2026-11-02,New")
  expect stories(log) == ["A: New Called Won"]
  expect log.usual_order() == ["status:new", "status:called", "status:won"]
}

test "each row that can't be read is reported, even the first" {
  log = pasted("A,2026-02-30,New\nA,2026-11-02,New\n\n,2026-11-02,New\nB,2026-11-02\nB,,New")
  expect stories(log) == ["A: New"]
  expect log.problems.map(it => "{it.line} {it.reason}")
    == ["1 has “2026-02-30” for a date", "4 has no lead", "5 has no status", "6 has no date"]
}

test "no text makes the reader panic" (text: Text) {
  rows = rows_of(text) catch _ { return }
  _ = read(rows, guess_layout(rows)).usual_order()
}
