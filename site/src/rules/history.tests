import ./workweek { day, hour }

const monday = 20_759 * day

// Each change is a status, and how many hours after Monday began it was entered.
fn history_at(hours: Int, changes: [(Str, Int)]) -> History? {
  var endings = Map<Text, Ending>()
  endings["lost"] = :lost
  dated = changes.map(((status, at)) => Change { status, at: monday + at * hour })
  History.of("Acme", dated, monday + hours * hour, Workweek {}, endings)
}

fn describe(found: History?) -> Text {
  history = found else return "nothing"
  stays = history.stays.map(stay => "{stay.status} {stay.worked / hour}").join(", ")
  "{stays}, {history.ending?.name else "waiting"}"
}

test "an open lead waits until the report's time, however its changes were ordered" {
  expect describe(history_at(35, [("called", 12), ("new", 10)])) == "new 2, called 7, waiting"
}

test "a closed lead's history stops when it closes" {
  expect describe(history_at(99, [("new", 10), ("lost", 12)])) == "new 2, lost 0, lost"
}

test "the time before a lead is reopened belongs to the status that closed it" {
  expect describe(history_at(16, [("lost", 10), ("new", 15)])) == "lost 5, new 1, waiting"
}

test "changes at the same time keep their order" {
  expect describe(history_at(11, [("new", 10), ("called", 10)])) == "new 0, called 1, waiting"
}

test "changes within one second go by their moments, and not by the export's order" {
  changes = [
    Change { status: "called", at: monday, leftover: 900 },
    Change { status: "new", at: monday, leftover: 100 },
  ]
  expect describe(History.of("Acme", changes, monday + day, Workweek {}, Map()))
    == "new 0, called 8, waiting"
}

test "changes after the report's time haven't happened yet" {
  expect describe(history_at(11, [("new", 10), ("lost", 12)])) == "new 1, waiting"
  expect describe(history_at(9, [("new", 10)])) == "nothing"
}
