// A shorthand for pastes and what's read from them, which the tests in this folder share.
import ./log { ChangeLog, read }
import ./sheet { Direction, Layout, guess_layout, rows_of }

pub fn pasted(text: Str, direction: Direction? = none) -> ChangeLog {
  rows = rows_of(text) catch e { panic("{e}") }
  read(rows, Layout { ..guess_layout(rows), direction })
}

pub fn stories(log: ChangeLog) -> List<Text> {
  log.leads.map(
    (lead, changes) => "{lead}: {changes.map(it => "{log.names[it.status]}").join(" ")}"
  )
}

pub type Lead = acme | bolt | cog
pub type Status = fresh | queued | called | demo | lost
pub type Hour = Int where 9 <= it <= 12
pub data Entry { lead: Lead, hour: Hour, status: Status }

pub fn line(entry: Entry, is_respelled: Bool = false) -> Text {
  if is_respelled {
    "{entry.lead.name},11/2/2026 {entry.hour}:00:00,{entry.status.name.upper_ascii()}\n"
  } else {
    "{entry.lead.name},2026-11-02 {entry.hour.zero_pad(2)}:00,{entry.status.name}\n"
  }
}

// The page's figures depend on nothing else that's in a paste.
pub fn expect_same_twice_over(text: Str) {
  for picked in [none, some(Direction.oldest_first), some(Direction.newest_first)] {
    (once, twice) = (pasted(text, direction: picked), pasted("{text}{text}", direction: picked))
    expect twice.leads == once.leads
    expect twice.names == once.names and twice.usual_order() == once.usual_order()
  }
}
