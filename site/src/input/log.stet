// Gathers pasted rows into each lead's status changes.
import unicode
import ../rules/history { Change }
import ../rules/workweek { Time }
import ./dates
import ./sheet { Layout, Row }

pub data Problem { key line: Int, reason: Text }

pub data ChangeLog {
  leads: Map<Text, List<Change>> = Map(),
  // This has each status's name as it was first spelled, by its id.
  names: Map<Text, Text> = Map(),
  problems: List<Problem> = [],
  repeats: Int = 0,  // This many rows were ignored, for saying what another row says.
}

// Statuses match whatever their case. Leads don't, since some CRMs' ids differ only in that.
pub fn status_id(name: Str) -> Text { "status:{unicode.name_key(name)}" }

pub fn read(rows: [Row], layout: Layout) -> ChangeLog {
  // No lead is left with the same change twice.
  claim every _, changes in result.leads {
    every later in 0..changes.size {
      every earlier in 0..later { changes[earlier] != changes[later] }
    }
  }

  var log = ChangeLog {}
  for i, row in rows {
    if i == 0 and is_header(row, layout) { continue }
    log.add(row, layout) catch problem { log.problems.push(problem) }
  }

  // Changes made at the same moment stay in this order, so it matters which way the export runs.
  if log.is_newest_first() {
    for _, edit changes in log.leads { changes.reverse() }
  }

  for _, edit changes in log.leads {
    kept = without_repeats(changes)
    log.repeats += changes.size - kept.size
    changes = kept
  }

  log
}

// Of the copies of a change, this keeps the last.
fn without_repeats(changes: [Change]) -> List<Change> {
  claim every change in changes { result.has(change) }
  claim every change in result { changes.has(change) }

  Set.of(changes.reversed()).keys().reversed()
}

pub fn is_header(first_row: Row, layout: Layout) -> Bool {
  title = first_row.cell(layout.date)
  not title.is_empty() and not title.bytes.any(byte => byte.is_digit())
}

fn ChangeLog.add(edit self, row: Row, layout: Layout) {
  (lead, date, name) = (row.cell(layout.lead), row.cell(layout.date), row.cell(layout.status))
  if lead.is_empty() { fail Problem { line: row.line, reason: "has no lead" } }
  if name.is_empty() { fail Problem { line: row.line, reason: "has no status" } }
  if date.is_empty() { fail Problem { line: row.line, reason: "has no date" } }
  stamp = dates.read(date, layout.order)
    else fail Problem { line: row.line, reason: "has “{date.first_bytes(40)}” for a date" }

  status = status_id(name)
  if not @names.has(status) { @names[status] = name }
  @leads.get_or_insert(lead, []).push(Change { status, at: stamp.at, leftover: stamp.leftover })
}

fn ChangeLog.is_newest_first(self) -> Bool {
  var rising = 0, falling = 0
  for _, changes in @leads {
    for i in 1..changes.size {
      // Where an export starts over, its last row meets its first. That's no step of the lead's.
      if changes[i - 1] == changes[changes.size - 1] and changes[i] == changes[0] { continue }
      if changes[i].moment() > changes[i - 1].moment() { rising += 1 }
      if changes[i].moment() < changes[i - 1].moment() { falling += 1 }
    }
  }

  falling > rising
}

pub fn ChangeLog.times(self) -> List<Time> {
  @leads.values().flat_map(changes => changes.map(change => change.at))
}

// Returns the statuses' ids, ordered by how many steps leads take to first reach each, on average.
pub fn ChangeLog.usual_order(self) -> List<Text> {
  var steps = Map<Text, List<Int>>()
  for _, changes in @leads {
    var seen = Set<Text>()
    for change in changes.sorted_by(it => it.moment()) {
      if seen.add(change.status) { steps.get_or_insert(change.status, []).push(seen.size) }
    }
  }

  steps.keys().sorted_by(status => 1000 * steps[status].sum() / steps[status].size)
}
