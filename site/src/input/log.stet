// Gathers pasted rows into each lead's status changes.
import time
import unicode
import ../rules/history { Change }
import ../rules/workweek { Time, date_of }
import ./dates { Stamp }
import ./row_order { each_change_once, likeliest_direction, oldest_first }
import ./row_order_spec { keeps_the_order_of }
import ./sheet { Direction, Layout, Row }

pub data Problem { key line: Int, reason: Text }

pub data ChangeLog {
  leads: Map<Text, List<Change>> = Map(),
  // This has each status's name as it was first spelled, by its id.
  names: Map<Text, Text> = Map(),
  problems: List<Problem> = [],
  repeats: Int = 0,  // This many rows were ignored, for saying what another row says.
  direction: Direction = :oldest_first,  // This is the way that the rows were taken to run.
}

// Statuses match whatever their case. Leads don't, since some CRMs' ids differ only in that.
pub fn status_id(name: Str) -> Text { "status:{unicode.name_key(name)}" }

pub fn read(rows: [Row], layout: Layout) -> ChangeLog {
  // No lead is left with the same change twice.
  claim every _, changes in result.leads {
    every later in 0..changes.size {
      every earlier in 0..later { changes[earlier] != changes[later] }
    }
  }

  // A direction that someone has picked is never overruled.
  claim layout.direction is none or layout.direction == result.direction

  var log = ChangeLog {}
  for row in rows {
    log.add(row, layout) catch problem { log.problems.push(problem) }
  }

  if rows.first() is some(top) and log.is_header(top, layout) {
    headers = Set.of(rows.filter(row => row.cells == top.cells).map(row => row.line))
    log.problems.retain(problem => not headers.has(problem.line))
  }

  log.put_in_order(layout.direction)
  log
}

// A row that names one of the leads or the statuses is a change with a bad date, and no header.
fn ChangeLog.is_header(self, first_row: Row, layout: Layout) -> Bool {
  title = first_row.cell(layout.date)
  not title.is_empty()
    and not dates.has_digit(title)
    and not @leads.has(first_row.cell(layout.lead))
    and not @names.has(status_id(first_row.cell(layout.status)))
}

fn ChangeLog.add(edit self, row: Row, layout: Layout) {
  change = change_in(row, layout)
  if not @names.has(change.status) { @names[change.status] = row.cell(layout.status) }
  @leads.get_or_insert(row.cell(layout.lead), []).push(change)
}

fn change_in(row: Row, layout: Layout) -> Change {
  (lead, name) = (row.cell(layout.lead), row.cell(layout.status))
  if lead.is_empty() { fail Problem { line: row.line, reason: "has no lead" } }
  if name.is_empty() { fail Problem { line: row.line, reason: "has no status" } }
  stamp = stamp_of(row, layout)
  Change { status: status_id(name), at: stamp.at, leftover: stamp.leftover }
}

fn stamp_of(row: Row, layout: Layout) -> Stamp {
  cell = row.cell(layout.date)
  if cell.is_empty() { fail Problem { line: row.line, reason: "has no date" } }
  time: Str = if layout.time is some(column) { row.cell(column) } else { "" }
  if time.is_empty() {
    return dates.read(cell, layout.order) else fail misread(row, cell, "date")
  }

  date = dates.without_time(cell)
  if dates.read(date, layout.order) is none { fail misread(row, cell, "date") }
  dates.read_with_time(date, time, layout.order) else fail misread(row, time, "time")
}

fn misread(row: Row, cell: Str, noun: Str) -> Problem {
  Problem { line: row.line, reason: "has “{cell.first_bytes(40)}” for a {noun}" }
}

// Changes made at the same moment stay in this order, so it matters which way the export runs.
fn ChangeLog.put_in_order(edit self, picked: Direction?) {
  claim @direction == (picked else likeliest_direction(old @leads))
  claim every lead, _ in old @leads { @leads.has(lead) }
  claim every lead, changes in @leads {
    old @leads.get(lead) is some(listed)
      and changes == each_change_once(oldest_first(listed, @direction))
  }

  claim every lead, changes in @leads {
    old @leads.get(lead) is some(listed)
      and keeps_the_order_of(changes, oldest_first(listed, @direction))
  }

  @direction = picked else likeliest_direction(@leads)
  direction = @direction
  for _, edit changes in @leads {
    kept = each_change_once(oldest_first(changes, direction))
    @repeats += changes.size - kept.size
    changes = kept
  }
}

pub fn ChangeLog.times(self) -> List<Time> {
  @leads.values().flat_map(changes => changes.map(change => change.at))
}

// Returns the line on which each change that's dated after `today` first appears. The log has no
// lines, so this takes the rows that it was read from, and reads them again if it has to.
pub fn ChangeLog.lines_after(self, today: time.Date, rows: [Row], layout: Layout) -> List<Int> {
  latest = @times().max() else return []
  if date_of(latest) <= today { return [] }

  var seen = Set<(Text, Change)>(), lines = List<Int>()
  for row in rows {
    change = change_in(row, layout) catch _ { continue }
    if date_of(change.at) > today and seen.add((row.cell(layout.lead), change)) {
      lines.push(row.line)
    }
  }

  lines
}

// Returns the statuses' ids, ordered by how many steps leads take to first reach each, on average.
pub fn ChangeLog.usual_order(self) -> List<Text> {
  var steps = Map<Text, List<Int>>()
  for _, changes in @leads {
    var seen = Set<Text>()
    for change in changes.sorted_by(it => it.moment()) {
      if seen.add(change.status) { steps.get_or_insert(change.status, []).push(seen.size) }
    }
  }

  steps.keys().sorted_by(status => 1000 * steps[status].sum() / steps[status].size)
}
