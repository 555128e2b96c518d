// Gathers pasted rows into each lead's status changes.
import time
import unicode
import ../rules/history { Change }
import ../rules/workweek { Time, date_of }
import ./dates { Stamp }
import ./row_order {
  at_moment_of, batches_of, copies_are_not_single, filter_last_copies, fullest_is_last,
  has_no_cut_copies, is_doubled, is_fullest, is_single, keeps_the_order_of, last_copies, moment_of,
  never_falls, singles_are_last_copies,
}
import ./sheet { Direction, Layout, Row }

pub data Problem { key line: Int, reason: Text }

pub data ChangeLog {
  leads: Map<Text, List<Change>> = Map(),
  // This has each status's name as it was first spelled, by its id.
  names: Map<Text, Text> = Map(),
  problems: List<Problem> = [],
  repeats: Int = 0,  // This many rows were ignored, for saying what another row says.
  direction: Direction = :oldest_first,  // This is the way that the rows were taken to run.
}

// Statuses match whatever their case. Leads don't, since some CRMs' ids differ only in that.
pub fn status_id(name: Str) -> Text { "status:{unicode.name_key(name)}" }

pub fn read(rows: [Row], layout: Layout) -> ChangeLog {
  // No lead is left with the same change twice.
  claim every _, changes in result.leads {
    every later in 0..changes.size {
      every earlier in 0..later { changes[earlier] != changes[later] }
    }
  }

  // A direction that someone has picked is never overruled.
  claim layout.direction is none or layout.direction == result.direction

  var log = ChangeLog {}
  for row in rows {
    log.add(row, layout) catch problem { log.problems.push(problem) }
  }

  if rows.first() is some(top) and log.is_header(top, layout) {
    headers = Set.of(rows.filter(row => row.cells == top.cells).map(row => row.line))
    log.problems.retain(problem => not headers.has(problem.line))
  }

  log.put_in_order(layout.direction)
  log
}

// Changes made at the same moment stay in this order, so it matters which way the export runs.
fn ChangeLog.put_in_order(edit self, picked: Direction?) {
  claim @direction == (picked else (old self).likeliest_direction())
  claim every lead, _ in old @leads { @leads.has(lead) }
  claim every lead, changes in @leads {
    old @leads.get(lead) is some(listed) and changes == tidied(oldest_first(listed, @direction))
  }

  claim every lead, changes in @leads {
    old @leads.get(lead) is some(listed)
      and keeps_the_order_of(changes, oldest_first(listed, @direction))
  }

  @direction = picked else @likeliest_direction()
  direction = @direction
  for _, edit changes in @leads {
    kept = tidied(oldest_first(changes, direction))
    @repeats += changes.size - kept.size
    changes = kept
  }
}

fn oldest_first(listed: [Change], direction: Direction) -> List<Change> {
  claim result.size == listed.size
  claim every i, change in result {
    change == listed[if direction == :oldest_first { i } else { listed.size - 1 - i }]
  }

  if direction == :newest_first { listed.reversed() } else { listed }
}

// Returns a lead's changes, each once.
fn tidied(listed: [Change]) -> List<Change> {
  claim every change in listed { result.has(change) }
  claim every change in result { listed.has(change) }
  claim keeps_the_order_of(result, listed)

  whole = without_cut_copies(listed)
  kept = without_repeats(whole)
  proof filter_last_copies(whole, it => is_single(it, listed))
  proof singles_are_last_copies(listed, it => is_single(it, listed))
  prove if every change in listed { is_single(change, listed) } { kept == listed } by {
    filter_all(kept, it => is_single(it, listed))
  }

  prove every batch in batches_of(listed) {
    if is_fullest(batch, batches_of(listed)) and at_moment_of(batch, whole).ends_with(batch) {
      at_moment_of(batch, kept) == last_copies(batch)
    }
  } by {
    fullest_is_last(batch, whole, listed)
  }

  kept
}

// An export that was taken partway through a timestamp has only the first of its changes. If it's
// listed after a fuller one, those copies mustn't pass for the last, so this drops them.
fn without_cut_copies(changes: [Change]) -> List<Change> {
  claim every change in changes { result.has(change) }
  claim every change in result { changes.has(change) }

  // A trip out and back within one export is never taken for such a copy.
  claim if has_no_cut_copies(changes) { result == changes }
  claim result.filter(it => is_single(it, changes)) == changes.filter(it => is_single(it, changes))
  claim if not never_falls(changes) and not is_doubled(changes) {
    every batch in batches_of(changes) {
      if is_fullest(batch, batches_of(changes)) { at_moment_of(batch, result).ends_with(batch) }
    }
  }

  if changes.is_sorted_by(change => change.moment()) { return changes }

  // Where an unsorted export is pasted twice, its last rows could join its first in one batch.
  half = changes.size / 2
  if changes[..half] == changes[half..] {
    prove changes == changes[..half] + changes[..half]
    prove every change in changes { not is_single(change, changes) }
    once = without_cut_copies(changes[..half])
    proof filter_none(once, it => is_single(it, changes))
    proof filter_none(changes, it => is_single(it, changes))
    return once
  }

  batches = changes.chunks_by(change => change.moment())
  var kept = List<Change>(), latest = Map<(Time, Int), Int>()
  for at, batch in batches {
    invariant every moment, i in latest { 0 <= i < at and moment_of(batches[i]) == moment }
    invariant every i in 0..at {
      every change in batches[i] { kept.has(change) }
    }

    invariant if has_no_cut_copies(changes) { kept == batches[..at].flat_map(it => it) }
    invariant kept.filter(it => is_single(it, changes))
      == batches[..at].flat_map(it => it).filter(it => is_single(it, changes))
    invariant every _, i in latest { at_moment_of(batches[i], kept).ends_with(batches[i]) }
    invariant every full in batches[..at] {
      if is_fullest(full, batches) {
        latest.get(full[0].moment()) is some(i) and batches[i] == full
      }
    }

    moment = batch[0].moment()
    if latest.get(moment) is some(i) and is_cut_copy(batch, batches[i]) {
      prove batches.flat_map(it => it) == changes
      prove every change in batch { not is_single(change, changes) } by {
        copies_are_not_single(batches, i, at, change)
      }

      proof filter_none(batch, it => is_single(it, changes))
      continue
    }

    prove at_moment_of(batch, batch) == batch
    prove every other in batches {
      moment_of(other) == moment or at_moment_of(other, batch).size == 0
    }

    latest[moment] = at
    kept.extend(batch)
  }

  kept
}

// Each of these is a run of changes with the same moment.
fn is_cut_copy(batch: [Change], fuller: [Change]) -> Bool {
  if fuller.starts_with(batch) { return true }

  // Where one export ends at the moment that the next begins, a run has the rows of both.
  batch.first() == fuller.first()
    and batch.all(change => fuller.has(change))
    and fuller.any(change => not batch.has(change))
}

// Of the copies of a change, this keeps the last.
fn without_repeats(changes: [Change]) -> List<Change> {
  claim every change in changes { result.has(change) }
  claim every change in result { changes.has(change) }
  claim every later in 0..result.size {
    every earlier in 0..later { result[earlier] != result[later] }
  }

  claim result == last_copies(changes)

  var kept = Set<Change>()
  for at, change in reverse changes {
    invariant every it: Change { kept.has(it) == changes[at..].has(it) }

    kept.add(change)
  }

  kept.keys().reversed()
}

// A row that names one of the leads or the statuses is a change with a bad date, and no header.
fn ChangeLog.is_header(self, first_row: Row, layout: Layout) -> Bool {
  title = first_row.cell(layout.date)
  not title.is_empty()
    and not dates.has_digit(title)
    and not @leads.has(first_row.cell(layout.lead))
    and not @names.has(status_id(first_row.cell(layout.status)))
}

fn ChangeLog.add(edit self, row: Row, layout: Layout) {
  change = change_in(row, layout)
  if not @names.has(change.status) { @names[change.status] = row.cell(layout.status) }
  @leads.get_or_insert(row.cell(layout.lead), []).push(change)
}

fn change_in(row: Row, layout: Layout) -> Change {
  (lead, name) = (row.cell(layout.lead), row.cell(layout.status))
  if lead.is_empty() { fail Problem { line: row.line, reason: "has no lead" } }
  if name.is_empty() { fail Problem { line: row.line, reason: "has no status" } }
  stamp = stamp_of(row, layout)
  Change { status: status_id(name), at: stamp.at, leftover: stamp.leftover }
}

fn stamp_of(row: Row, layout: Layout) -> Stamp {
  cell = row.cell(layout.date)
  if cell.is_empty() { fail Problem { line: row.line, reason: "has no date" } }
  time: Str = if layout.time is some(column) { row.cell(column) } else { "" }
  if time.is_empty() {
    return dates.read(cell, layout.order) else fail misread(row, cell, "date")
  }

  date = dates.without_time(cell)
  if dates.read(date, layout.order) is none { fail misread(row, cell, "date") }
  dates.read_with_time(date, time, layout.order) else fail misread(row, time, "time")
}

fn misread(row: Row, cell: Str, noun: Str) -> Problem {
  Problem { line: row.line, reason: "has “{cell.first_bytes(40)}” for a {noun}" }
}

spec fn never_rises(changes: [Change]) -> Bool {
  every later in 0..changes.size {
    every earlier in 0..later { changes[earlier].moment() >= changes[later].moment() }
  }
}

fn ChangeLog.likeliest_direction(self) -> Direction {
  // If every lead's rows run the same way, and some lead has two moments, the guess is right.
  claim if every _, changes in @leads { never_falls(changes) } { result == :oldest_first }
  claim if every _, changes in @leads { never_rises(changes) } {
    (result == :newest_first) == any _, changes in @leads { not never_falls(changes) }
  }

  if @leads.map((_, changes) => trend(changes)).sum() < 0 { :newest_first } else { :oldest_first }
}

// Returns how many more of a lead's steps go forward in time than go back.
fn trend(changes: [Change]) -> Int {
  claim if never_falls(changes) { result >= 0 }
  claim if never_rises(changes) { result <= 0 and (result == 0) == never_falls(changes) }

  var balance = 0
  for i in 1..changes.size {
    // Where an export starts over, its last row meets its first. That's no step of the lead's.
    if changes[i - 1] == changes[changes.size - 1] and changes[i] == changes[0] { continue }
    if changes[i].moment() > changes[i - 1].moment() { balance += 1 }
    if changes[i].moment() < changes[i - 1].moment() { balance -= 1 }
  }

  balance
}

pub fn ChangeLog.times(self) -> List<Time> {
  @leads.values().flat_map(changes => changes.map(change => change.at))
}

// Returns the line on which each change that's dated after `today` first appears. The log has no
// lines, so this takes the rows that it was read from, and reads them again if it has to.
pub fn ChangeLog.lines_after(self, today: time.Date, rows: [Row], layout: Layout) -> List<Int> {
  latest = @times().max() else return []
  if date_of(latest) <= today { return [] }

  var seen = Set<(Text, Change)>(), lines = List<Int>()
  for row in rows {
    change = change_in(row, layout) catch _ { continue }
    if date_of(change.at) > today and seen.add((row.cell(layout.lead), change)) {
      lines.push(row.line)
    }
  }

  lines
}

// Returns the statuses' ids, ordered by how many steps leads take to first reach each, on average.
pub fn ChangeLog.usual_order(self) -> List<Text> {
  var steps = Map<Text, List<Int>>()
  for _, changes in @leads {
    var seen = Set<Text>()
    for change in changes.sorted_by(it => it.moment()) {
      if seen.add(change.status) { steps.get_or_insert(change.status, []).push(seen.size) }
    }
  }

  steps.keys().sorted_by(status => 1000 * steps[status].sum() / steps[status].size)
}
