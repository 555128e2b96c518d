// Turns a lead's rows the right way round, and drops those that repeat a change.
import ../rules/history { Change }
import ../rules/workweek { Time }
import ./row_order_spec {
  at_moment_of, batches_of, copies_are_not_single, filter_last_copies, fullest_is_last,
  has_no_cut_copies, is_doubled, is_fullest, is_single, keeps_the_order_of, last_copies, moment_of,
  never_falls, never_rises, singles_are_last_copies,
}
import ./sheet { Direction }

pub fn likeliest_direction(leads: Map<Text, List<Change>>) -> Direction {
  // If every lead's rows run the same way, and some lead has two moments, the guess is right.
  claim if every _, changes in leads { never_falls(changes) } { result == :oldest_first }
  claim if every _, changes in leads { never_rises(changes) } {
    (result == :newest_first) == any _, changes in leads { not never_falls(changes) }
  }

  balance = leads.map((_, changes) => net_steps_forward(changes)).sum()
  if balance < 0 { :newest_first } else { :oldest_first }
}

// Returns how many more of a lead's steps go forward in time than go back.
fn net_steps_forward(changes: [Change]) -> Int {
  claim if never_falls(changes) { result >= 0 }
  claim if never_rises(changes) { result <= 0 and (result == 0) == never_falls(changes) }

  var balance = 0
  for i in 1..changes.size {
    // Where an export starts over, its last row meets its first. That's no step of the lead's.
    if changes[i - 1] == changes[changes.size - 1] and changes[i] == changes[0] { continue }
    if changes[i].moment() > changes[i - 1].moment() { balance += 1 }
    if changes[i].moment() < changes[i - 1].moment() { balance -= 1 }
  }

  balance
}

pub fn oldest_first(listed: [Change], direction: Direction) -> List<Change> {
  claim result.size == listed.size
  claim every i, change in result {
    change == listed[if direction == :oldest_first { i } else { listed.size - 1 - i }]
  }

  if direction == :newest_first { listed.reversed() } else { listed }
}

// Returns a lead's changes without their repeats. `listed` has the oldest first.
pub fn each_change_once(listed: [Change]) -> List<Change> {
  claim every change in listed { result.has(change) }
  claim every change in result { listed.has(change) }
  claim keeps_the_order_of(result, listed)

  whole = without_cut_copies(listed)
  kept = without_earlier_copies(whole)
  proof filter_last_copies(whole, it => is_single(it, listed))
  proof singles_are_last_copies(listed, it => is_single(it, listed))
  prove if every change in listed { is_single(change, listed) } { kept == listed } by {
    filter_all(kept, it => is_single(it, listed))
  }

  prove every batch in batches_of(listed) {
    if is_fullest(batch, batches_of(listed)) and at_moment_of(batch, whole).ends_with(batch) {
      at_moment_of(batch, kept) == last_copies(batch)
    }
  } by {
    fullest_is_last(batch, whole, listed)
  }

  kept
}

// An export that was taken partway through a timestamp has only the first of its changes. If it's
// listed after a fuller one, those copies mustn't pass for the last, so this drops them.
fn without_cut_copies(changes: [Change]) -> List<Change> {
  claim every change in changes { result.has(change) }
  claim every change in result { changes.has(change) }

  // A trip out and back within one export is never taken for such a copy.
  claim if has_no_cut_copies(changes) { result == changes }
  claim result.filter(it => is_single(it, changes)) == changes.filter(it => is_single(it, changes))
  claim if not never_falls(changes) and not is_doubled(changes) {
    every batch in batches_of(changes) {
      if is_fullest(batch, batches_of(changes)) { at_moment_of(batch, result).ends_with(batch) }
    }
  }

  if changes.is_sorted_by(change => change.moment()) { return changes }

  // Where an unsorted export is pasted twice, its last rows could join its first in one batch.
  half = changes.size / 2
  if changes[..half] == changes[half..] {
    prove changes == changes[..half] + changes[..half]
    prove every change in changes { not is_single(change, changes) }
    once = without_cut_copies(changes[..half])
    proof filter_none(once, it => is_single(it, changes))
    proof filter_none(changes, it => is_single(it, changes))
    return once
  }

  batches = changes.chunks_by(change => change.moment())
  var kept = List<Change>(), latest = Map<(Time, Int), Int>()
  for at, batch in batches {
    invariant every moment, i in latest { 0 <= i < at and moment_of(batches[i]) == moment }
    invariant every i in 0..at {
      every change in batches[i] { kept.has(change) }
    }

    invariant if has_no_cut_copies(changes) { kept == batches[..at].flat_map(it => it) }
    invariant kept.filter(it => is_single(it, changes))
      == batches[..at].flat_map(it => it).filter(it => is_single(it, changes))
    invariant every _, i in latest { at_moment_of(batches[i], kept).ends_with(batches[i]) }
    invariant every full in batches[..at] {
      if is_fullest(full, batches) {
        latest.get(full[0].moment()) is some(i) and batches[i] == full
      }
    }

    moment = batch[0].moment()
    if latest.get(moment) is some(i) and is_cut_copy(batch, batches[i]) {
      prove batches.flat_map(it => it) == changes
      prove every change in batch { not is_single(change, changes) } by {
        copies_are_not_single(batches, i, at, change)
      }

      proof filter_none(batch, it => is_single(it, changes))
      continue
    }

    prove at_moment_of(batch, batch) == batch
    prove every other in batches {
      moment_of(other) == moment or at_moment_of(other, batch).size == 0
    }

    latest[moment] = at
    kept.extend(batch)
  }

  kept
}

// Each of these is a run of changes with the same moment.
fn is_cut_copy(batch: [Change], fuller: [Change]) -> Bool {
  if fuller.starts_with(batch) { return true }

  // Where one export ends at the moment that the next begins, a run has the rows of both.
  batch.first() == fuller.first()
    and batch.all(change => fuller.has(change))
    and fuller.any(change => not batch.has(change))
}

// Of the copies of a change, this keeps the last.
fn without_earlier_copies(changes: [Change]) -> List<Change> {
  claim every change in changes { result.has(change) }
  claim every change in result { changes.has(change) }
  claim every later in 0..result.size {
    every earlier in 0..later { result[earlier] != result[later] }
  }

  claim result == last_copies(changes)

  var kept = Set<Change>()
  for at, change in reverse changes {
    invariant every it: Change { kept.has(it) == changes[at..].has(it) }

    kept.add(change)
  }

  kept.keys().reversed()
}
