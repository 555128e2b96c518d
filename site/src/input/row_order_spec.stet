// What row_order.stet claims about the order of a lead's rows, and the lemmas that prove it. A
// batch is a run of rows with the same moment.
import ../rules/history { Change }
import ../rules/workweek { Time }

// What dropping a lead's repeats may do to the order of its rows.
pub spec fn keeps_the_order_of(kept: [Change], listed: [Change]) -> Bool {
  // A lead with no repeats keeps its rows as they are, whatever their times.
  (if every change in listed { is_single(change, listed) } { kept == listed })
    // Beside any repeats, so do the changes that it has just once.
    and kept.filter(it => is_single(it, listed)) == listed.filter(it => is_single(it, listed))
    // Unless some rows could be a cut-off export's, the last copy of each change stays in its
    // place.
    and (if has_no_cut_copies(listed) { kept == last_copies(listed) })
    // Otherwise each moment has the order of its fullest export, wherever that is among the others.
    and (if not never_falls(listed) and not is_doubled(listed) {
      every batch in batches_of(listed) {
        if is_fullest(batch, batches_of(listed)) { at_moment_of(batch, kept) == last_copies(batch) }
      }
    })
}

// A change is a repeat if the same one follows it.
pub spec fn last_copies(changes: [Change]) -> [Change] {
  first = changes.first() else return []
  if changes[1..].has(first) {
    last_copies(changes[1..])
  } else {
    [first] + last_copies(changes[1..])
  }
}

pub spec fn never_falls(changes: [Change]) -> Bool {
  every later in 0..changes.size {
    every earlier in 0..later { changes[earlier].moment() <= changes[later].moment() }
  }
}

pub spec fn never_rises(changes: [Change]) -> Bool {
  every later in 0..changes.size {
    every earlier in 0..later { changes[earlier].moment() >= changes[later].moment() }
  }
}

pub spec fn is_single(change: Change, changes: [Change]) -> Bool {
  changes.count(it => it == change) == 1
}

pub spec fn is_doubled(changes: [Change]) -> Bool {
  changes[..changes.size / 2] == changes[changes.size / 2..]
}

pub spec fn batches_of(changes: [Change]) -> [[Change]] {
  changes.chunks_by(change => change.moment())
}

pub spec fn moment_of(batch: [Change]) -> (Time, Int)? { batch.first()?.moment() }

pub spec fn at_moment_of(batch: [Change], changes: [Change]) -> [Change] {
  changes.filter(change => moment_of(batch) == change.moment())
}

// Whether every batch at this one's moment is the start of it.
pub spec fn is_fullest(batch: [Change], batches: [[Change]]) -> Bool {
  every other in batches {
    moment_of(other) != moment_of(batch) or batch.starts_with(other)
  }
}

// A cut-off export starts a moment over, with the same change, and adds nothing to it.
pub spec fn has_no_cut_copies(changes: [Change]) -> Bool {
  batches = batches_of(changes)
  never_falls(changes)
    or (not is_doubled(changes) and every later in 0..batches.size {
      every earlier in 0..later {
        batches[later].first() != batches[earlier].first()
          or any change in batches[later] { not batches[earlier].has(change) }
      }
    })
}

pub proof fn fullest_is_last(batch: [Change], whole: [Change], listed: [Change]) {
  require whole.size <= Size.max_items() and every change in whole { listed.has(change) }
  claim if is_fullest(batch, batches_of(listed)) and at_moment_of(batch, whole).ends_with(batch) {
    at_moment_of(batch, last_copies(whole)) == last_copies(batch)
  }

  if is_fullest(batch, batches_of(listed)) and at_moment_of(batch, whole).ends_with(batch) {
    prove every change in listed {
      any other in batches_of(listed) { other.has(change) and moment_of(other) == change.moment() }
    } by {
      is_in_a_batch(change, listed)
    }

    filter_last_copies(whole, change => moment_of(batch) == change.moment())
    only_the_end_counts(at_moment_of(batch, whole), batch)
  }
}

proof fn is_in_a_batch(change: Change, changes: [Change]) {
  require changes.has(change)
  claim any batch in batches_of(changes) {
    batch.has(change) and moment_of(batch) == change.moment()
  }

  decreases changes.size

  first = batches_of(changes)[0]
  rest = changes[first.size..]

  if not first.has(change) { is_in_a_batch(change, rest) }
}

pub proof fn filter_last_copies(changes: [Change], keep: fn(Change) -> Bool) {
  claim last_copies(changes).filter(keep) == last_copies(changes.filter(keep))

  if changes.size > 0 { filter_last_copies(changes[1..], keep) }
}

pub proof fn singles_are_last_copies(changes: [Change], keep: fn(Change) -> Bool) {
  require every change in changes { not keep(change) or changes.count(it => it == change) <= 1 }
  claim last_copies(changes.filter(keep)) == changes.filter(keep)

  if changes.size > 0 {
    singles_are_last_copies(changes[1..], keep)
    prove if keep(changes[0]) { not changes[1..].filter(keep).has(changes[0]) }
  }
}

proof fn only_the_end_counts(changes: [Change], end: [Change]) {
  require changes.ends_with(end) and every change in changes { end.has(change) }
  claim last_copies(changes) == last_copies(end)

  if changes.size > end.size { only_the_end_counts(changes[1..], end) }
}

pub proof fn copies_are_not_single(batches: [[Change]], earlier: Int, later: Int, change: Change) {
  require 0 <= earlier < later < batches.size
  require batches[earlier].has(change) and batches[later].has(change)
  claim not is_single(change, batches.flat_map(it => it))

  flat_map_join(batches[..later], batches[later..], it => it)
}
