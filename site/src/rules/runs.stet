// Joins a lead's consecutive stays inside a branch.
import ./history { Stay }

// The stays from position `first` up to, but not including, `end`.
pub data Run { first: Size, end: Size, waited: Int }

// Whether the stay before position `at` is inside the branch, and no stay at that position is.
pub spec fn leaves_at(stays: [Stay], inside: Set<Text>, at: Int) -> Bool {
  stays.get(at - 1) is some(stay)
    and inside.has(stay.status)
    and not (stays.get(at) is some(next) and inside.has(next.status))
}

// `inside` has the branch's statuses.
pub fn runs_in(stays: [Stay], inside: Set<Text>) -> List<Run> {
  // A run has only stays that are inside the branch, and its time is that of the open ones.
  claim every run in result {
    run.first < run.end <= stays.size
      and (every i in run.first..run.end { inside.has(stays[i].status) })
      and run.waited == stays[run.first..run.end].sum(stay => stay.waited())
  }

  // Moving between two statuses inside the branch never ends a run, or starts one.
  claim every run in result {
    (run.first == 0 or not inside.has(stays[run.first - 1].status))
      and (run.end == stays.size or not inside.has(stays[run.end].status))
  }

  // No stay inside the branch is left out, or counted twice.
  claim every i in 1..result.size { result[i - 1].end < result[i].first }
  claim result.map(run => Int(run.end))
    == range_list(1, stays.size + 1).filter(at => leaves_at(stays, inside, at))
  claim result.sum(run => run.end - run.first) == stays.count(stay => inside.has(stay.status))
  claim result.sum(run => run.waited)
    == stays.sum(stay => if inside.has(stay.status) { stay.waited() } else { 0 })

  var runs = List<Run>(), first = 0, waited = 0
  for i, stay in stays {
    // The stays from `first` up to this one are the run so far.
    invariant 0 <= first <= i and waited == stays[first..i].sum(it => it.waited())
    invariant every k in first..i { inside.has(stays[k].status) }
    invariant first == i or (i < stays.size and inside.has(stays[i].status))
    invariant first == 0
      or first == stays.size
      or not (inside.has(stays[first - 1].status) and inside.has(stays[first].status))
    invariant every run in runs { run.end <= first }
    invariant runs.map(run => Int(run.end))
      == range_list(1, i + 1).filter(at => leaves_at(stays, inside, at))
    invariant runs.sum(run => run.end - run.first) + i - first
      == stays[..i].count(it => inside.has(it.status))
    invariant runs.sum(run => run.waited) + waited
      == stays[..i].sum(it => if inside.has(it.status) { it.waited() } else { 0 })

    if not inside.has(stay.status) {
      first = i + 1
      continue
    }

    waited += stay.waited()
    if i + 1 == stays.size or not inside.has(stays[i + 1].status) {
      runs.push(Run { first, end: i + 1, waited })
      (first, waited) = (i + 1, 0)
    }
  }

  runs
}
