// The figures for one branch, which come from its own visits and from nothing else.
import ./visits { Visit }
import ./workweek { Time }

pub data Summary {
  complete: Int,
  median: Int?,
  slow: Int?,  // Nine in ten complete visits took no longer than this.
  onward: Int,
  bounced: Int,
  lost: Int,
  returns: Int,
  arrival_age: Int?,  // This is the median age of leads at their first visit.
  waiting: Int,
  longest_wait: Int?,
}

// Some of the visits may have begun before the period, which starts at `since`.
pub fn summarize(visits: [Visit], since: Time) -> Summary {
  // The median is that of the complete visits, so no lead that's still waiting can move it.
  claim result.median
    == median(visits.filter(visit => visit.outcome != :waiting).map(visit => visit.worked))
  claim result.slow == ninetieth_percentile(
    visits.filter(visit => visit.outcome != :waiting).map(visit => visit.worked)
  )
  claim result.waiting == visits.count(visit => visit.outcome == :waiting)
  claim result.longest_wait
    == visits.filter(visit => visit.outcome == :waiting).map(visit => visit.worked).max()

  // Each outcome has its own figure, except that a win counts as going on.
  claim result.onward == visits.count(visit => visit.outcome is :onward | :won)
  claim result.bounced == visits.count(visit => visit.outcome == :back)
  claim result.lost == visits.count(visit => visit.outcome == :lost)

  // A lead's first visit gives its age on arrival, and each of its others is a return. Both
  // count only if it arrived in the period.
  claim result.returns == visits.count(visit => visit.number > 1 and visit.from >= since)
  claim result.arrival_age == median(
    visits.filter(visit => visit.number == 1 and visit.from >= since).map(visit => visit.age)
  )

  // Every visit is counted in just one way.
  claim result.complete == result.onward + result.bounced + result.lost
  claim visits.size == result.complete + result.waiting

  proof each_visit_has_one_outcome(visits)
  proof filter_same(visits, visit => visit.outcome.is_complete, visit => visit.outcome != :waiting)

  times = visits.filter(visit => visit.outcome.is_complete).map(visit => visit.worked)
  waits = visits.filter(visit => visit.outcome == :waiting).map(visit => visit.worked)
  Summary {
    complete: times.size,
    median: median(times),
    slow: ninetieth_percentile(times),
    onward: visits.count(visit => visit.outcome is :onward | :won),
    bounced: visits.count(visit => visit.outcome == :back),
    lost: visits.count(visit => visit.outcome == :lost),
    returns: visits.count(visit => visit.number > 1 and visit.from >= since),
    arrival_age: median(
      visits.filter(visit => visit.number == 1 and visit.from >= since).map(visit => visit.age)
    ),
    waiting: waits.size,
    longest_wait: waits.max(),
  }
}

proof fn each_visit_has_one_outcome(visits: [Visit]) {
  spec complete = visits.count(visit => visit.outcome.is_complete)
  claim complete
    == visits.count(visit => visit.outcome is :onward | :won)
      + visits.count(visit => visit.outcome == :back)
      + visits.count(visit => visit.outcome == :lost)
  claim visits.size == complete + visits.count(visit => visit.outcome == :waiting)

  if visits.size > 0 { each_visit_has_one_outcome(visits[..visits.size - 1]) }
}

// Whether `time` is the one that would have `place` others before it, if all were put in order.
spec fn has_place(time: Int, place: Int, times: [Int]) -> Bool {
  times.count(other => other < time) <= place < times.count(other => other <= time)
}

// For an even number of times, this is halfway between the middle two, to the second.
pub fn median(times: [Int]) -> Int? {
  claim (result is none) == times.is_empty()
  claim if result is some(middle) {
    2 * times.count(time => time < middle) <= times.size
      and 2 * times.count(time => time > middle) <= times.size
  }

  // For an odd number of times, `low` and `high` are the same one.
  claim if result is some(middle) {
    any low in times {
      any high in times {
        has_place(low, (times.size - 1) / 2, times)
          and has_place(high, times.size / 2, times)
          and middle == (low + high) / 2
      }
    }
  }

  if times.is_empty() { return none }
  sorted = times.sorted()
  prove has_place(sorted[(sorted.size - 1) / 2], (times.size - 1) / 2, times)
  prove has_place(sorted[sorted.size / 2], times.size / 2, times)
  (sorted[(sorted.size - 1) / 2] + sorted[sorted.size / 2]) / 2
}

fn ninetieth_percentile(times: [Int]) -> Int? {
  claim (result is none) == times.is_empty()

  // Nine in ten took no longer than this, which is true of no shorter time.
  claim if result is some(slow) {
    10 * times.count(time => time <= slow) >= 9 * times.size
      and 10 * times.count(time => time < slow) < 9 * times.size
  }

  times.sorted().get((times.size * 9).ceil_div(10) - 1)
}
