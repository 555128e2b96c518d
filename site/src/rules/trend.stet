// A branch's figures for each week or month. They're the outline's figures for those periods, but
// cutting every history short for each of them would be too slow, so they're read off whole ones.
import time
import ./history { History }
import ./period { Period }
import ./runs { runs_in }
import ./summary { median }
import ./visits { Outcome, Route }
import ./workweek { Time, Workweek }

pub const most_lines = 26

pub table Interval | title: Str {
  week             | "Week"
  month            | "Month"
}

fn Interval.first_day(self, date: time.Date) -> time.Date {
  if self == :week { date.monday() } else { date.with_day(1) }
}

spec fn is_followed_by(period: Period, next: Period, interval: Interval) -> Bool {
  period.to is some(end)
    and period.from == interval.first_day(end)
    and next.from == end.plus_days(1)
}

// Returns the latest of the weeks or months from one day's to another's, oldest first.
pub fn periods_of(interval: Interval, first: time.Date, last: time.Date) -> List<Period> {
  // The last is the one that has `last`, and has no end.
  claim 1 <= result.size <= 26
  claim result.last() == Period { from: interval.first_day(last) }

  // Each of the others is one week or month, and ends the day before the next begins.
  claim every i in 1..result.size { is_followed_by(result[i - 1], result[i], interval) }

  // They go back as far as `first` unless there are 26, and none is all before it.
  claim result.size == 26
    or (result[0].from is some(start) and start.day_number() <= first.day_number())
  claim every period in result {
    if period.to is some(end) { first.day_number() <= end.day_number() }
  }

  var from = interval.first_day(last)
  var periods: List<Period> = [Period { from }]
  while first.day_number() < from.day_number() and periods.size < most_lines {
    invariant periods.size > 0 and periods[0].from == from

    to = from.plus_days(-1) else panic("`first` is earlier")
    from = interval.first_day(to)
    periods.insert(0, Period { from, to })
  }

  periods
}

// One of a lead's open stays in a branch, and how its visit would look if it ended there.
pub data Leg {
  from: Time,
  to: Time,
  worked: Int,  // This is the whole visit's time so far.
  outcome: Outcome,
  is_return: Bool,  // This is only true of a return's first leg.
  // The visit's next leg begins at once, unless the lead is closed first.
  resumed_at: Time? = none,
}

// `inside` has the branch's statuses.
pub fn legs_in(inside: Set<Text>, route: Route, histories: [History]) -> List<Leg> {
  var legs = List<Leg>()
  for history in histories {
    var has_visited = false, is_visiting = false
    for i, stay in history.stays {
      if not inside.has(stay.status) {
        is_visiting = false
        continue
      }

      if not stay.is_open() { continue }
      var worked = stay.worked
      if is_visiting {
        edit previous = legs[legs.size - 1]
        previous.resumed_at = stay.from
        worked += previous.worked
      }

      outcome = route.step(stay, history.stays.get(i + 1))
      is_return = has_visited and not is_visiting
      legs.push(Leg { from: stay.from, to: stay.to, worked, outcome, is_return })
      (has_visited, is_visiting) = (true, true)
    }
  }

  legs
}

// Returns what the working clock read when each of a status's missed deadlines ran out. Regrouping
// doesn't change those.
pub fn overruns_in(status: Text, deadline: Int, histories: [History], week: Workweek) -> List<Int> {
  inside = Set.of([status])
  histories.flat_map(history => {
    runs_in(history.stays, inside)
      .filter(run => run.waited > deadline)
      .map(run => week.clock(history.stays[run.first].from) + deadline)
  })
}

pub data Figures {
  complete: Int,
  median: Int?,
  onward: Int,
  bounced: Int,
  returns: Int,
  missed: Int,
  waiting: Int,
}

// `start` and `end` are the period's first and last seconds. The legs and the overruns come from
// histories that run at least to its end.
pub fn figures_for(
  start: Time,
  end: Time,
  legs: [Leg],
  overruns: [Int],
  week: Workweek,
) -> Figures {
  var times = List<Int>(), onward = 0, bounced = 0, returns = 0, waiting = 0
  for leg in legs {
    if leg.from > end { continue }
    if leg.is_return and leg.from >= start { returns += 1 }
    if leg.outcome == :waiting or leg.to > end {
      waiting += 1
    } else if leg.to >= start and not (leg.resumed_at is some(at) and at <= end) {
      times.push(leg.worked)
      if leg.outcome is :onward | :won { onward += 1 }
      if leg.outcome == :back { bounced += 1 }
    }
  }

  missed = missed_by(end, overruns, week) - missed_by(start - 1, overruns, week)
  Figures { complete: times.size, median: median(times), onward, bounced, returns, missed, waiting }
}

// Nothing has been missed before the first Time.
fn missed_by(second: Int, overruns: [Int], week: Workweek) -> Int {
  clock = week.clock(Time.of(second) else return 0)
  overruns.count(due => due < clock)
}
