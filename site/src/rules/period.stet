// The days that a report is about. Its end cuts the histories short, but its start never does, and
// only decides which of the things in them are counted.
import time
import ./history { History, Stay }
import ./workweek { Time, Workweek, day, start_of }

// Both days are included. Without `to`, the report stops at the latest change.
pub data Period { from: time.Date? = none, to: time.Date? = none }

pub const earliest: Time = time.min_millis / 1000

pub fn Period.start(self) -> Time {
  claim every at: Time {
    (at >= result) == if @from is some(date) { at.floor_div(day) >= date.day_number() }
  }

  if @from is some(date) { start_of(date) } else { earliest }
}

// Returns the report's time, which is the period's last second.
pub fn Period.end(self, latest_change: Time) -> Time {
  claim every at: Time {
    (at <= result)
      == if @to is some(date) {
        at.floor_div(day) <= date.day_number()
      } else {
        at <= latest_change
      }
  }

  if @to is some(date) { start_of(date) + day - 1 } else { latest_change }
}

// A period can't start after the report's time.
pub fn Period.is_allowed(self, latest_change: Time) -> Bool {
  claim result
    == if @from is some(first) {
      first.day_number() <= (@to?.day_number() else latest_change.floor_div(day))
    }

  @start() <= @end(latest_change)
}

// Counts the leads that have changed since a time, or are still waiting.
pub fn leads_since(since: Time, histories: [History]) -> Int {
  claim result == histories.count(it => {
    (any stay in it.stays { stay.from >= since }) or it.stays.last()?.is_open() == true
  })

  histories.count(history => history.ending is none or history.last_change() >= since)
}

// Returns the working time that leads have waited in each status, leaving out any before `since`.
pub fn waits_since(since: Time, histories: [History], week: Workweek) -> Map<Text, Int> {
  claim every status: Text {
    (result.get(status) else 0)
      == histories.sum(it => it.stays.sum(stay => wait_in(status, stay, since, week)))
  }

  var waits = Map<Text, Int>()
  for history in histories {
    for stay in history.stays {
      if not stay.is_open() or stay.to < since { continue }
      waits.get_or_insert(stay.status, 0) += if stay.from >= since {
        stay.worked
      } else {
        week.between(since, stay.to)
      }
    }
  }

  waits
}

spec fn wait_in(status: Str, stay: Stay, since: Time, week: Workweek) -> Int {
  if stay.status != status or stay.ending is not none { return 0 }
  if since <= stay.from { stay.worked } else { week.between(since, max(since, stay.to)) }
}
