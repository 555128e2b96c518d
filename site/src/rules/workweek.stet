// The working week, and how much working time lies between two times.
import json { Json }
import time

pub const hour = 3600
pub const day = 24 * hour

// A time on the office's wall clock, in seconds since 1970 began. It covers the years 0 to 9999.
pub type Time = Int where time.min_millis / 1000 <= it <= time.max_millis / 1000

pub type SecondOfDay = Int where 0 <= it <= day

pub data Workweek {
  workdays: [Bool; 7] = [true, true, true, true, true, false, false],  // Monday comes first.
  opens: SecondOfDay = 9 * hour,
  closes: SecondOfDay = 17 * hour,
  holidays: Set<time.DayNumber> = Set(),  // These are days since 1970 began.
} where opens < closes

pub Workweek is Json

pub fn start_of(date: time.Date) -> Time { date.day_number() * day }

pub fn date_of(at: Time) -> time.Date { time.Date.from_day_number(at.floor_div(day)) }

pub fn Workweek.day_length(self) -> Int { @closes - @opens }

// Returns the working seconds from one time up to another.
pub fn Workweek.between(self, from: Time, to: Time) -> Int { @clock(to) - @clock(from) }

// Reads a clock that only runs while the office is open. Every length of time on the page is the
// difference of two such readings, so the parts of a history always add up to the whole.
pub fn Workweek.clock(self, at: Time) -> Int {
  today = at.floor_div(day)
  so_far = if @works_on(today) { at.floor_mod(day).clamp(@opens, @closes) - @opens } else { 0 }
  @days_worked_before(today) * @day_length() + so_far
}

pub fn Workweek.works_on(self, day_number: time.DayNumber) -> Bool {
  @is_workday(day_number) and not @holidays.has(day_number)
}

// The first day of 1970 was a Thursday.
fn days_since_a_monday(day_number: time.DayNumber) -> Int { day_number + 3 }

fn Workweek.is_workday(self, day_number: time.DayNumber) -> Bool {
  @workdays[days_since_a_monday(day_number).floor_mod(7)]
}

fn Workweek.days_worked_before(self, day_number: time.DayNumber) -> Int {
  days = days_since_a_monday(day_number)
  taken_off = @holidays.count(holiday => holiday < day_number and @is_workday(holiday))
  days.floor_div(7) * @workdays_before(7) + @workdays_before(days.floor_mod(7)) - taken_off
}

fn Workweek.workdays_before(self, weekday: Int) -> Int {
  @workdays[..weekday].count(is_worked => is_worked)
}

// A second counts if, and only if, it's within opening hours on a workday that isn't a holiday.
pub proof fn counts_just_the_open_seconds(week: Workweek, at: Time, next: Time) {
  require next == at + 1

  spec today = at.floor_div(day)
  spec is_open = week.workdays[(today + 3).floor_mod(7)]
    and not week.holidays.has(today)
    and week.opens <= at.floor_mod(day) < week.closes
  claim week.between(at, next) == if is_open { 1 } else { 0 }
}

// No wait comes out negative, or longer than it was on the calendar.
pub proof fn never_runs_backward_or_fast(week: Workweek, from: Time, to: Time) {
  require from <= to
  claim 0 <= week.between(from, to) <= to - from
  decreases to - from

  if from < to {
    never_runs_backward_or_fast(week, from, to - 1)
    counts_just_the_open_seconds(week, to - 1, to)
  }
}
