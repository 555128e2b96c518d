const monday = 20_759 * day

expect "{date_of(monday)}" == "2026-11-02" and date_of(monday).weekday() == 1

test "nights and weekends aren't counted" {
  week = Workweek {}
  expect week.between(monday + 16 * hour, monday + day + 10 * hour) == 2 * hour
  expect week.between(monday + 4 * day + 15 * hour, monday + 7 * day + 10 * hour) == 3 * hour
  expect week.between(monday + 5 * day, monday + 7 * day) == 0
}

test "a holiday takes a day off, unless it's on a weekend" {
  week = Workweek { holidays: Set.of([monday / day + 2, monday / day + 5]) }
  expect week.between(monday, monday + 14 * day) == 9 * 8 * hour
}

test "it agrees with counting hour by hour, before 1970 too" (
  workdays: [Bool; 7],
  holidays: List<i8>,
  start: i8,
  hours: u8,
) {
  days_off: List<time.DayNumber> = holidays.map(holiday => Int(holiday) % 10)
  week = Workweek { workdays, opens: 8 * hour, closes: day, holidays: Set.of(days_off) }
  var open_hours = 0
  for n in 0..Int(hours) {
    at = (Int(start) + n) * hour
    date = date_of(at)
    is_off = not workdays[date.weekday() - 1] or days_off.has(date.day_number())
    if not is_off and at - start_of(date) >= 8 * hour { open_hours += 1 }
  }

  expect week.between(Int(start) * hour, (Int(start) + hours) * hour) == open_hours * hour
}
