import ./deadlines { all_misses, misses_within }
import ./report { measure }
import ./workweek { date_of }
import ./worlds { World, date_at, days }

fn listed(interval: Interval, first: Str, last: Str) -> List<Text> {
  dates = [first, last].map(text => time.Date.parse(text) else panic("it's a date"))
  periods_of(interval, dates[0], dates[1])
    .map(it => "{it.from?.text() else ""}/{it.to?.text() else ""}")
}

test "weeks run from Monday to Sunday, and the last has no end" {
  expect listed(:week, "2026-11-02", "2026-11-08") == ["2026-11-02/"]
  expect listed(:week, "2026-11-01", "2026-11-09")
    == ["2026-10-26/2026-11-01", "2026-11-02/2026-11-08", "2026-11-09/"]
}

test "months are the calendar's" {
  expect listed(:month, "2027-12-31", "2028-03-01")
    == ["2027-12-01/2027-12-31", "2028-01-01/2028-01-31", "2028-02-01/2028-02-29", "2028-03-01/"]
}

test "there are 26 at most, which are the latest, even at the calendar's ends" {
  expect listed(:month, each("2024-10-31", "2024-09-30"), "2026-11-17")[0]
    == "2024-10-01/2024-10-31"
  expect listed(:week, "0000-01-01", "9999-12-31")[25..] == ["9999-12-27/"]
  expect listed(:week, "0000-01-01", "0000-01-03") == ["0000-01-01/0000-01-02", "0000-01-03/"]
}

// The slow way is the outline's own, which cuts every history short at the period's end.
fn expect_the_outlines_figures(world: World, period: Period) {
  (start, end) = (period.start(), period.end(world.latest()))
  (outline, week, whole) = (world.outline, world.week, world.histories(world.latest()))
  branches = measure(outline, world.histories(end), start)
  misses = all_misses(world.deadlines, branches, start, week)
  for id, branch in branches {
    inside = outline.statuses_in(id)
    overruns = world.deadlines.entry_list()
      .filter(it => inside.has(it.key))
      .flat_map(it => overruns_in(it.key, it.value, whole, week))
    legs = legs_in(inside, Route(outline), whole)
    expect figures_for(start, end, legs, overruns, week) == Figures {
      complete: branch.summary.complete,
      median: branch.summary.median,
      onward: branch.summary.onward,
      bounced: branch.summary.bounced,
      returns: branch.summary.returns,
      missed: misses_within(misses, outline, id).size,
      waiting: branch.summary.waiting,
    }
  }
}

test "each line has just what the outline shows for its period" (seed: u64, interval: Interval) {
  world = World(seed)
  for period in periods_of(interval, date_at(0), date_of(world.latest())) {
    expect_the_outlines_figures(world, period)
  }
}

test "so would a line for any day, or for all time" (seed: u64) {
  world = World(seed)
  expect_the_outlines_figures(world, Period {})
  for date in List.filled_by(days, i => date_at(i)).filter(it => it < date_of(world.latest())) {
    expect_the_outlines_figures(world, Period { from: date, to: date })
  }
}
