// Drawn histories under a drawn outline, for the tests of periods. They're crowded, so that changes
// often fall on a midnight, on the second before one, on each other or just on a deadline.
import random
import time
import ./fixtures { Home, Status, always_open, endings, pipeline }
import ./history { Change, History }
import ./outline { Outline }
import ./workweek { Time, Workweek, day, hour }

pub data World {
  outline: Outline,
  week: Workweek,
  deadlines: Map<Text, Int>,
  leads: List<List<Change>>,  // Each lead's changes are in order.
}

// The changes are in the three weeks from this day, which is Thursday, October 22, 2026.
pub const first_day = 20_748
pub const days = 21

const times_of_day = [0, 9 * hour, 13 * hour, 17 * hour, day - 1]
const deadline_choices = [4 * hour, 8 * hour, 15 * hour - 1, 15 * hour, 48 * hour]

pub fn World.new(seed: u64) -> World {
  var rng = random.new(seed), outline = pipeline()
  for _ in 0..rng.below(6) {
    (status, home) = (Status.all[rng.below(6)], Home.all[rng.below(4)])
    _ = outline.move(status.name, outline.nodes.get(home.name)?.id, none)
  }

  holidays = Set<time.DayNumber>.of([first_day + rng.below(days)])
  week = if rng.below(2) == 0 { always_open } else { Workweek { holidays } }
  deadlines = Map.of(["new", "queued", "called"], it => ("{it}", deadline_choices[rng.below(5)]))
  leads = List.filled_by(8, _ => draw_changes(edit rng))
  World { outline, week, deadlines, leads }
}

fn draw_changes(edit rng: random.Rng) -> List<Change> {
  changes = List.filled_by(1 + rng.below(9), _ => Change {
    status: Status.all[rng.below(6)].name,
    at: (first_day + rng.below(days)) * day + times_of_day[rng.below(5)],
  })

  changes.sorted_by(change => change.at)
}

pub fn World.times(self) -> List<Time> { @leads.flat_map(its => its.map(change => change.at)) }

pub fn World.latest(self) -> Time { @times().max() else panic("each lead has a change") }

pub fn World.histories(self, as_of: Time) -> List<History> {
  List
    .filled_by(@leads.size, i => History.of("L{i}", @leads[i], as_of, @week, endings()))
    .filter_map(it => it)
}

// Returns the date that's this many days after the first.
pub fn date_at(offset: Int) -> time.Date { time.Date.from_day_number(first_day + offset) }
