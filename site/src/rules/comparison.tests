import ./deadlines { deadlines_in_force, some_misses }
import ./fixtures { endings, pipeline }
import ./period { Period }
import ./report { measure }
import ./workweek { hour }
import ./worlds { World, date_at, days }

test "misses change hands when their status changes team, or leaves every team" {
  parents: List<Text?> = ["sales", none]
  var after = pipeline()
  expect after.move("queued", parents[each(0, 1)], none)
  expect changing_hands(some_misses(), pipeline(), after) == some_misses()[1..]
}

test "nothing changes hands inside a team" {
  var after = pipeline()
  expect after.move("queued", "capture", none)
  expect changing_hands(some_misses(), pipeline(), after).is_empty()
}

type Offset = Int where 0 <= it < days

// Queued has its own deadline, and the other statuses take what their places give them.
fn deadlines_for(world: World, take outline: Outline) -> Map<Text, Int> {
  outline.set_shared_deadline("capture", world.deadlines["new"])
  outline.set_shared_deadline("sales", world.deadlines["called"])
  own = Map.of(["queued"], status => ("{status}", 8 * hour))
  deadlines_in_force(outline, own, endings())
}

fn listed(misses: [Miss]) -> List<(Text, Text, Int, Int)> {
  misses.map(miss => (miss.status, miss.visit.lead, miss.visit.number, miss.late_by()))
}

test "a trial's earlier misses are those that the earlier outline shows" (seed: u64, from: Offset) {
  world = World(seed)
  (before, after, week) = (pipeline(), world.outline, world.week)
  (was, now) = (deadlines_for(world, before), deadlines_for(world, after))
  (histories, since) = (world.histories(world.latest()), Period { from: date_at(from) }.start())
  found = compare(before, after, was, now, measure(after, histories, since), since, week)
  expect listed(found.earlier)
    == listed(all_misses(was, measure(before, histories, since), since, week))
  expect (found.dropped + found.added).all(miss => miss.status != "queued")
}
