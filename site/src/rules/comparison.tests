import ./deadlines { deadlines_in_force }
import ./fixtures { endings, pipeline }
import ./period { Period }
import ./report { measure }
import ./workweek { hour }
import ./worlds { World, date_at, days }

type Offset = Int where 0 <= it < days

// Queued has its own deadline, and the other statuses take what their places give them.
fn deadlines_for(world: World, take outline: Outline) -> Map<Text, Int> {
  outline.set_shared_deadline("capture", world.deadlines["new"])
  outline.set_shared_deadline("sales", world.deadlines["called"])
  own = Map.of(["queued"], status => ("{status}", 8 * hour))
  deadlines_in_force(outline, own, endings())
}

fn listed(misses: [Miss]) -> List<(Text, Text, Int, Int)> {
  misses.map(miss => (miss.status, miss.visit.lead, miss.visit.number, miss.late_by()))
}

test "a trial's earlier misses are those that the earlier outline shows" (seed: u64, from: Offset) {
  world = World(seed)
  (before, after, week) = (pipeline(), world.outline, world.week)
  (was, now) = (deadlines_for(world, before), deadlines_for(world, after))
  (histories, since) = (world.histories(world.latest()), Period { from: date_at(from) }.start())
  found = compare(before, after, was, now, measure(after, histories, since), since, week)
  expect listed(found.earlier)
    == listed(all_misses(was, measure(before, histories, since), since, week))
  expect (found.dropped + found.added).all(miss => miss.status != "queued")
}
