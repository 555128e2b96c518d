import ./deadlines { Miss, all_misses, misses_within }
import ./history { Change }
import ./report { Branch, closed_in, handoffs, measure }
import ./summary { median }
import ./worlds { World, date_at, days }

data Counted { histories: List<History>, branches: Map<Text, Branch>, misses: List<Miss> }

fn counted(world: World, period: Period) -> Counted {
  histories = world.histories(period.end(world.latest()))
  branches = measure(world.outline, histories, period.start())
  misses = all_misses(world.deadlines, branches, period.start(), world.week)
  Counted { histories, branches, misses }
}

// From here to the tests is a slow model, which follows each lead one change at a time.
data Spell { lead: Int, is_first: Bool, from: Time, to: Time, worked: Int, age: Int, end: Text }

fn is_closing(status: Str) -> Bool { status is "won" | "lost" }

fn spells(world: World, branch: Str, as_of: Time) -> List<Spell> {
  rows = world.outline.below(none).map(node => node.id)
  var found = List<Spell>()
  for lead, all in world.leads {
    changes = all.filter(change => change.at <= as_of)
    var is_going_on = false, is_first = true
    for i, change in changes {
      if not world.outline.holds(branch, change.status) { is_going_on = false }
      if not world.outline.holds(branch, change.status) or is_closing(change.status) { continue }
      if not is_going_on {
        age = world.week.between(changes[0].at, change.at)
        found.push(Spell { lead, is_first, from: change.at, to: 0, worked: 0, age, end: "" })
        (is_going_on, is_first) = (true, false)
      }

      next = changes.get(i + 1) else Change { status: "waiting", at: as_of }
      edit spell = found[found.size - 1]
      spell.to = next.at
      spell.worked += world.week.between(change.at, next.at)
      spell.end = match rows.find(next.status) {
        some(row) if not is_closing(next.status) => if row > (rows.find(change.status) else 0) {
          "onward"
        } else {
          "back"
        }
        else => next.status
      }
    }
  }

  found
}

fn missed_by(world: World, status: Str, as_of: Time) -> List<Spell> {
  spells(world, status, as_of).filter(spell => spell.worked > world.deadlines[status])
}

// A lead's visits are told apart by when they began, since one that's missed has taken some time.
fn modeled_misses(world: World, status: Str, start: Time, end: Time) -> List<Text> {
  earlier = missed_by(world, status, start - 1).map(spell => (spell.lead, spell.from))
  missed_by(world, status, end)
    .filter(spell => not earlier.has((spell.lead, spell.from)))
    .map(spell => "L{spell.lead} by {spell.worked - world.deadlines[status]}")
}

fn modeled_wait(world: World, status: Str, start: Time, end: Time) -> Int {
  spells(world, status, end)
    .sum(spell => world.week.between(max(spell.from, start), max(spell.to, start)))
}

// Returns a period's first and last days, as days after the first, and a day in it after the first.
fn drawn_days(a: u8, b: u8, c: u8) -> (Int, Int, Int) {
  sorted = [a, b, c].map(it => Int(it) % days).sorted()
  (sorted[0], sorted[1] + 1, sorted[2] + 1)
}

test "a period's figures agree with the model" (seed: u64, a: u8, b: u8) {
  world = World(seed)
  (first, _, last) = drawn_days(a, b, b)
  period = Period { from: date_at(first), to: date_at(last - 1) }
  (start, end) = (start_of(date_at(first)), start_of(date_at(last)) - 1)
  found = counted(world, period)
  for id, branch in found.branches {
    all = spells(world, id, end)
    shown = all.filter(it => it.end == "waiting" or start <= it.to)
    expect branch.visits.map(it => "{it.lead} {it.worked} {it.outcome.name}")
      == shown.map(it => "L{it.lead} {it.worked} {it.end}")

    arrived = all.filter(it => start <= it.from)
    expect branch.summary.returns == arrived.count(it => not it.is_first)
    expect branch.summary.arrival_age == median(arrived.filter(it => it.is_first).map(it => it.age))
  }

  for status, _ in world.deadlines {
    misses = misses_within(found.misses, world.outline, status)
    expect misses.map(it => "{it.visit.lead} by {it.late_by()}")
      == modeled_misses(world, status, start, end)
  }

  waits = waits_since(start, found.histories, world.week)
  latest = world.leads.filter_map(its => its.last_where(change => change.at <= end))
  for status in ["new", "scored", "queued", "called", "won", "lost"] {
    expect (waits.get(status) else 0) == modeled_wait(world, status, start, end)
    expect closed_in(status, found.histories, start)
      == latest.count(it => is_closing(status) and it.status == status and start <= it.at)
  }

  expect leads_since(start, found.histories)
    == latest.count(it => start <= it.at or not is_closing(it.status))
}

// Returns each row's misses, bounces and returns, and the count of each arc that a map could have.
fn counts_that_add_up(world: World, found: Counted) -> List<Int> {
  var counts = List<Int>()
  for id, branch in found.branches {
    counts += [
      misses_within(found.misses, world.outline, id).size,
      branch.summary.bounced,
      branch.summary.returns,
    ]
  }

  ids = world.outline.nodes.keys()
  for hoisted in 0..=ids.size {
    parts = world.outline.children(ids.get(hoisted))
    arcs = handoffs(world.outline, found.branches, parts)
    for from in 0..parts.size {
      for to in 0..parts.size {
        counts.push(arcs.filter(it => it.from == from and it.to == to).sum(it => it.count))
      }
    }
  }

  counts
}

test "the parts of a period that's split at any midnight add up" (seed: u64, a: u8, b: u8, c: u8) {
  world = World(seed)
  (first, split, last) = drawn_days(a, b, c)
  period = Period { from: date_at(first), to: date_at(last) }
  whole = counted(world, period)
  early = counted(world, Period { ..period, to: date_at(split - 1) })
  late = counted(world, Period { ..period, from: date_at(split) })
  (before, after) = (counts_that_add_up(world, early), counts_that_add_up(world, late))
  expect counts_that_add_up(world, whole) == List.filled_by(before.size, i => before[i] + after[i])

  // A visit that was complete at the split, and has gone on since, was closed and reopened.
  for id, branch in whole.branches {
    reopened = early.branches[id].visits.count(it => {
      it.outcome is :won | :lost
        and late.branches[id].visits.any(
          again => again.lead == it.lead and again.number == it.number
        )
    })

    expect branch.summary.complete
      == early.branches[id].summary.complete + late.branches[id].summary.complete - reopened
  }
}

test "a From that's no later than the first change leaves nothing out" (seed: u64) {
  world = World(seed)
  period = Period { from: workweek.date_of(world.times().min() else 0) }
  found = counted(world, period)
  expect found == counted(world, Period {})
  expect leads_since(period.start(), found.histories) == world.leads.size
  waits = waits_since(period.start(), found.histories, world.week)
  for status, wait in waits {
    expect wait == found.branches[status].visits.sum(it => it.worked)
  }
}
