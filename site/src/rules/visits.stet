// A visit is one unbroken spell that a lead spends in a status, a stage or a team. Only its open
// statuses count, so a spell in which the lead is closed throughout is no visit.
import ./history { Ending, History, Stay, stays_are_in_order }
import ./outline { Outline }
import ./runs { Run, leaves_at, runs_in }
import ./workweek { Time }

pub table Outcome | label: Str      | is_complete: Bool {
  onward          | "Went on"       | true
  won             | "Won"           | true
  back            | "Bounced back"  | true
  lost            | "Lost"          | true
  waiting         | "Still waiting" | false
}

pub data Visit {
  lead: Text,
  number: Int,  // A lead's first visit to the branch is 1, and any later one is a return.
  from: Time,   // This is when its first open status began,
  to: Time,     // and this is when its last one ended.
  worked: Int,
  age: Int,  // This is the lead's working time before it arrived.
  last_status: Text,
  next_status: Text?,  // A lead that was closed can leave too, so this alone isn't a handoff.
  outcome: Outcome,
}

// A complete visit belongs to the period in which it ended, and one that's waiting to any period.
pub fn Visit.counts_since(self, since: Time) -> Bool { @outcome == :waiting or @to >= since }

// Tells which way a lead went.
pub type Route { positions: Map<Text, Int> }

pub fn Route.new(outline: Outline) -> Route {
  // Down the route is down the outline, as it's drawn.
  spec rows = outline.below(none)
  claim every i, from in rows {
    every j, to in rows { result.leads_down(from.id, to.id) == (i < j) }
  }

  nodes = outline.below(none)
  var positions = Map<Text, Int>()
  for position, node in nodes {
    invariant every at in 0..position { positions.get(nodes[at].id) == at }

    positions[node.id] = position
  }

  Route { positions }
}

// Whether one status is further down the outline than another.
pub spec fn Route.leads_down(self, from: Str, to: Str) -> Bool {
  @positions.get(from) is some(above) and @positions.get(to) is some(below) and above < below
}

pub fn Route.step(self, from: Stay, next: Stay?) -> Outcome {
  to = next else return :waiting
  if to.ending is some(ending) { return closed_as(ending) }
  if @position(to.status) > @position(from.status) { :onward } else { :back }
}

fn Route.position(self, status: Str) -> Int {
  @positions.get(status) else panic("every status in a history is in the outline")
}

table closed_as(ending: Ending) -> Outcome {
  :won  => :won
  :lost => :lost
}

spec fn is_open_at(stays: [Stay], i: Int) -> Bool {
  stays.get(i) is some(stay) and stay.ending is none
}

// A run makes a visit unless the lead is closed throughout.
spec fn makes_a_visit(run: Run, stays: [Stay]) -> Bool {
  any i in run.first..run.end { is_open_at(stays, i) }
}

// How a visit ended, given the last stay in which the lead was open.
spec fn ends_as(outcome: Outcome, last: Int, stays: [Stay], route: Route) -> Bool {
  stay = stays.get(last) else return false
  next = stays.get(last + 1) else return outcome == :waiting
  match outcome {
    :onward => next.ending is none and route.leads_down(stay.status, next.status)
    :back => next.ending is none and not route.leads_down(stay.status, next.status)
    :won => next.ending == Ending.won
    :lost => next.ending == Ending.lost
    :waiting => false
  }
}

// Whether a visit has the times, the statuses and the outcome of just this run.
spec fn is_made_by(visit: Visit, run: Run, stays: [Stay], route: Route) -> Bool {
  opaque
  run.first < run.end <= stays.size
    and visit.worked
      == stays[run.first..run.end].filter(stay => stay.ending is none).sum(stay => stay.worked)
    and visit.last_status == stays[run.end - 1].status
    and visit.next_status == stays.get(run.end)?.status
    and (any first in run.first..run.end {
      is_open_at(stays, first)
        and (every i in run.first..first { not is_open_at(stays, i) })
        and visit.from == stays[first].from
        and visit.age == stays[..first].sum(stay => stay.worked)
    })
    and (any last in run.first..run.end {
      is_open_at(stays, last)
        and (every i in last + 1..run.end { not is_open_at(stays, i) })
        and visit.to == stays[last].to
        and ends_as(visit.outcome, last, stays, route)
    })
}

// A change from an open status inside a branch, straight to an open one outside it.
pub spec data Exit { to: Text?, at: Time, is_back: Bool }

// Reads a lead's exits off its stays, without joining them into visits.
pub spec fn exits_from(stays: [Stay], inside: Set<Text>, route: Route) -> List<Exit> {
  range_list(1, stays.size + 1)
    .filter(at => leaves_at(stays, inside, at))
    .flat_map(at => exit_at(stays, at, route))
}

spec fn exit_at(stays: [Stay], at: Int, route: Route) -> List<Exit> {
  from = stays.get(at - 1) else return []
  to = stays.get(at) else return []
  if from.ending is not none or to.ending is not none { return [] }
  [Exit { to: to.status, at: to.from, is_back: not route.leads_down(from.status, to.status) }]
}

pub spec fn exit_of(visit: Visit) -> List<Exit> {
  if visit.outcome is :onward | :back {
    [Exit { to: visit.next_status, at: visit.to, is_back: visit.outcome == :back }]
  } else {
    []
  }
}

pub spec fn is_waiting_in(history: History, inside: Set<Text>) -> Bool {
  history.stays.last() is some(stay) and stay.ending is none and inside.has(stay.status)
}

// Returns one lead's visits to the branch whose statuses are `inside`.
pub fn visits_of(history: History, inside: Set<Text>, route: Route) -> List<Visit> {
  // Each spell makes one visit, which has that spell's hours and no other's.
  spec spells = runs_in(history.stays, inside).filter(run => makes_a_visit(run, history.stays))
  claim result.size == spells.size
  claim every n, visit in result { is_made_by(visit, spells[n], history.stays, route) }
  claim every n, visit in result { visit.lead == history.lead and visit.number == n + 1 }

  claim every visit in result { history.start() <= visit.from <= visit.to }

  // A lead never leaves a branch for a status that's inside it.
  claim every visit in result {
    if visit.next_status is some(next) { not inside.has(next) }
  }

  // A visit that's still going on is never taken for a complete one, nor the other way round.
  claim every visit in result {
    (visit.outcome == :waiting) == (visit.next_status is none and history.ending is none)
  }

  // The visits have all the time that the lead spent in the branch's open statuses, and no other.
  claim result.sum(visit => visit.worked)
    == history.stays.sum(stay => if inside.has(stay.status) and stay.ending is none {
      stay.worked
    } else {
      0
    })

  // Nobody arrives by being closed.
  claim every visit in result {
    any stay in history.stays {
      stay.from == visit.from and inside.has(stay.status) and stay.ending is none
    }
  }

  // A handoff or a bounce is a change from an open status inside the branch, straight to another
  // open one. So neither closing a lead nor reopening it is ever taken for one.
  claim every visit in result {
    if visit.outcome is :onward | :back {
      any i in 1..history.stays.size {
        history.stays[i].from == visit.to
          and visit.next_status == history.stays[i].status
          and inside.has(history.stays[i - 1].status)
          and history.stays[i - 1].ending is none
          and history.stays[i].ending is none
      }
    }
  }

  // None of those changes is missed, or counted twice.
  claim result.flat_map(exit_of) == exits_from(history.stays, inside, route)

  // A lead is waiting once in a branch that has its last status, unless that closed it.
  claim result.count(visit => visit.outcome == :waiting) == Int(is_waiting_in(history, inside))

  runs = runs_in(history.stays, inside)
  var visits = List<Visit>()
  for at, run in runs {
    invariant visits.size == runs[..at].count(it => makes_a_visit(it, history.stays))
    invariant every n, visit in visits {
      is_made_by(
        visit,
        runs[..at].filter(it => makes_a_visit(it, history.stays))[n],
        history.stays,
        route,
      )
    }

    invariant visits.sum(visit => visit.worked) == runs[..at].sum(it => it.waited)
    invariant visits.flat_map(exit_of)
      == runs[..at].map(it => Int(it.end)).flat_map(end => exit_at(history.stays, end, route))
    invariant visits.count(visit => visit.outcome == :waiting)
      == Int(history.ending is none and at > 0 and runs[at - 1].end == history.stays.size)

    if visit_in(run, history, visits.size + 1, route) is some(visit) { visits.push(visit) }
  }

  visits
}

fn visit_in(run: Run, history: History, number: Int, route: Route) -> Visit? {
  proved require run.first < run.end <= history.stays.size
  proved require run.waited == history.stays[run.first..run.end].sum(stay => stay.waited())
  claim (result is not none) == makes_a_visit(run, history.stays)
  claim if result is some(visit) {
    is_made_by(visit, run, history.stays, route) and history.start() <= visit.from <= visit.to
  } else {
    run.waited == 0
  }

  claim (if result is some(visit) { exit_of(visit) } else { [] })
    == exit_at(history.stays, run.end, route)

  stays = history.stays
  spell = stays[run.first..run.end]
  first_open = run.first + try spell.find_where(stay => stay.is_open())
  last_open = run.first + (spell.find_last_where(stay => stay.is_open()) else panic("one is open"))
  proof stays_are_in_order(history, 0, first_open)
  proof stays_are_in_order(history, first_open, last_open)
  Visit {
    lead: history.lead,
    number,
    from: stays[first_open].from,
    to: stays[last_open].to,
    worked: run.waited,
    age: stays[..first_open].sum(stay => stay.worked),
    last_status: stays[run.end - 1].status,
    next_status: stays.get(run.end)?.status,
    outcome: route.step(stays[last_open], stays.get(last_open + 1)),
  }
}
