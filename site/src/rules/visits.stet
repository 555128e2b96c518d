// A visit is one unbroken spell that a lead spends in a status, a stage or a team.
import ./history { Ending, History }
import ./outline { Outline }
import ./runs { Run, runs_in }
import ./workweek { Time }

// A lead that comes into a branch only by being closed there has `closed_on_arrival`. It never
// waited, so it's kept out of the branch's times, which its zero would drag down.
pub table Outcome   | label: Str          | is_complete: Bool {
  onward            | "Went on"           | true
  won               | "Won"               | true
  back              | "Bounced back"      | true
  lost              | "Lost"              | true
  waiting           | "Still waiting"     | false
  closed_on_arrival | "Closed on arrival" | false
}

pub data Visit {
  lead: Text,
  number: Int,  // A lead's first visit to the branch is 1, and any later one is a return.
  from: Time,
  to: Time,
  worked: Int,
  age: Int,  // This is the lead's working time before it arrived.
  last_status: Text,
  next_status: Text?,
  outcome: Outcome,
}

// Tells which way a lead went.
pub type Route { positions: Map<Text, Int>, endings: Map<Text, Ending> }

pub fn Route.new(outline: Outline, endings: Map<Text, Ending>) -> Route {
  var positions = Map<Text, Int>()
  for position, node in outline.below(none) { positions[node.id] = position }

  Route { positions, endings }
}

fn Route.step(self, from: Str, to: Str) -> Outcome {
  if @endings.get(to) is some(ending) { return closed_as(ending) }
  if @position(to) > @position(from) { :onward } else { :back }
}

fn Route.position(self, status: Str) -> Int {
  @positions.get(status) else panic("every status in a history is in the outline")
}

table closed_as(ending: Ending) -> Outcome {
  :won  => :won
  :lost => :lost
}

// Returns one lead's visits to the branch whose statuses are `inside`.
pub fn visits_of(history: History, inside: Set<Text>, route: Route) -> List<Visit> {
  // A lead never leaves a branch for a status that's inside it.
  claim every visit in result {
    if visit.next_status is some(next) { not inside.has(next) }
  }

  // A visit that's still going on is never taken for a complete one, nor the other way round.
  claim every visit in result {
    (visit.outcome == :waiting) == (visit.next_status is none and history.ending is none)
  }

  // The visits have all the time that the lead spent in the branch's open statuses, and no other.
  claim result.sum(visit => visit.worked)
    == history.stays.sum(stay => if inside.has(stay.status) and stay.ending is none {
      stay.worked
    } else {
      0
    })

  // Nobody arrives by being closed.
  claim every visit in result {
    any stay in history.stays {
      stay.from == visit.from and inside.has(stay.status) and stay.ending is none
    }
  }

  // A handoff or a bounce is a change from an open status inside the branch, straight to another
  // open one. So neither closing a lead nor reopening it is ever taken for one.
  claim every visit in result {
    if visit.outcome is :onward | :back {
      any i in 1..history.stays.size {
        history.stays[i].from == visit.to
          and visit.next_status == history.stays[i].status
          and inside.has(history.stays[i - 1].status)
          and history.stays[i - 1].ending is none
          and history.stays[i].ending is none
      }
    }
  }

  var visits = List<Visit>()
  for i, run in runs_in(history.stays, inside) {
    last = history.stays[run.end - 1]
    visits.push(Visit {
      lead: history.lead,
      number: i + 1,
      from: history.stays[run.first].from,
      to: last.to,
      worked: run.worked,
      age: history.stays[..run.first].sum(stay => stay.worked),
      last_status: last.status,
      next_status: history.stays.get(run.end)?.status,
      outcome: outcome_of(history, run, route),
    })
  }

  visits
}

fn outcome_of(history: History, run: Run, route: Route) -> Outcome {
  if history.stays.get(run.end) is some(next) {
    return route.step(history.stays[run.end - 1].status, next.status)
  }

  ending = history.ending else return :waiting
  if run.first + 1 == run.end { :closed_on_arrival } else { closed_as(ending) }
}
