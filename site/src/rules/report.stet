// The visits and the figures of every branch in an outline.
import ./history { History }
import ./outline { Node, Outline }
import ./summary { Summary, median, summarize }
import ./visits { Route, Visit, exit_of, exits_from, is_waiting_in, visits_of }
import ./workweek { Time }

pub data Branch { node: Node, visits: List<Visit>, summary: Summary }

// How many times leads went straight from one branch to another. Each is a position in a list.
pub data Handoff { from: Size, to: Size, count: Int }

pub fn measure(outline: Outline, histories: [History]) -> Map<Text, Branch> {
  // A branch's figures come from its own visits, and never from its children's figures.
  claim every id, _ in outline.nodes { result.has(id) }
  claim every id, branch in result { outline.nodes.get(id) == branch.node }
  claim every id, branch in result {
    branch.summary == summarize(branch.visits)
      and branch.visits == histories.flat_map(
        history => visits_of(history, outline.statuses_in(id), Route(outline))
      )
  }

  // Its visits end in just the handoffs and bounces that the histories show.
  claim every id, branch in result {
    branch.visits.flat_map(exit_of)
      == histories.flat_map(it => exits_from(it.stays, outline.statuses_in(id), Route(outline)))
  }

  route = Route(outline)
  var branches = Map<Text, Branch>()
  for id, node in outline.nodes {
    branches[id] = branch_for(node, outline.statuses_in(id), route, histories)
  }

  branches
}

fn branch_for(node: Node, inside: Set<Text>, route: Route, histories: [History]) -> Branch {
  claim result.node == node and result.summary == summarize(result.visits)
  claim result.visits == histories.flat_map(it => visits_of(it, inside, route))
  claim result.visits.flat_map(exit_of)
    == histories.flat_map(it => exits_from(it.stays, inside, route))

  // Each change that sends a lead out of the branch and up the outline is one bounce.
  claim result.summary.bounced == histories.sum(it => bounces_from(it, inside, route))

  // Each lead whose last status is an open one in the branch is waiting there, once.
  claim result.summary.waiting == histories.count(it => is_waiting_in(it, inside))

  // All of a lead's visits but its first are returns.
  claim result.summary.returns == histories.sum(it => max(visits_of(it, inside, route).size - 1, 0))

  // Each lead that has visited gives one age on arrival, which is that of its first visit.
  claim result.summary.arrival_age
    == median(histories.filter_map(it => visits_of(it, inside, route).first()?.age))

  var visits = List<Visit>()
  for at, history in histories {
    invariant visits == histories[..at].flat_map(it => visits_of(it, inside, route))
    invariant visits.flat_map(exit_of)
      == histories[..at].flat_map(it => exits_from(it.stays, inside, route))
    invariant visits.count(it => it.outcome == :back)
      == histories[..at].sum(it => bounces_from(it, inside, route))
    invariant visits.count(it => it.outcome == :waiting)
      == histories[..at].count(it => is_waiting_in(it, inside))
    invariant visits.count(it => it.number > 1)
      == histories[..at].sum(it => max(visits_of(it, inside, route).size - 1, 0))
    invariant visits.filter(it => it.number == 1).map(it => it.age)
      == histories[..at].filter_map(it => visits_of(it, inside, route).first()?.age)

    its = visits_of(history, inside, route)
    prove its.count(it => it.outcome == :back) == its.flat_map(exit_of).count(it => it.is_back)
    proof only_one_is_first(its)
    visits.append(its)
  }

  Branch { node, summary: summarize(visits), visits }
}

spec fn bounces_from(history: History, inside: Set<Text>, route: Route) -> Int {
  exits_from(history.stays, inside, route).count(exit => exit.is_back)
}

proof fn only_one_is_first(visits: [Visit]) {
  require every n, visit in visits { visit.number == n + 1 }
  claim visits.count(it => it.number > 1) == max(visits.size - 1, 0)
  claim visits.filter(it => it.number == 1) == visits[..min(visits.size, 1)]

  if visits.size > 0 { only_one_is_first(visits[..visits.size - 1]) }
}

// Counts the leads that stand closed in a status at the report's time.
pub fn closed_in(status: Str, histories: [History]) -> Int {
  claim result == histories.count(
    it => it.stays.last() is some(stay) and stay.status == status and stay.ending is not none
  )

  histories.count(history => is_closed_in(status, history))
}

fn is_closed_in(status: Str, history: History) -> Bool {
  history.ending is not none and history.stays.last()?.status == status
}

// Returns the leads that `closed_in` counts, each with the time of its last change.
pub fn closed_leads(status: Str, histories: [History]) -> List<(Text, Time)> {
  claim result.size == closed_in(status, histories)
  claim every it in histories {
    if it.stays.last() is some(stay) and stay.status == status and stay.ending is not none {
      result.has((it.lead, stay.from))
    }
  }

  claim every entry in result {
    any it in histories {
      it.stays.last() is some(stay)
        and stay.status == status
        and stay.ending is not none
        and entry == (it.lead, stay.from)
    }
  }

  histories
    .filter(history => is_closed_in(status, history))
    .map(history => (history.lead, history.stays[history.stays.size - 1].from))
}

// No lead drops off the page, or shows twice: whoever is in a status now is either waiting there or
// closed there.
pub proof fn each_lead_is_waiting_or_closed(status: Text, inside: Set<Text>, histories: [History]) {
  require every other: Text { inside.has(other) == (other == status) }
  claim histories.count(it => is_waiting_in(it, inside)) + closed_in(status, histories)
    == histories.count(it => it.stays.last()?.status == status)
}

// How many of these visits ended with a handoff or a bounce to a status in `receiver`.
spec fn sent_to(receiver: Node, visits: [Visit], outline: Outline) -> Int {
  visits.flat_map(exit_of)
    .count(exit => exit.to is some(status) and outline.holds(receiver.id, status))
}

// Counts the leads that went on or bounced back between sibling branches. Closing a lead hands it
// to nobody, and nor does reopening it.
pub fn handoffs(outline: Outline, branches: Map<Text, Branch>, siblings: [Node]) -> List<Handoff> {
  // Each count is that of the sender's exits to the receiver.
  claim every it in result {
    siblings.get(it.from) is some(sender)
      and siblings.get(it.to) is some(receiver)
      and branches.get(sender.id) is some(branch)
      and it.count == sent_to(receiver, branch.visits, outline)
  }

  // A pair is listed once if any lead went that way, and otherwise not at all.
  claim every it in result { it.count > 0 }
  claim every j in 0..result.size {
    every i in 0..j {
      result[i].from != result[j].from or result[i].to != result[j].to
    }
  }

  claim every from, sender in siblings {
    every to, receiver in siblings {
      if branches.get(sender.id) is some(branch) and sent_to(receiver, branch.visits, outline) > 0 {
        any it in result { it.from == from and it.to == to }
      }
    }
  }

  var found = List<Handoff>()
  for from, sender in siblings {
    invariant every it in found { it.from < from }

    visits = branches[sender.id].visits
    var counts = Map<Text, Int>()
    for at, visit in visits {
      invariant every receiver in siblings {
        counts.entry_list().sum(it => if outline.holds(receiver.id, it.key) { it.value } else { 0 })
          == sent_to(receiver, visits[..at], outline)
      }

      if visit.outcome is :onward | :back and visit.next_status is some(next) {
        counts.get_or_insert(next, 0) += 1
      }
    }

    for to, receiver in siblings {
      invariant every it in found { it.from < from or (it.from == from and it.to < to) }

      count = counts.map((next, n) => if outline.holds(receiver.id, next) { n } else { 0 }).sum()
      prove count == sent_to(receiver, visits, outline)
      if count > 0 { found.push(Handoff { from, to, count }) }
    }
  }

  found
}
