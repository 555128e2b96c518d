// The visits and the figures of every branch in an outline.
import ./history { History }
import ./outline { Node, Outline }
import ./summary { Summary, median, summarize }
import ./visits { Route, Visit, exit_of, exits_from, is_waiting_in, visits_of }

pub data Branch { node: Node, visits: List<Visit>, summary: Summary }

// How many times leads went straight from one branch to another. Each is a position in a list.
pub data Handoff { from: Size, to: Size, count: Int }

pub fn measure(outline: Outline, histories: [History]) -> Map<Text, Branch> {
  // A branch's figures come from its own visits, and never from its children's figures.
  claim every id, _ in outline.nodes { result.has(id) }
  claim every id, branch in result { outline.nodes.get(id) == branch.node }
  claim every id, branch in result {
    branch.summary == summarize(branch.visits)
      and branch.visits == histories.flat_map(
        history => visits_of(history, outline.statuses_in(id), Route(outline))
      )
  }

  route = Route(outline)
  var branches = Map<Text, Branch>()
  for id, node in outline.nodes {
    branches[id] = branch_for(node, outline.statuses_in(id), route, histories)
  }

  branches
}

fn branch_for(node: Node, inside: Set<Text>, route: Route, histories: [History]) -> Branch {
  claim result.node == node and result.summary == summarize(result.visits)
  claim result.visits == histories.flat_map(it => visits_of(it, inside, route))

  // Each change that sends a lead out of the branch and up the outline is one bounce.
  claim result.summary.bounced == histories.sum(it => bounces_from(it, inside, route))

  // Each lead whose last status is an open one in the branch is waiting there, once.
  claim result.summary.waiting == histories.count(it => is_waiting_in(it, inside))

  // All of a lead's visits but its first are returns.
  claim result.summary.returns == histories.sum(it => max(visits_of(it, inside, route).size - 1, 0))

  // Each lead that has visited gives one age on arrival, which is that of its first visit.
  claim result.summary.arrival_age
    == median(histories.filter_map(it => visits_of(it, inside, route).first()?.age))

  var visits = List<Visit>()
  for at, history in histories {
    invariant visits == histories[..at].flat_map(it => visits_of(it, inside, route))
    invariant visits.count(it => it.outcome == :back)
      == histories[..at].sum(it => bounces_from(it, inside, route))
    invariant visits.count(it => it.outcome == :waiting)
      == histories[..at].count(it => is_waiting_in(it, inside))
    invariant visits.count(it => it.number > 1)
      == histories[..at].sum(it => max(visits_of(it, inside, route).size - 1, 0))
    invariant visits.filter(it => it.number == 1).map(it => it.age)
      == histories[..at].filter_map(it => visits_of(it, inside, route).first()?.age)

    its = visits_of(history, inside, route)
    prove its.count(it => it.outcome == :back) == its.flat_map(exit_of).count(it => it.is_back)
    proof only_one_is_first(its)
    visits.append(its)
  }

  Branch { node, summary: summarize(visits), visits }
}

spec fn bounces_from(history: History, inside: Set<Text>, route: Route) -> Int {
  exits_from(history.stays, inside, route).count(exit => exit.is_back)
}

proof fn only_one_is_first(visits: [Visit]) {
  require every n, visit in visits { visit.number == n + 1 }
  claim visits.count(it => it.number > 1) == max(visits.size - 1, 0)
  claim visits.filter(it => it.number == 1) == visits[..min(visits.size, 1)]

  if visits.size > 0 { only_one_is_first(visits[..visits.size - 1]) }
}

// Counts the leads that stand closed in a status at the report's time.
pub fn closed_in(status: Str, histories: [History]) -> Int {
  histories.count(history => history.ending is not none and history.stays.last()?.status == status)
}

// Counts the leads that went on or bounced back between sibling branches. Closing a lead hands it
// to nobody, and nor does reopening it.
pub fn handoffs(outline: Outline, branches: Map<Text, Branch>, siblings: [Node]) -> List<Handoff> {
  var found = List<Handoff>()
  for from, sender in siblings {
    var counts = Map<Text, Int>()
    for visit in branches[sender.id].visits {
      if visit.outcome is :onward | :back and visit.next_status is some(next) {
        counts.get_or_insert(next, 0) += 1
      }
    }

    for to, receiver in siblings {
      count = counts.map((next, n) => if outline.holds(receiver.id, next) { n } else { 0 }).sum()
      if count > 0 { found.push(Handoff { from, to, count }) }
    }
  }

  found
}
