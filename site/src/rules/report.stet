// The visits and the figures of every branch in an outline.
import ./history { History }
import ./outline { Node, Outline }
import ./summary { Summary, median, summarize }
import ./visits { Exit, Route, Visit, exit_of, exits_from, is_waiting_in, visits_of }
import ./workweek { Time }

pub data Branch { node: Node, visits: List<Visit>, summary: Summary }

// How many times leads went straight from one branch to another. Each is a position in a list.
pub data Handoff { from: Size, to: Size, count: Int }

// The histories stop at the period's end, and `since` is its start.
pub fn measure(outline: Outline, histories: [History], since: Time) -> Map<Text, Branch> {
  // A branch's figures come from its own visits, and never from its children's figures. The period
  // only picks among whole visits, so it can't shorten, split or renumber one.
  claim every id, _ in outline.nodes { result.has(id) }
  claim every id, branch in result { outline.nodes.get(id) == branch.node }
  claim every id, branch in result {
    branch.summary == summarize(branch.visits, since)
      and branch.visits
        == histories
          .flat_map(history => visits_of(history, outline.statuses_in(id), Route(outline)))
          .filter(visit => visit.outcome == :waiting or visit.to >= since)
  }

  // Its visits end in just the handoffs and bounces that the histories show in the period.
  claim every id, branch in result {
    branch.visits.flat_map(exit_of)
      == histories.flat_map(it => exits_since(since, it, outline.statuses_in(id), Route(outline)))
  }

  route = Route(outline)
  var branches = Map<Text, Branch>()
  for id, node in outline.nodes {
    branches[id] = branch_for(node, outline.statuses_in(id), route, histories, since)
  }

  branches
}

fn branch_for(
  node: Node,
  inside: Set<Text>,
  route: Route,
  histories: [History],
  since: Time,
) -> Branch {
  claim result.node == node and result.summary == summarize(result.visits, since)
  claim result.visits
    == histories.flat_map(it => visits_of(it, inside, route)).filter(it => it.counts_since(since))
  claim result.visits.flat_map(exit_of)
    == histories.flat_map(it => exits_since(since, it, inside, route))

  // Each change in the period that sends a lead out of the branch and up the outline is one bounce.
  claim result.summary.bounced == histories.sum(it => bounces_since(since, it, inside, route))

  // Each lead whose last status is an open one in the branch is waiting there, once.
  claim result.summary.waiting == histories.count(it => is_waiting_in(it, inside))

  // All of a lead's visits but its very first are returns, if it arrived for them in the period.
  claim result.summary.returns
    == histories.sum(it => returns_since(since, visits_of(it, inside, route)))

  // Each lead whose very first visit began in the period gives its age at that arrival.
  claim result.summary.arrival_age
    == median(histories.filter_map(it => first_age_since(since, visits_of(it, inside, route))))

  var visits = List<Visit>()
  for at, history in histories {
    invariant visits == histories[..at]
      .flat_map(it => visits_of(it, inside, route))
      .filter(it => it.counts_since(since))
    invariant visits.flat_map(exit_of)
      == histories[..at].flat_map(it => exits_since(since, it, inside, route))
    invariant visits.count(it => it.outcome == :back)
      == histories[..at].sum(it => bounces_since(since, it, inside, route))
    invariant visits.count(it => it.outcome == :waiting)
      == histories[..at].count(it => is_waiting_in(it, inside))
    invariant visits.count(it => it.number > 1 and it.from >= since)
      == histories[..at].sum(it => returns_since(since, visits_of(it, inside, route)))
    invariant visits.filter(it => it.number == 1 and it.from >= since).map(it => it.age)
      == histories[..at].filter_map(it => first_age_since(since, visits_of(it, inside, route)))

    var its = visits_of(history, inside, route)
    proof exits_go_with_their_visits(its, since)
    proof only_one_is_first(its, since)
    its.retain(it => it.counts_since(since))
    visits.append(its)
  }

  Branch { node, summary: summarize(visits, since), visits }
}

spec fn exits_since(since: Time, history: History, inside: Set<Text>, route: Route) -> List<Exit> {
  exits_from(history.stays, inside, route).filter(exit => exit.at >= since)
}

spec fn bounces_since(since: Time, history: History, inside: Set<Text>, route: Route) -> Int {
  exits_since(since, history, inside, route).count(exit => exit.is_back)
}

// These two take all the visits of one lead.
spec fn returns_since(since: Time, visits: [Visit]) -> Int {
  visits[min(visits.size, 1)..].count(visit => visit.from >= since)
}

spec fn first_age_since(since: Time, visits: [Visit]) -> Int? {
  if visits.first() is some(first) and first.from >= since { first.age } else { none }
}

proof fn exits_go_with_their_visits(visits: [Visit], since: Time) {
  spec counted = visits.filter(it => it.counts_since(since))
  claim counted.flat_map(exit_of) == visits.flat_map(exit_of).filter(exit => exit.at >= since)
  claim counted.count(it => it.outcome == :back)
    == counted.flat_map(exit_of).count(it => it.is_back)
  claim counted.count(it => it.outcome == :waiting) == visits.count(it => it.outcome == :waiting)

  if visits.size > 0 { exits_go_with_their_visits(visits[..visits.size - 1], since) }
}

proof fn only_one_is_first(visits: [Visit], since: Time) {
  require every n, visit in visits { visit.number == n + 1 and visit.from <= visit.to }

  spec counted = visits.filter(it => it.counts_since(since))
  claim counted.count(it => it.number > 1 and it.from >= since) == returns_since(since, visits)
  claim counted.filter(it => it.number == 1 and it.from >= since).map(it => it.age)
    == if first_age_since(since, visits) is some(age) { [age] } else { [] }

  if visits.size > 0 { only_one_is_first(visits[..visits.size - 1], since) }
}

// A period that starts by a lead's first change has all its visits, and all its arrivals.
pub proof fn an_early_start_leaves_out_no_visit(
  history: History,
  inside: Set<Text>,
  route: Route,
  since: Time,
) {
  require since <= history.start()
  claim every visit in visits_of(history, inside, route) {
    visit.counts_since(since) and visit.from >= since
  }
}

// Counts the leads that stand closed in a status at the report's time, and last changed in the
// period.
pub fn closed_in(status: Str, histories: [History], since: Time) -> Int {
  claim result == histories.count(
    it => it.stays.last() is some(stay)
      and stay.status == status
      and stay.ending is not none
      and stay.from >= since
  )

  histories.count(history => is_closed_in(status, history, since))
}

fn is_closed_in(status: Str, history: History, since: Time) -> Bool {
  history.ending is not none
    and history.stays.last()?.status == status
    and history.last_change() >= since
}

// Returns the leads that `closed_in` counts, each with the time of its last change.
pub fn closed_leads(status: Str, histories: [History], since: Time) -> List<(Text, Time)> {
  claim result.size == closed_in(status, histories, since)
  claim every it in histories {
    if it.stays.last() is some(stay)
        and stay.status == status
        and stay.ending is not none
        and stay.from >= since {
      result.has((it.lead, stay.from))
    }
  }

  claim every entry in result {
    any it in histories {
      it.stays.last() is some(stay)
        and stay.status == status
        and stay.ending is not none
        and stay.from >= since
        and entry == (it.lead, stay.from)
    }
  }

  histories
    .filter(history => is_closed_in(status, history, since))
    .map(history => (history.lead, history.last_change()))
}

// No lead drops off the page, or shows twice: whoever is in a status now is either waiting there or
// closed there, unless it was closed before the period.
pub proof fn each_lead_is_waiting_or_closed(
  status: Text,
  inside: Set<Text>,
  histories: [History],
  since: Time,
) {
  require every other: Text { inside.has(other) == (other == status) }
  claim histories.count(it => is_waiting_in(it, inside)) + closed_in(status, histories, since)
    == histories.count(
      it => it.stays.last() is some(stay)
        and stay.status == status
        and (stay.is_open() or stay.from >= since)
    )
}

// How many of these visits ended with a handoff or a bounce to a status in `receiver`.
spec fn sent_to(receiver: Node, visits: [Visit], outline: Outline) -> Int {
  visits.flat_map(exit_of)
    .count(exit => exit.to is some(status) and outline.holds(receiver.id, status))
}

// Counts the leads that went on or bounced back between sibling branches. Closing a lead hands it
// to nobody, and nor does reopening it.
pub fn handoffs(outline: Outline, branches: Map<Text, Branch>, siblings: [Node]) -> List<Handoff> {
  // Each count is that of the sender's exits to the receiver.
  claim every it in result {
    siblings.get(it.from) is some(sender)
      and siblings.get(it.to) is some(receiver)
      and branches.get(sender.id) is some(branch)
      and it.count == sent_to(receiver, branch.visits, outline)
  }

  // A pair is listed once if any lead went that way, and otherwise not at all.
  claim every it in result { it.count > 0 }
  claim every j in 0..result.size {
    every i in 0..j {
      result[i].from != result[j].from or result[i].to != result[j].to
    }
  }

  claim every from, sender in siblings {
    every to, receiver in siblings {
      if branches.get(sender.id) is some(branch) and sent_to(receiver, branch.visits, outline) > 0 {
        any it in result { it.from == from and it.to == to }
      }
    }
  }

  var found = List<Handoff>()
  for from, sender in siblings {
    invariant every it in found { it.from < from }

    visits = branches[sender.id].visits
    var counts = Map<Text, Int>()
    for at, visit in visits {
      invariant every receiver in siblings {
        counts.entry_list().sum(it => if outline.holds(receiver.id, it.key) { it.value } else { 0 })
          == sent_to(receiver, visits[..at], outline)
      }

      if visit.outcome is :onward | :back and visit.next_status is some(next) {
        counts.get_or_insert(next, 0) += 1
      }
    }

    for to, receiver in siblings {
      invariant every it in found { it.from < from or (it.from == from and it.to < to) }

      count = counts.map((next, n) => if outline.holds(receiver.id, next) { n } else { 0 }).sum()
      prove count == sent_to(receiver, visits, outline)
      if count > 0 { found.push(Handoff { from, to, count }) }
    }
  }

  found
}
