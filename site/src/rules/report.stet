// The visits and the figures of every branch in an outline.
import ./history { History }
import ./outline { Node, Outline }
import ./summary { Summary, summarize }
import ./visits { Route, Visit, visits_of }

pub data Branch { node: Node, visits: List<Visit>, summary: Summary }

// How many times leads went straight from one branch to another. Each is a position in a list.
pub data Handoff { from: Size, to: Size, count: Int }

pub fn measure(outline: Outline, histories: [History]) -> Map<Text, Branch> {
  // A branch's figures come from its own visits, and never from its children's figures.
  claim every id, _ in outline.nodes { result.has(id) }
  claim every id, branch in result {
    branch.summary == summarize(branch.visits)
      and branch.visits == histories.flat_map(
        history => visits_of(history, outline.statuses_in(id), Route(outline))
      )
  }

  route = Route(outline)
  var branches = Map<Text, Branch>()
  for id, node in outline.nodes {
    inside = outline.statuses_in(id)
    visits = histories.flat_map(history => visits_of(history, inside, route))
    branches[id] = Branch { node, summary: summarize(visits), visits }
  }

  branches
}

// Counts the leads that stand closed in a status at the report's time.
pub fn closed_in(status: Str, histories: [History]) -> Int {
  histories.count(history => history.ending is not none and history.stays.last()?.status == status)
}

// Counts the leads that went on or bounced back between sibling branches. Closing a lead hands it
// to nobody, and nor does reopening it.
pub fn handoffs(outline: Outline, branches: Map<Text, Branch>, siblings: [Node]) -> List<Handoff> {
  var found = List<Handoff>()
  for from, sender in siblings {
    var counts = Map<Text, Int>()
    for visit in branches[sender.id].visits {
      if visit.outcome is :onward | :back and visit.next_status is some(next) {
        counts.get_or_insert(next, 0) += 1
      }
    }

    for to, receiver in siblings {
      count = counts.map((next, n) => if outline.holds(receiver.id, next) { n } else { 0 }).sum()
      if count > 0 { found.push(Handoff { from, to, count }) }
    }
  }

  found
}
