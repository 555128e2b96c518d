// Which deadline each status is held to, its misses, and whose they are.
import ./history { Ending }
import ./outline { Kind, Node, Outline }
import ./report { Branch }
import ./visits { Visit }
import ./workweek { Time, Workweek }

// `from` is the id of the stage or team that has the deadline.
pub data Inherited { deadline: Int, from: Text }

// Returns what an open status is held to for want of a deadline of its own, which `own` has.
pub fn inherited_by(
  status: Str,
  outline: Outline,
  own: Map<Text, Int>,
  endings: Map<Text, Ending>,
) -> Inherited? {
  spec is_asking = outline.nodes.get(status)?.kind == Kind.status
    and not own.has(status)
    and not endings.has(status)

  // An open status with none of its own inherits one just when some group above it has one.
  claim (result is not none)
    == (is_asking and any id, _ in outline.nodes { lends(outline, id, status) })

  // It's the deadline of the group that's named, and no nearer group has one.
  claim if result is some(it) {
    lends(outline, it.from, status)
      and outline.nodes.get(it.from)?.shared_deadline == it.deadline
      and every id, _ in outline.nodes {
        not lends(outline, id, status) or outline.holds(id, it.from)
      }
  }

  if outline.nodes.get(status)?.kind != Kind.status { return none }
  if own.has(status) or endings.has(status) { return none }
  shared_by(outline.holder(status, :stage)) else shared_by(outline.holder(status, :team))
}

spec fn lends(outline: Outline, group: Str, status: Str) -> Bool {
  outline.nodes.get(group) is some(node)
    and node.kind != :status
    and node.shared_deadline is not none
    and outline.holds(group, status)
}

fn shared_by(holder: Node?) -> Inherited? {
  group = try holder
  Inherited { deadline: try group.shared_deadline, from: group.id }
}

// Returns the deadline that each status is held to. Misses are counted from this alone, so it makes
// no difference to them where a deadline was typed.
pub fn deadlines_in_force(
  outline: Outline,
  own: Map<Text, Int>,
  endings: Map<Text, Ending>,
) -> Map<Text, Int> {
  claim every status: Text {
    result.get(status)
      == if inherited_by(status, outline, own, endings) is some(it) {
        some(it.deadline)
      } else {
        own.get(status)
      }
  }

  // No group's deadline touches a status that has its own, or one that means won or lost.
  claim every status, deadline in own { result.get(status) == deadline }
  claim every status, _ in endings { result.get(status) == own.get(status) }

  // Until some stage or team has a deadline, there are just the statuses' own.
  claim if every _, node in outline.nodes { node.shared_deadline is none } {
    identical(result, own)
  }

  var deadlines = copy own
  for id, _ in outline.nodes {
    if inherited_by(id, outline, own, endings) is some(it) { deadlines[id] = it.deadline }
  }

  deadlines
}

pub data Miss { status: Text, deadline: Int, visit: Visit }

pub fn Miss.late_by(self) -> Int { @visit.worked - @deadline }

// Whether a visit to a status has missed its deadline, and hadn't by the second before `since`.
pub spec fn is_missed_since(visit: Visit, deadline: Int, since: Time, week: Workweek) -> Bool {
  visit.worked > deadline
    and not (visit.from < since and week.between(visit.from, since - 1) > deadline)
}

// A lead that's still waiting has missed its deadline as soon as that has passed.
pub fn misses_at(
  status: Str,
  deadline: Int,
  visits: [Visit],
  since: Time,
  week: Workweek,
) -> List<Miss> {
  claim result.map(miss => miss.visit)
    == visits.filter(visit => is_missed_since(visit, deadline, since, week))
  claim every miss in result { miss.status == status and miss.deadline == deadline }

  visits
    .filter(visit => runs_over(visit, deadline, since, week))
    .map(visit => Miss { status, deadline, visit })
}

pub fn runs_over(visit: Visit, deadline: Int, since: Time, week: Workweek) -> Bool {
  visit.worked > deadline
    and (visit.from >= since or week.between(visit.from, since - 1) <= deadline)
}

// Gathers the misses of every status that has a deadline.
pub fn all_misses(
  deadlines: Map<Text, Int>,
  branches: Map<Text, Branch>,
  since: Time,
  week: Workweek,
) -> List<Miss> {
  // A miss is held to its own status's deadline, so a status without one has none.
  claim every miss in result { deadlines.get(miss.status) == miss.deadline }

  // Each of a status's own visits that ran over in the period is there once, and nothing else is.
  claim every status, deadline in deadlines {
    branches.get(status) is some(branch)
      and result.filter(miss => miss.status == status).map(miss => miss.visit)
        == branch.visits.filter(visit => is_missed_since(visit, deadline, since, week))
  }

  var misses = List<Miss>()
  for status, deadline in deadlines {
    misses.append(misses_at(status, deadline, branches[status].visits, since, week))
  }

  misses
}

// A status has the same misses, each as late, under any two sets of deadlines that agree on it. So
// it makes no difference whether its deadline is inherited or typed on it.
pub proof fn inheriting_is_like_typing(
  status: Text,
  inheriting: Map<Text, Int>,
  typing: Map<Text, Int>,
  branches: Map<Text, Branch>,
  since: Time,
  week: Workweek,
) {
  require inheriting.get(status) == typing.get(status)

  claim if all_misses(inheriting, branches, since, week) returns these
      and all_misses(typing, branches, since, week) returns those {
    these.filter(miss => miss.status == status) == those.filter(miss => miss.status == status)
  }

  if typing.get(status) is some(deadline)
      and all_misses(inheriting, branches, since, week) returns these
      and all_misses(typing, branches, since, week) returns those {
    same_visits_are_same_misses(
      these.filter(miss => miss.status == status),
      those.filter(miss => miss.status == status),
      status,
      deadline,
    )
  }
}

proof fn same_visits_are_same_misses(these: [Miss], those: [Miss], status: Text, deadline: Int) {
  require these.map(miss => miss.visit) == those.map(miss => miss.visit)
  require every miss in these { miss.status == status and miss.deadline == deadline }
  require every miss in those { miss.status == status and miss.deadline == deadline }
  claim these == those
}

// Returns the misses that show on a branch's row.
pub fn misses_within(misses: [Miss], outline: Outline, branch: Str) -> List<Miss> {
  claim result == misses.filter(
    miss => outline.nodes.get(miss.status)?.kind == Kind.status
      and outline.holds(branch, miss.status)
  )

  inside = outline.statuses_in(branch)
  misses.filter(miss => inside.has(miss.status))
}

// Returns the id of the team that answers for a status, if any does.
pub fn owner(outline: Outline, status: Str) -> Text? {
  claim if result is some(id) { outline.nodes.has(id) }
  claim every id, node in outline.nodes {
    (result == id) == (node.kind == :team and outline.holds(id, status))
  }

  outline.holder(status, :team)?.id
}
