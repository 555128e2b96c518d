// Which deadline each status is held to, its misses, and whose they are. Regrouping can hand a miss
// to another team, but can only make it come or go if the status has no deadline of its own.
import ./history { Ending }
import ./outline { Kind, Node, Outline }
import ./report { Branch }
import ./visits { Visit }
import ./workweek { Time, Workweek }

// `from` is the id of the stage or team that has the deadline.
pub data Inherited { deadline: Int, from: Text }

// Returns what an open status is held to for want of a deadline of its own, which `own` has.
pub fn inherited_by(
  status: Str,
  outline: Outline,
  own: Map<Text, Int>,
  endings: Map<Text, Ending>,
) -> Inherited? {
  if outline.nodes.get(status)?.kind != Kind.status { return none }
  if own.has(status) or endings.has(status) { return none }
  shared_by(outline.holder(status, :stage)) else shared_by(outline.holder(status, :team))
}

fn shared_by(holder: Node?) -> Inherited? {
  group = try holder
  Inherited { deadline: try group.shared_deadline, from: group.id }
}

// Returns the deadline that each status is held to. Misses are counted from this alone, so it makes
// no difference to them where a deadline was typed.
pub fn deadlines_in_force(
  outline: Outline,
  own: Map<Text, Int>,
  endings: Map<Text, Ending>,
) -> Map<Text, Int> {
  var deadlines = copy own
  for id, _ in outline.nodes {
    if inherited_by(id, outline, own, endings) is some(it) { deadlines[id] = it.deadline }
  }

  deadlines
}

pub data Miss { status: Text, deadline: Int, visit: Visit }

pub fn Miss.late_by(self) -> Int { @visit.worked - @deadline }

// Whether a visit to a status has missed its deadline, and hadn't by the second before `since`.
spec fn is_missed_since(visit: Visit, deadline: Int, since: Time, week: Workweek) -> Bool {
  visit.worked > deadline
    and not (visit.from < since and week.between(visit.from, since - 1) > deadline)
}

// A lead that's still waiting has missed its deadline as soon as that has passed.
pub fn misses_at(
  status: Str,
  deadline: Int,
  visits: [Visit],
  since: Time,
  week: Workweek,
) -> List<Miss> {
  claim result.map(miss => miss.visit)
    == visits.filter(visit => is_missed_since(visit, deadline, since, week))
  claim every miss in result { miss.status == status and miss.deadline == deadline }

  visits
    .filter(visit => runs_over(visit, deadline, since, week))
    .map(visit => Miss { status, deadline, visit })
}

fn runs_over(visit: Visit, deadline: Int, since: Time, week: Workweek) -> Bool {
  visit.worked > deadline
    and (visit.from >= since or week.between(visit.from, since - 1) <= deadline)
}

// Gathers the misses of every status that has a deadline.
pub fn all_misses(
  deadlines: Map<Text, Int>,
  branches: Map<Text, Branch>,
  since: Time,
  week: Workweek,
) -> List<Miss> {
  // A miss is held to its own status's deadline, so a status without one has none.
  claim every miss in result { deadlines.get(miss.status) == miss.deadline }

  // Each of a status's own visits that ran over in the period is there once, and nothing else is.
  claim every status, deadline in deadlines {
    branches.get(status) is some(branch)
      and result.filter(miss => miss.status == status).map(miss => miss.visit)
        == branch.visits.filter(visit => is_missed_since(visit, deadline, since, week))
  }

  var misses = List<Miss>()
  for status, deadline in deadlines {
    misses.append(misses_at(status, deadline, branches[status].visits, since, week))
  }

  misses
}

// Returns the misses that show on a branch's row.
pub fn misses_within(misses: [Miss], outline: Outline, branch: Str) -> List<Miss> {
  claim result == misses.filter(
    miss => outline.nodes.get(miss.status)?.kind == Kind.status
      and outline.holds(branch, miss.status)
  )

  inside = outline.statuses_in(branch)
  misses.filter(miss => inside.has(miss.status))
}

// Returns the id of the team that answers for a status, if any does.
pub fn owner(outline: Outline, status: Str) -> Text? {
  claim if result is some(id) { outline.nodes.has(id) }
  claim every id, node in outline.nodes {
    (result == id) == (node.kind == :team and outline.holds(id, status))
  }

  outline.holder(status, :team)?.id
}

// Returns the misses that would be someone else's if the outline were regrouped.
pub fn changing_hands(misses: [Miss], before: Outline, after: Outline) -> List<Miss> {
  claim every miss in misses {
    result.has(miss) == (owner(before, miss.status) != owner(after, miss.status))
  }

  // None is invented, or listed twice.
  claim every miss in result {
    result.count(it => it == miss) == misses.count(it => it == miss)
  }

  misses.filter(miss => owner(before, miss.status) != owner(after, miss.status))
}

// What a regrouping does to the period's misses.
pub data Comparison {
  earlier: List<Miss>,  // These are all the misses from before it.
  moved: List<Miss>,
  // A status that's held to another deadline can lose misses, or gain them.
  dropped: List<Miss>,
  added: List<Miss>,
}

// `was` and `now` are the deadlines in force under the two outlines. Regrouping doesn't change the
// hours of a status's own visits, so the same `branches` do for both.
pub fn compare(
  before: Outline,
  after: Outline,
  was: Map<Text, Int>,
  now: Map<Text, Int>,
  branches: Map<Text, Branch>,
  since: Time,
  week: Workweek,
) -> Comparison {
  earlier = all_misses(was, branches, since, week)
  later = all_misses(now, branches, since, week)
  kept = later.filter(miss => miss.stands_under(was, since, week))
  Comparison {
    moved: changing_hands(kept, before, after),
    dropped: earlier.filter(miss => not miss.stands_under(now, since, week)),
    added: later.filter(miss => not miss.stands_under(was, since, week)),
    earlier,
  }
}

fn Miss.stands_under(self, deadlines: Map<Text, Int>, since: Time, week: Workweek) -> Bool {
  deadlines.get(@status) is some(deadline) and runs_over(@visit, deadline, since, week)
}

// A team's count changes by just the misses that are said to change hands, so none comes or goes
// unexplained.
pub proof fn handovers_explain_the_change(
  misses: [Miss],
  before: Outline,
  after: Outline,
  team: Text,
) {
  require before.nodes.get(team)?.kind == Kind.team and after.nodes.get(team)?.kind == Kind.team
  require every miss in misses {
    before.nodes.get(miss.status)?.kind == Kind.status
      and after.nodes.get(miss.status)?.kind == Kind.status
  }

  spec moved = changing_hands(misses, before, after)
  claim misses_within(misses, after, team).size
    == misses_within(misses, before, team).size
      - moved.count(miss => owner(before, miss.status) == team)
      + moved.count(miss => owner(after, miss.status) == team)

  prove misses_within(misses, before, team).size
    == misses.count(miss => owner(before, miss.status) == team)
  prove misses_within(misses, after, team).size
    == misses.count(miss => owner(after, miss.status) == team)
  count_by_changes(
    misses,
    miss => owner(before, miss.status),
    miss => owner(after, miss.status),
    team,
  )
}

proof fn count_by_changes(
  misses: [Miss],
  was: fn(Miss) -> Text?,
  now: fn(Miss) -> Text?,
  team: Text,
) {
  spec moved = misses.filter(miss => was(miss) != now(miss))
  claim misses.count(miss => now(miss) == team)
    == misses.count(miss => was(miss) == team)
      - moved.count(miss => was(miss) == team)
      + moved.count(miss => now(miss) == team)

  if misses.size > 0 { count_by_changes(misses[..misses.size - 1], was, now, team) }
}

// Nobody is blamed or excused for a status that didn't move. This is only here to be proved.
pub fn only_what_moved_changes_hands(
  before: Outline,
  moved: Str,
  parent: Text?,
  place: Text?,
  status: Str,
) -> Bool {
  claim result

  var after = copy before
  _ = after.move(moved, parent, place)
  before.holds(moved, status) or owner(after, status) == owner(before, status)
}
