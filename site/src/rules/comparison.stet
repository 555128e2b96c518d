// What a trial does to the period's misses. Regrouping can hand a miss to another team, but can
// only make it come or go if the status has no deadline of its own.
import ./deadlines { Miss, all_misses, is_missed_since, misses_within, owner, runs_over }
import ./outline { Kind, Outline }
import ./report { Branch }
import ./workweek { Time, Workweek }

pub data Comparison {
  earlier: List<Miss>,  // These are all the misses from before it.
  moved: List<Miss>,
  // A status that's held to another deadline can lose misses, or gain them.
  dropped: List<Miss>,
  added: List<Miss>,
}

// `before` is the trial's baseline, and `was` and `now` are the deadlines in force under the two
// outlines. Regrouping doesn't change the hours of a status's own visits, so the same `branches` do
// for both.
pub fn compare(
  before: Outline,
  after: Outline,
  was: Map<Text, Int>,
  now: Map<Text, Int>,
  branches: Map<Text, Branch>,
  since: Time,
  week: Workweek,
) -> Comparison {
  spec afterward = all_misses(now, branches, since, week)
  claim result.earlier == all_misses(was, branches, since, week)

  // A miss changes hands if it's one on both sides, and otherwise it's dropped or added.
  claim result.moved == afterward
    .filter(miss => is_miss_under(was, miss, since, week))
    .filter(miss => owner(before, miss.status) != owner(after, miss.status))
  claim result.dropped == result.earlier.filter(miss => not is_miss_under(now, miss, since, week))
  claim result.added == afterward.filter(miss => not is_miss_under(was, miss, since, week))

  // No miss comes or goes in a status whose deadline is the same, such as one that has its own.
  claim every miss in result.dropped { was.get(miss.status) != now.get(miss.status) }
  claim every miss in result.added { was.get(miss.status) != now.get(miss.status) }

  earlier = all_misses(was, branches, since, week)
  later = all_misses(now, branches, since, week)
  kept = later.filter(miss => stands_under(miss, was, since, week))
  proof filter_same(
    later,
    miss => stands_under(miss, was, since, week),
    miss => is_miss_under(was, miss, since, week),
  )
  prove changing_hands(kept, before, after)
    == kept.filter(miss => owner(before, miss.status) != owner(after, miss.status))
  prove every miss in earlier { is_miss_under(was, miss, since, week) } by {
    is_a_miss(miss, was, branches, since, week)
  }

  prove every miss in later { is_miss_under(now, miss, since, week) } by {
    is_a_miss(miss, now, branches, since, week)
  }

  Comparison {
    moved: changing_hands(kept, before, after),
    dropped: earlier.filter(miss => not stands_under(miss, now, since, week)),
    added: later.filter(miss => not stands_under(miss, was, since, week)),
    earlier,
  }
}

spec fn is_miss_under(deadlines: Map<Text, Int>, miss: Miss, since: Time, week: Workweek) -> Bool {
  deadlines.get(miss.status) is some(deadline)
    and is_missed_since(miss.visit, deadline, since, week)
}

fn stands_under(miss: Miss, deadlines: Map<Text, Int>, since: Time, week: Workweek) -> Bool {
  deadlines.get(miss.status) is some(deadline) and runs_over(miss.visit, deadline, since, week)
}

// Returns the misses that would be someone else's if the outline were regrouped.
fn changing_hands(misses: [Miss], before: Outline, after: Outline) -> List<Miss> {
  claim every miss in misses {
    result.has(miss) == (owner(before, miss.status) != owner(after, miss.status))
  }

  // None is invented, or listed twice.
  claim every miss in result {
    result.count(it => it == miss) == misses.count(it => it == miss)
  }

  misses.filter(miss => owner(before, miss.status) != owner(after, miss.status))
}

// Nobody is blamed or excused for a status that didn't move. This is only here to be proved.
pub fn only_what_moved_changes_hands(
  before: Outline,
  moved: Str,
  parent: Text?,
  place: Text?,
  status: Str,
) -> Bool {
  claim result

  var after = copy before
  _ = after.move(moved, parent, place)
  before.holds(moved, status) or owner(after, status) == owner(before, status)
}

// A team's count changes by just the misses that are said to change hands, be dropped or be added.
pub proof fn a_comparison_explains_the_change(
  before: Outline,
  after: Outline,
  was: Map<Text, Int>,
  now: Map<Text, Int>,
  branches: Map<Text, Branch>,
  since: Time,
  week: Workweek,
  team: Text,
) {
  require before.nodes.get(team)?.kind == Kind.team and after.nodes.get(team)?.kind == Kind.team
  require every status, _ in was { before.nodes.get(status)?.kind == Kind.status }
  require every status, _ in now { after.nodes.get(status)?.kind == Kind.status }

  claim if compare(before, after, was, now, branches, since, week) returns found
      and all_misses(now, branches, since, week) returns later {
    misses_within(later, after, team).size
      == misses_within(found.earlier, before, team).size
        - found.dropped.count(miss => owner(before, miss.status) == team)
        - found.moved.count(miss => owner(before, miss.status) == team)
        + found.moved.count(miss => owner(after, miss.status) == team)
        + found.added.count(miss => owner(after, miss.status) == team)
  }

  if compare(before, after, was, now, branches, since, week) returns found
      and all_misses(now, branches, since, week) returns later {
    spec stood = found.earlier.filter(miss => is_miss_under(now, miss, since, week))
    spec kept = later.filter(miss => is_miss_under(was, miss, since, week))
    prove every status: Text {
      stood.count(miss => miss.status == status) == kept.count(miss => miss.status == status)
    } by {
      as_many_stand_either_way(status, was, now, branches, since, week)
    }

    count_by_status(stood, kept, status => owner(before, status) == team)
    count_by_changes(
      kept,
      miss => owner(before, miss.status),
      miss => owner(after, miss.status),
      team,
    )
    count_in_two(found.earlier, before, team, miss => is_miss_under(now, miss, since, week))
    count_in_two(later, after, team, miss => is_miss_under(was, miss, since, week))
  }
}

proof fn count_by_changes(
  misses: [Miss],
  was: fn(Miss) -> Text?,
  now: fn(Miss) -> Text?,
  team: Text,
) {
  spec moved = misses.filter(miss => was(miss) != now(miss))
  claim misses.count(miss => now(miss) == team)
    == misses.count(miss => was(miss) == team)
      - moved.count(miss => was(miss) == team)
      + moved.count(miss => now(miss) == team)

  if misses.size > 0 { count_by_changes(misses[..misses.size - 1], was, now, team) }
}

proof fn count_in_two(misses: [Miss], outline: Outline, team: Text, stands: fn(Miss) -> Bool) {
  require outline.nodes.get(team)?.kind == Kind.team
  require every miss in misses { outline.nodes.get(miss.status)?.kind == Kind.status }
  claim misses_within(misses, outline, team).size
    == misses.filter(stands).count(miss => owner(outline, miss.status) == team)
      + misses.filter(miss => not stands(miss)).count(miss => owner(outline, miss.status) == team)

  prove misses_within(misses, outline, team).size
    == misses.count(miss => owner(outline, miss.status) == team)

  if misses.size > 0 {
    count_in_two(misses[..misses.size - 1], outline, team, stands)
  }
}

proof fn is_a_miss(
  miss: Miss,
  deadlines: Map<Text, Int>,
  branches: Map<Text, Branch>,
  since: Time,
  week: Workweek,
) {
  spec misses = all_misses(deadlines, branches, since, week)

  require misses.has(miss)

  claim is_miss_under(deadlines, miss, since, week)
}

// A status's misses that stand under another deadline are its visits that miss both.
proof fn count_standing(
  status: Text,
  misses: [Miss],
  others: Map<Text, Int>,
  since: Time,
  week: Workweek,
) {
  claim misses
      .filter(miss => is_miss_under(others, miss, since, week))
      .count(miss => miss.status == status)
    == if others.get(status) is some(other) {
      misses
        .filter(miss => miss.status == status)
        .map(miss => miss.visit)
        .count(it => is_missed_since(it, other, since, week))
    } else {
      0
    }

  if misses.size > 0 {
    count_standing(status, misses[..misses.size - 1], others, since, week)
  }
}

proof fn as_many_stand_either_way(
  status: Text,
  was: Map<Text, Int>,
  now: Map<Text, Int>,
  branches: Map<Text, Branch>,
  since: Time,
  week: Workweek,
) {
  claim if all_misses(was, branches, since, week) returns earlier
      and all_misses(now, branches, since, week) returns later {
    earlier
        .filter(miss => is_miss_under(now, miss, since, week))
        .count(miss => miss.status == status)
      == later
        .filter(miss => is_miss_under(was, miss, since, week))
        .count(miss => miss.status == status)
  }

  if all_misses(was, branches, since, week) returns earlier
      and all_misses(now, branches, since, week) returns later {
    count_standing(status, earlier, now, since, week)
    count_standing(status, later, was, since, week)
    prove was.has(status) or earlier.filter(miss => miss.status == status).size == 0
    prove now.has(status) or later.filter(miss => miss.status == status).size == 0
    if was.get(status) is some(first)
        and now.get(status) is some(second)
        and branches.get(status) is some(branch) {
      prove earlier.filter(miss => miss.status == status).map(miss => miss.visit)
        == branch.visits.filter(it => is_missed_since(it, first, since, week))
      prove later.filter(miss => miss.status == status).map(miss => miss.visit)
        == branch.visits.filter(it => is_missed_since(it, second, since, week))
      prove branch.visits
          .filter(it => is_missed_since(it, first, since, week))
          .count(it => is_missed_since(it, second, since, week))
        == branch.visits
          .filter(it => is_missed_since(it, second, since, week))
          .count(it => is_missed_since(it, first, since, week))
    }
  }
}

proof fn count_by_status(these: [Miss], those: [Miss], is_counted: fn(Text) -> Bool) {
  require every status: Text {
    these.count(miss => miss.status == status) == those.count(miss => miss.status == status)
  }

  claim these.count(miss => is_counted(miss.status)) == those.count(miss => is_counted(miss.status))

  if (these.first() else those.first()) is some(first) {
    count_apart(these, first.status, is_counted)
    count_apart(those, first.status, is_counted)
    count_by_status(
      these.filter(miss => miss.status != first.status),
      those.filter(miss => miss.status != first.status),
      is_counted,
    )
  }
}

proof fn count_apart(misses: [Miss], status: Text, is_counted: fn(Text) -> Bool) {
  claim misses.count(miss => is_counted(miss.status))
    == misses.filter(miss => miss.status != status).count(miss => is_counted(miss.status))
      + if is_counted(status) { misses.count(miss => miss.status == status) } else { 0 }

  if misses.size > 0 { count_apart(misses[..misses.size - 1], status, is_counted) }
}
