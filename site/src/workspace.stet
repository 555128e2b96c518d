// Everything that someone has pasted and arranged. It's one value, which is saved and undone whole.
import json { Json }
import time
import unicode
import ./input/log { ChangeLog }
import ./input/meaning { likely_ending }
import ./input/sheet { Layout }
import ./rules/deadlines { Inherited, deadlines_in_force, inherited_by, owner }
import ./rules/history { Ending }
import ./rules/outline { Kind, Node, Outline }
import ./rules/period { Period }
import ./rules/workweek { Time, Workweek }

pub data Source { text: Text, layout: Layout }

// Older pages also saved which edition of the reader to use. There's only one now, so it's skipped.
pub Source is Json { removed = ["edition"] }

pub data Workspace {
  source: Source,
  is_example: Bool = false,
  outline: Outline = Outline(),
  // While a trial is open, this is the outline from before it.
  baseline: Outline? = none,
  endings: Map<Text, Ending> = Map(),
  // These were typed on statuses, and are in working seconds. A stage's or a team's is in its node.
  own_deadlines: Map<Text, Int> = Map(),
  week: Workweek = Workweek {},
  // These are the period's From and To.
  from: time.Date? = none,
  to: time.Date? = none,
}

// Work has always been saved with these two names.
pub Workspace is Json {
  own_deadlines as "deadlines"
  to as "as_of"
}

pub fn Workspace.period(self) -> Period { Period { from: @from, to: @to } }

// A period that starts after the report's time is refused.
pub fn Workspace.set_period(edit self, period: Period, latest_change: Time) {
  claim @period() == if period.is_allowed(latest_change) { period } else { old @period() }

  // Nothing else changes, so a trial stays open.
  claim identical(self, Workspace { ..old self, from: @from, to: @to })

  if period.is_allowed(latest_change) { (@from, @to) = (period.from, period.to) }
}

// Returns the deadlines in force, whether own or inherited. This and `inherited_under` take the
// outline, since a trial asks about its baseline too.
pub fn Workspace.deadlines_under(self, outline: Outline) -> Map<Text, Int> {
  deadlines_in_force(outline, @own_deadlines, @endings)
}

pub fn Workspace.inherited_under(self, outline: Outline, status: Str) -> Inherited? {
  inherited_by(status, outline, @own_deadlines, @endings)
}

// The outline that moves are compared with, and that putting them back returns to.
spec fn Workspace.baseline_or_outline(self) -> Outline { @baseline else @outline }

// Whether a status is held to a deadline now, or would be if it were back where `baseline` has it.
spec fn Workspace.is_at_stake(self, baseline: Outline, status: Str) -> Bool {
  @own_deadlines.has(status)
    or @inherited_under(@outline, status) is not none
    or (@outline.nodes.has(status) and @inherited_under(baseline, status) is not none)
}

// Whether two outlines give a status the same team and the same hours.
spec fn Workspace.is_held_alike(self, first: Outline, second: Outline, status: Str) -> Bool {
  owner(first, status) == owner(second, status)
    and @inherited_under(first, status)?.deadline == @inherited_under(second, status)?.deadline
}

// Whether there's a trial just when some deadline has another team or other hours in `baseline`.
spec fn Workspace.is_compared_with(self, baseline: Outline) -> Bool {
  if every status: Text {
    not @is_at_stake(baseline, status) or @is_held_alike(baseline, @outline, status)
  } {
    @baseline is none
  } else {
    @baseline is some(it) and identical(it, baseline)
  }
}

// Whether each deadline is still said to have had the team and hours that `baseline` gives it. So a
// change can't be forgotten, or pinned on the wrong team.
spec fn Workspace.remembers(self, baseline: Outline) -> Bool {
  every status: Text {
    not @is_at_stake(baseline, status) or @is_held_alike(@baseline_or_outline(), baseline, status)
  }
}

// Unless a trial is open to explain it, no miss has come, gone or changed hands. Misses are counted
// from these deadlines alone, and regrouping doesn't change the hours of a status's visits.
spec fn Workspace.hides_no_change_from(self, earlier: Workspace) -> Bool {
  (was, now) = (earlier.deadlines_under(earlier.baseline_or_outline()), @deadlines_under(@outline))
  @baseline is not none or every status, _ in @outline.nodes {
    now.get(status) == was.get(status)
      and (not now.has(status)
        or owner(@outline, status) == owner(earlier.baseline_or_outline(), status))
  }
}

// Returns none if the outline refuses the move. Only a claim uses this, since it can't edit.
fn moved(take outline: Outline, id: Str, parent: Text?, ahead_of: Text?) -> Outline? {
  if outline.move(id, parent, ahead_of) { outline } else { none }
}

pub fn Workspace.move(edit self, id: Str, parent: Text?, ahead_of: Text?) -> Bool {
  claim if moved(old @outline, id, parent, ahead_of) is some(after) {
    result and identical(@outline, after) and @outline.parent_of(id) == parent
  } else {
    not result and identical(self, old self)
  }

  claim if result { @is_compared_with(old @baseline_or_outline()) }
  claim @hides_no_change_from(old self)
  claim @remembers(old @baseline_or_outline())
  claim identical(self, Workspace { ..old self, outline: @outline, baseline: @baseline })

  unchanged = copy @outline
  if not @outline.move(id, parent, ahead_of) { return false }
  @compare_with(unchanged)
  true
}

// Returns the workspace with a row under `parent`, in the place that changes the order least.
pub fn Workspace.rehomed(take self, id: Str, parent: Text?) -> Workspace {
  claim if old @outline.parent_of(id) == parent { identical(result, old self) }

  if @outline.parent_of(id) != parent { _ = @move(id, parent, @outline.nearest_place(id, parent)) }
  self
}

pub fn Workspace.dissolve(edit self, id: Str) {
  claim every other, _ in old @outline.nodes { @outline.nodes.has(other) == (other != id) }
  claim if old @baseline_or_outline().nodes.get(id)?.kind != Kind.status {
    @is_compared_with(old @baseline_or_outline())
  }

  claim @hides_no_change_from(old self)
  claim @remembers(old @baseline_or_outline())
  claim every status, deadline in old @own_deadlines {
    status == id or @own_deadlines.get(status) == deadline
  }

  unchanged = copy @outline
  @outline.dissolve(id)
  _ = @own_deadlines.swap_remove(id)
  _ = @endings.swap_remove(id)
  @compare_with(unchanged)

  // A status's deadline and meaning go with it, so putting a trial back mustn't return it bare.
  if edit @baseline is some(baseline) and baseline.nodes.get(id)?.kind == Kind.status {
    spec whole = baseline
    prove identical(whole, old @baseline_or_outline())
    baseline.dissolve(id)
    prove every other, node in whole.nodes { other == id or baseline.nodes.get(other) == node }
    prove every status: Text {
      status == id or owner(baseline, status) == owner(whole, status)
    }
  }

  prove not @is_at_stake(old @baseline_or_outline(), id)
}

// Several moves make one trial, so the baseline is the outline from before the first of them.
fn Workspace.compare_with(edit self, unchanged: Outline) {
  claim identical(self, Workspace { ..old self, baseline: @baseline })
  claim @is_compared_with((old @baseline) else unchanged)

  if @baseline is none { @baseline = unchanged }
  @settle()
}

fn Workspace.settle(edit self) {
  claim identical(self, Workspace { ..old self, baseline: @baseline })
  claim @is_compared_with(old @baseline_or_outline())

  if @baseline is some(baseline) and @is_trial_over(baseline) { @baseline = none }
}

// It's over once each status that has a deadline, or had one, has its old team and hours.
fn Workspace.is_trial_over(self, baseline: Outline) -> Bool {
  @own_deadlines.all((status, _) => owner(baseline, status) == owner(@outline, status))
    and @outline.nodes.all((id, _) => {
      hours = @inherited_under(@outline, id)?.deadline
      hours == @inherited_under(baseline, id)?.deadline
        and (hours is none or owner(baseline, id) == owner(@outline, id))
    })
}

pub fn Workspace.keep(edit self) {
  claim identical(self, Workspace { ..old self, baseline: none })

  @baseline = none
}

pub fn Workspace.put_back(edit self) {
  claim identical(self, Workspace {
    ..old self,
    outline: old @baseline_or_outline(),
    baseline: none,
  })

  if @baseline.take() is some(baseline) { @outline = baseline }
}

// Returns the new group's id. Like a new name, a new group outlasts a trial that's put back.
pub fn Workspace.add_group(edit self, kind: Kind, name: Str, parent: Text?) -> Text {
  claim not old @outline.nodes.has(result) and not old @baseline_or_outline().nodes.has(result)
  claim if parent is none {
    @outline.nodes.has(result) and @baseline_or_outline().nodes.has(result)
  }

  claim (@baseline is none) == (old @baseline is none)
  claim every status, _ in old @outline.nodes {
    owner(@outline, status) == owner(old @outline, status)
  }

  claim every status, _ in old @baseline_or_outline().nodes {
    owner(@baseline_or_outline(), status) == owner(old @baseline_or_outline(), status)
  }

  var number = 1
  while @has_used("group:{number}") { number += 1 }

  node = Node { id: "group:{number}", name, kind, parent }
  @outline.add(node)
  if edit @baseline is some(baseline) { baseline.add(node) }
  node.id
}

fn Workspace.has_used(self, id: Str) -> Bool {
  @outline.nodes.has(id) or (@baseline is some(baseline) and baseline.nodes.has(id))
}

pub fn Workspace.rename(edit self, id: Str, name: Str) {
  claim if not unicode.trim(name).is_empty() and @outline.nodes.get(id) is some(node) {
    node.name == unicode.trim(name)
  }

  claim (@baseline is none) == (old @baseline is none)
  claim every status: Text { owner(@outline, status) == owner(old @outline, status) }
  claim @remembers(old @baseline_or_outline())

  if unicode.trim(name).is_empty() { return }
  @outline.rename(id, unicode.trim(name))
  if edit @baseline is some(baseline) { baseline.rename(id, unicode.trim(name)) }
}

pub fn Workspace.set_deadline(edit self, status: Str, deadline: Int?) {
  claim @own_deadlines.get(status) == deadline
  claim every other: Text {
    other == status or @own_deadlines.get(other) == (old @own_deadlines).get(other)
  }

  claim identical(@outline, old @outline) and @is_compared_with(old @baseline_or_outline())

  if deadline is some(seconds) {
    @own_deadlines[status] = seconds
  } else {
    _ = @own_deadlines.swap_remove(status)
  }

  @settle()
}

// Only a claim uses this, since it can't edit.
fn with_deadline(take outline: Outline, group: Str, deadline: Int?) -> Outline {
  outline.set_shared_deadline(group, deadline)
  outline
}

// Like a status's deadline, a stage's or a team's outlasts a trial that's put back.
pub fn Workspace.set_shared_deadline(edit self, group: Str, deadline: Int?) {
  claim identical(self, Workspace { ..old self, outline: @outline, baseline: @baseline })
  claim identical(@outline, with_deadline(old @outline, group, deadline))
  claim @is_compared_with(with_deadline(old @baseline_or_outline(), group, deadline))

  // A status that has its own deadline is still held to that.
  claim every status, own in old @own_deadlines { @deadlines_under(@outline).get(status) == own }

  @outline.set_shared_deadline(group, deadline)
  if edit @baseline is some(baseline) { baseline.set_shared_deadline(group, deadline) }
  @settle()
}

// Nobody owes a closed lead a response, so a status that closes leads loses its deadline.
pub fn Workspace.set_ending(edit self, status: Str, ending: Ending?) {
  claim @endings.get(status) == ending and (ending is none or not @own_deadlines.has(status))
  claim identical(@outline, old @outline) and @remembers(old @baseline_or_outline())

  if ending is some(it) {
    @endings[status] = it
    @set_deadline(status, none)
  } else {
    _ = @endings.swap_remove(status)
  }
}

spec fn Workspace.keeps_the_work_of(self, earlier: Workspace) -> Bool {
  every id, node in earlier.outline.nodes {
    if node.kind != :status
        or node.parent is not none
        or earlier.own_deadlines.has(id)
        or earlier.endings.has(id)
        or earlier.endings.get(id) != likely_ending(node.name) {
      @outline.nodes.get(id) == node
        and @own_deadlines.get(id) == earlier.own_deadlines.get(id)
        and @endings.get(id) == earlier.endings.get(id)
    }
  }
}

spec fn Workspace.adds_no_shared_deadline_to(self, earlier: Outline) -> Bool {
  every id, node in @outline.nodes {
    node.shared_deadline is none or earlier.nodes.get(id)?.shared_deadline == node.shared_deadline
  }
}

// Replaces the histories. The outline is kept for them, unless it's the example's.
pub fn Workspace.load(edit self, source: Source, log: ChangeLog) {
  claim @baseline is none
  claim @period() == Period {}

  // Real leads are never held to an invented deadline.
  claim if old @is_example { @own_deadlines.is_empty() }
  claim every status, deadline in @own_deadlines { (old @own_deadlines).get(status) == deadline }
  claim if old @is_example {
    @outline.nodes.all((_, node) => node.shared_deadline is none)
  }

  claim @adds_no_shared_deadline_to(old @outline)

  // Whatever someone has grouped, or given a deadline or a meaning, stays as it is. So does any
  // status that a new guess would give another meaning.
  claim old @is_example or @keeps_the_work_of(old self)

  if @is_example {
    self = Workspace { source, week: @week }
    for name in ["Marketing", "Sales"] { _ = @add_group(:team, name, none) }
  }

  (@source, @baseline, @from, @to) = (source, none, none, none)
  for id in @outline.nodes.keys() {
    invariant old @is_example or @keeps_the_work_of(old self)
    invariant if old @is_example {
      @outline.nodes.all((_, node) => node.shared_deadline is none)
    }

    invariant @adds_no_shared_deadline_to(old @outline)

    if not log.names.has(id) and @is_loose_status(id) { @outline.dissolve(id) }
  }

  @adopt_statuses(log)
}

// Nobody has said anything about such a status, so it can go once no history has it. If it's
// waiting though its name suggests otherwise, someone may have picked that.
fn Workspace.is_loose_status(self, id: Str) -> Bool {
  node = @outline.nodes[id]
  node.kind == :status
    and node.parent is none
    and not @own_deadlines.has(id)
    and not @endings.has(id)
    and likely_ending(node.name) is none
}

// Returns saved work with a row for each status in `log`, and with a baseline that has the same
// statuses as its outline. An older page may have left one out, if it couldn't read its rows.
pub fn Workspace.mended_for(take self, log: ChangeLog) -> Workspace {
  // A trial measures the outline as it was too, which takes every status.
  claim if result.baseline is some(baseline) {
    every id, node in result.outline.nodes { node.kind != :status or baseline.nodes.has(id) }
  }

  if not @has_statuses_of(log) { @adopt_statuses(log) }
  if edit @baseline is some(baseline) {
    for _, node in @outline.nodes {
      if node.kind == :status { baseline.add(Node { ..node, parent: none }) }
    }

    // An older page left a removed status in a trial, where it could now be held to a deadline.
    for node in baseline.nodes.values() {
      if node.kind == :status and not @outline.nodes.has(node.id) { baseline.dissolve(node.id) }
    }
  }

  self
}

fn Workspace.has_statuses_of(self, log: ChangeLog) -> Bool {
  log.names.all((id, _) => @outline.nodes.has(id))
}

fn Workspace.adopt_statuses(edit self, log: ChangeLog) {
  claim @keeps_the_work_of(old self)
  claim every status, deadline in @own_deadlines { (old @own_deadlines).get(status) == deadline }
  claim @adds_no_shared_deadline_to(old @outline)
  claim old @baseline is not none or @baseline is none

  for id in log.usual_order().sorted_by(status => likely_ending(log.names[status]) is not none) {
    name = log.names[id]
    if @outline.add(Node { id, name, kind: :status }) { @set_ending(id, likely_ending(name)) }
  }
}
