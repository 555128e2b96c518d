// Everything that someone has pasted and arranged. It's one value, which is saved and undone whole.
import json { Json }
import time
import unicode
import ./input/log { ChangeLog }
import ./input/meaning { likely_ending }
import ./input/sheet { Layout }
import ./rules/deadlines { Inherited, deadlines_in_force, inherited_by, owner }
import ./rules/history { Ending }
import ./rules/outline { Kind, Node, Outline }
import ./rules/period { Period }
import ./rules/workweek { Time, Workweek }

// The ways to change it are in these files, apart from setting the period.
part workspace/editing, workspace/loading, workspace/mending, workspace/trial

pub data Source { text: Text, layout: Layout }

// Older pages also saved which edition of the reader to use. There's only one now, so it's skipped.
pub Source is Json { removed = ["edition"] }

pub data Workspace {
  source: Source,
  is_example: Bool = false,
  outline: Outline = Outline(),
  // While a trial is open, this is the outline from before it.
  baseline: Outline? = none,
  endings: Map<Text, Ending> = Map(),
  // These were typed on statuses, and are in working seconds. A stage's or a team's is in its node.
  own_deadlines: Map<Text, Int> = Map(),
  week: Workweek = Workweek {},
  // These are the period's From and To.
  from: time.Date? = none,
  to: time.Date? = none,
}

// Work has always been saved with these two names.
pub Workspace is Json {
  own_deadlines as "deadlines"
  to as "as_of"
}

pub fn Workspace.period(self) -> Period { Period { from: @from, to: @to } }

// A period that starts after the report's time is refused.
pub fn Workspace.set_period(edit self, period: Period, latest_change: Time) {
  claim @period() == if period.is_allowed(latest_change) { period } else { old @period() }

  // Nothing else changes, so a trial stays open.
  claim identical(self, Workspace { ..old self, from: @from, to: @to })

  if period.is_allowed(latest_change) { (@from, @to) = (period.from, period.to) }
}

// Returns the deadlines in force, whether own or inherited. This and `inherited_under` take the
// outline, since a trial asks about its baseline too.
pub fn Workspace.deadlines_under(self, outline: Outline) -> Map<Text, Int> {
  deadlines_in_force(outline, @own_deadlines, @endings)
}

pub fn Workspace.inherited_under(self, outline: Outline, status: Str) -> Inherited? {
  inherited_by(status, outline, @own_deadlines, @endings)
}
