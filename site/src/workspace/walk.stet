// A run of picks in one row's Belongs to. The arrow keys pick each place that they pass, and that
// has to end as a direct pick does. So each pick is made from how the workspace was before the
// first.
import ../workspace { Workspace }

pub type Walk { id: Text, start: Workspace? = none }

pub fn Walk.new(id: Str) -> Walk { Walk { id } }

// Returns what the workspace becomes when `parent` is picked.
pub fn Walk.pick(edit self, parent: Text?, current: Workspace) -> Workspace {
  start = @undisturbed_start(current) else current
  @start = start
  start.rehomed(@id, parent)
}

// There's none before the first pick. Nor is there once something other than a pick has changed the
// workspace, since going back to the start would lose that change.
fn Walk.undisturbed_start(self, current: Workspace) -> Workspace? {
  start = try @start
  if start.rehomed(@id, current.outline.parent_of(@id)) == current { start } else { none }
}
