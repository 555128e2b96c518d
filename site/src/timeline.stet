// Every workspace that a tab has shown since it was loaded, for Undo and Redo.
import extra/undo
import ./workspace { Workspace }

// Other files can't reach `steps`, so nothing can clear them.
pub type Timeline { pub readonly present: Workspace, steps: undo.History<Workspace> }

pub fn Timeline.new(take first: Workspace) -> Timeline {
  Timeline { present: first, steps: undo.History<Workspace>.new(max_steps: Size.largest()) }
}

// This is one step, unless nothing has changed.
pub fn Timeline.go_to(edit self, take next: Workspace) -> ignorable Bool {
  if next == @present { return false }

  // What another tab saves comes with its own copy of the paste. This has the steps share one.
  if next.source.text == @present.source.text { next.source.text = @present.source.text }
  @steps.record(replace(edit @present, next))
  true
}

pub fn Timeline.can_undo(self) -> Bool { @steps.can_undo() }

pub fn Timeline.can_redo(self) -> Bool { @steps.can_redo() }

pub fn Timeline.undo(edit self) -> Bool { @steps.undo(edit @present) }

pub fn Timeline.redo(edit self) -> Bool { @steps.redo(edit @present) }
