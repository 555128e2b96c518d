// When a trial opens and when it ends. The spec functions below are what each edit claims about it.
part of workspace

// Several moves make one trial, so the baseline is the outline from before the first of them.
fn Workspace.compare_with(edit self, unchanged: Outline) {
  claim identical(self, Workspace { ..old self, baseline: @baseline })
  claim @is_compared_with((old @baseline) else unchanged)

  if @baseline is none { @baseline = unchanged }
  @settle()
}

fn Workspace.settle(edit self) {
  claim identical(self, Workspace { ..old self, baseline: @baseline })
  claim @is_compared_with(old @baseline_or_outline())

  if @baseline is some(baseline) and @is_trial_over(baseline) { @baseline = none }
}

// It's over once each status that has a deadline, or had one, has its old team and hours.
fn Workspace.is_trial_over(self, baseline: Outline) -> Bool {
  @own_deadlines.all((status, _) => owner(baseline, status) == owner(@outline, status))
    and @outline.nodes.all((id, _) => {
      hours = @inherited_under(@outline, id)?.deadline
      hours == @inherited_under(baseline, id)?.deadline
        and (hours is none or owner(baseline, id) == owner(@outline, id))
    })
}

pub fn Workspace.keep(edit self) {
  claim identical(self, Workspace { ..old self, baseline: none })

  @baseline = none
}

pub fn Workspace.put_back(edit self) {
  claim identical(self, Workspace {
    ..old self,
    outline: old @baseline_or_outline(),
    baseline: none,
  })

  if @baseline.take() is some(baseline) { @outline = baseline }
}

// The outline that moves are compared with, and that putting them back returns to.
spec fn Workspace.baseline_or_outline(self) -> Outline { @baseline else @outline }

// Whether a status is held to a deadline now, or would be if it were back where `baseline` has it.
spec fn Workspace.is_at_stake(self, baseline: Outline, status: Str) -> Bool {
  @own_deadlines.has(status)
    or @inherited_under(@outline, status) is not none
    or (@outline.nodes.has(status) and @inherited_under(baseline, status) is not none)
}

// Whether two outlines give a status the same team and the same hours.
spec fn Workspace.is_held_alike(self, first: Outline, second: Outline, status: Str) -> Bool {
  owner(first, status) == owner(second, status)
    and @inherited_under(first, status)?.deadline == @inherited_under(second, status)?.deadline
}

// Whether there's a trial just when some deadline has another team or other hours in `baseline`.
spec fn Workspace.is_compared_with(self, baseline: Outline) -> Bool {
  if every status: Text {
    not @is_at_stake(baseline, status) or @is_held_alike(baseline, @outline, status)
  } {
    @baseline is none
  } else {
    @baseline is some(it) and identical(it, baseline)
  }
}

// Whether each deadline is still said to have had the team and hours that `baseline` gives it. So a
// change can't be forgotten, or pinned on the wrong team.
spec fn Workspace.remembers(self, baseline: Outline) -> Bool {
  every status: Text {
    not @is_at_stake(baseline, status) or @is_held_alike(@baseline_or_outline(), baseline, status)
  }
}

// Unless a trial is open to explain it, no miss has come, gone or changed hands. Misses are counted
// from these deadlines alone, and regrouping doesn't change the hours of a status's visits.
spec fn Workspace.hides_no_change_from(self, earlier: Workspace) -> Bool {
  (was, now) = (earlier.deadlines_under(earlier.baseline_or_outline()), @deadlines_under(@outline))
  @baseline is not none or every status, _ in @outline.nodes {
    now.get(status) == was.get(status)
      and (not now.has(status)
        or owner(@outline, status) == owner(earlier.baseline_or_outline(), status))
  }
}
