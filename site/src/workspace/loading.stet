// What a paste replaces, and what it keeps.
part of workspace

spec fn Workspace.keeps_the_work_of(self, earlier: Workspace) -> Bool {
  every id, node in earlier.outline.nodes {
    if node.kind != :status
        or node.parent is not none
        or earlier.own_deadlines.has(id)
        or earlier.endings.has(id)
        or earlier.endings.get(id) != likely_ending(node.name) {
      @outline.nodes.get(id) == node
        and @own_deadlines.get(id) == earlier.own_deadlines.get(id)
        and @endings.get(id) == earlier.endings.get(id)
    }
  }
}

spec fn Workspace.adds_no_shared_deadline_to(self, earlier: Outline) -> Bool {
  every id, node in @outline.nodes {
    node.shared_deadline is none or earlier.nodes.get(id)?.shared_deadline == node.shared_deadline
  }
}

// Replaces the histories. The outline is kept for them, unless it's the example's.
pub fn Workspace.load(edit self, source: Source, log: ChangeLog) {
  claim @baseline is none
  claim @period() == Period {}

  // Real leads are never held to an invented deadline.
  claim if old @is_example { @own_deadlines.is_empty() }
  claim every status, deadline in @own_deadlines { (old @own_deadlines).get(status) == deadline }
  claim if old @is_example {
    @outline.nodes.all((_, node) => node.shared_deadline is none)
  }

  claim @adds_no_shared_deadline_to(old @outline)

  // Whatever someone has grouped, or given a deadline or a meaning, stays as it is. So does any
  // status that a new guess would give another meaning.
  claim old @is_example or @keeps_the_work_of(old self)

  if @is_example {
    self = Workspace { source, week: @week }
    for name in ["Marketing", "Sales"] { _ = @add_group(:team, name, none) }
  }

  (@source, @baseline, @from, @to) = (source, none, none, none)
  for id in @outline.nodes.keys() {
    invariant old @is_example or @keeps_the_work_of(old self)
    invariant if old @is_example {
      @outline.nodes.all((_, node) => node.shared_deadline is none)
    }

    invariant @adds_no_shared_deadline_to(old @outline)

    if not log.names.has(id) and @is_loose_status(id) { @outline.dissolve(id) }
  }

  @adopt_statuses(log)
}

// Nobody has said anything about such a status, so it can go once no history has it. If it's
// waiting though its name suggests otherwise, someone may have picked that.
fn Workspace.is_loose_status(self, id: Str) -> Bool {
  node = @outline.nodes[id]
  node.kind == :status
    and node.parent is none
    and not @own_deadlines.has(id)
    and not @endings.has(id)
    and likely_ending(node.name) is none
}

fn Workspace.adopt_statuses(edit self, log: ChangeLog) {
  claim @keeps_the_work_of(old self)
  claim every status, deadline in @own_deadlines { (old @own_deadlines).get(status) == deadline }
  claim @adds_no_shared_deadline_to(old @outline)
  claim old @baseline is not none or @baseline is none

  for id in log.usual_order().sorted_by(status => likely_ending(log.names[status]) is not none) {
    name = log.names[id]
    if @outline.add(Node { id, name, kind: :status }) { @set_ending(id, likely_ending(name)) }
  }
}
