// The edits to the outline, the deadlines and the meanings. Each has claims about what it does to a
// trial, so a new one needs its own.
part of workspace

// Returns none if the outline refuses the move. Only a claim uses this, since it can't edit.
fn moved(take outline: Outline, id: Str, parent: Text?, ahead_of: Text?) -> Outline? {
  if outline.move(id, parent, ahead_of) { outline } else { none }
}

pub fn Workspace.move(edit self, id: Str, parent: Text?, ahead_of: Text?) -> Bool {
  claim if moved(old @outline, id, parent, ahead_of) is some(after) {
    result and identical(@outline, after) and @outline.parent_of(id) == parent
  } else {
    not result and identical(self, old self)
  }

  claim if result { @is_compared_with(old @baseline_or_outline()) }
  claim @hides_no_change_from(old self)
  claim @remembers(old @baseline_or_outline())
  claim identical(self, Workspace { ..old self, outline: @outline, baseline: @baseline })

  unchanged = copy @outline
  if not @outline.move(id, parent, ahead_of) { return false }
  @compare_with(unchanged)
  true
}

// Returns the workspace with a row under `parent`, in the place that changes the order least.
pub fn Workspace.rehomed(take self, id: Str, parent: Text?) -> Workspace {
  claim if old @outline.parent_of(id) == parent { identical(result, old self) }

  if @outline.parent_of(id) != parent { _ = @move(id, parent, @outline.nearest_place(id, parent)) }
  self
}

pub fn Workspace.dissolve(edit self, id: Str) {
  claim every other, _ in old @outline.nodes { @outline.nodes.has(other) == (other != id) }
  claim if old @baseline_or_outline().nodes.get(id)?.kind != Kind.status {
    @is_compared_with(old @baseline_or_outline())
  }

  claim @hides_no_change_from(old self)
  claim @remembers(old @baseline_or_outline())
  claim every status, deadline in old @own_deadlines {
    status == id or @own_deadlines.get(status) == deadline
  }

  unchanged = copy @outline
  @outline.dissolve(id)
  _ = @own_deadlines.swap_remove(id)
  _ = @endings.swap_remove(id)
  @compare_with(unchanged)

  // A status's deadline and meaning go with it, so putting a trial back mustn't return it bare.
  if edit @baseline is some(baseline) and baseline.nodes.get(id)?.kind == Kind.status {
    spec whole = baseline
    prove identical(whole, old @baseline_or_outline())
    baseline.dissolve(id)
    prove every other, node in whole.nodes { other == id or baseline.nodes.get(other) == node }
    prove every status: Text {
      status == id or owner(baseline, status) == owner(whole, status)
    }
  }

  prove not @is_at_stake(old @baseline_or_outline(), id)
}

// Returns the new group's id. Like a new name, a new group outlasts a trial that's put back.
pub fn Workspace.add_group(edit self, kind: Kind, name: Str, parent: Text?) -> Text {
  claim not old @outline.nodes.has(result) and not old @baseline_or_outline().nodes.has(result)
  claim if parent is none {
    @outline.nodes.has(result) and @baseline_or_outline().nodes.has(result)
  }

  claim (@baseline is none) == (old @baseline is none)
  claim every status, _ in old @outline.nodes {
    owner(@outline, status) == owner(old @outline, status)
  }

  claim every status, _ in old @baseline_or_outline().nodes {
    owner(@baseline_or_outline(), status) == owner(old @baseline_or_outline(), status)
  }

  var number = 1
  while @has_used("group:{number}") { number += 1 }

  node = Node { id: "group:{number}", name, kind, parent }
  @outline.add(node)
  if edit @baseline is some(baseline) { baseline.add(node) }
  node.id
}

fn Workspace.has_used(self, id: Str) -> Bool {
  @outline.nodes.has(id) or (@baseline is some(baseline) and baseline.nodes.has(id))
}

pub fn Workspace.rename(edit self, id: Str, name: Str) {
  claim if not unicode.trim(name).is_empty() and @outline.nodes.get(id) is some(node) {
    node.name == unicode.trim(name)
  }

  claim (@baseline is none) == (old @baseline is none)
  claim every status: Text { owner(@outline, status) == owner(old @outline, status) }
  claim @remembers(old @baseline_or_outline())

  if unicode.trim(name).is_empty() { return }
  @outline.rename(id, unicode.trim(name))
  if edit @baseline is some(baseline) { baseline.rename(id, unicode.trim(name)) }
}

pub fn Workspace.set_deadline(edit self, status: Str, deadline: Int?) {
  claim @own_deadlines.get(status) == deadline
  claim every other: Text {
    other == status or @own_deadlines.get(other) == (old @own_deadlines).get(other)
  }

  claim identical(@outline, old @outline) and @is_compared_with(old @baseline_or_outline())

  if deadline is some(seconds) {
    @own_deadlines[status] = seconds
  } else {
    _ = @own_deadlines.swap_remove(status)
  }

  @settle()
}

// Only a claim uses this, since it can't edit.
fn with_deadline(take outline: Outline, group: Str, deadline: Int?) -> Outline {
  outline.set_shared_deadline(group, deadline)
  outline
}

// Like a status's deadline, a stage's or a team's outlasts a trial that's put back.
pub fn Workspace.set_shared_deadline(edit self, group: Str, deadline: Int?) {
  claim identical(self, Workspace { ..old self, outline: @outline, baseline: @baseline })
  claim identical(@outline, with_deadline(old @outline, group, deadline))
  claim @is_compared_with(with_deadline(old @baseline_or_outline(), group, deadline))

  // A status that has its own deadline is still held to that.
  claim every status, own in old @own_deadlines { @deadlines_under(@outline).get(status) == own }

  @outline.set_shared_deadline(group, deadline)
  if edit @baseline is some(baseline) { baseline.set_shared_deadline(group, deadline) }
  @settle()
}

// Nobody owes a closed lead a response, so a status that closes leads loses its deadline.
pub fn Workspace.set_ending(edit self, status: Str, ending: Ending?) {
  claim @endings.get(status) == ending and (ending is none or not @own_deadlines.has(status))
  claim identical(@outline, old @outline) and @remembers(old @baseline_or_outline())

  if ending is some(it) {
    @endings[status] = it
    @set_deadline(status, none)
  } else {
    _ = @endings.swap_remove(status)
  }
}
