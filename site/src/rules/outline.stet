// How statuses are nested under stages and teams. From top to bottom, it's also the order in which
// a lead is meant to pass through them.
import json { Json }

pub table Kind | level: Int | title: Str {
  team         | 0          | "Team"
  stage        | 1          | "Stage"
  status       | 2          | "Status"
}

pub Kind is Json

pub data Node {
  key id: Text,
  name: Text,
  kind: Kind,
  parent: Text? = none,
  // A stage's or a team's deadline for each of its statuses, in working seconds. It's here so that
  // it goes when its group is ungrouped, and comes back with it.
  shared_deadline: Int? = none,
}

pub Node is Json

pub type Outline { pub readonly nodes: Map<Text, Node> = Map(), order: List<Text> = [] }
  claim every id, node in @nodes { node.id == id }
  // A node's parent exists and is of a higher kind, so nothing is adrift or inside itself.
  claim every _, node in @nodes { fits_under(@nodes, node.kind, node.parent) }

pub Outline is Json

fn fits_under(nodes: Map<Text, Node>, kind: Kind, parent: Text?) -> Bool {
  id = parent else return true
  nodes.get(id) is some(above) and above.kind.level < kind.level
}

pub fn Outline.new() -> Outline { Outline {} }

pub fn Outline.parent_of(self, id: Str) -> Text? { (try @nodes.get(id)).parent }

// Whether `id` is the branch itself, or anywhere below it.
pub fn Outline.holds(self, branch: Str, id: Str) -> Bool {
  if id == branch { return true }
  parent = @parent_of(id) else return false
  parent == branch or @parent_of(parent) == branch
}

// `holds` only looks two levels up, and that misses nothing.
pub proof fn holds_all_that_is_below(outline: Outline, branch: Text, id: Text) {
  claim outline.holds(branch, id)
    == (id == branch
      or (outline.nodes.get(id) is some(node)
        and node.parent is some(parent)
        and outline.holds(branch, parent)))
}

// Returns the node of this kind that holds `id`, such as a status's team.
pub fn Outline.holder(self, id: Str, kind: Kind) -> Node? {
  claim if result is some(found) { @nodes.get(found.id) == found }
  claim every other, node in @nodes {
    (result == node) == (node.kind == kind and @holds(other, id))
  }

  node = try @nodes.get(id)
  if node.kind == kind { return node }
  parent = try @nodes.get(try node.parent)
  if parent.kind == kind { return parent }
  grandparent = try @nodes.get(try parent.parent)
  if grandparent.kind == kind { grandparent } else { none }
}

// Returns the nodes from the top of the outline down to `id`.
pub fn Outline.path(self, id: Str) -> List<Node> { Kind.all.filter_map(kind => @holder(id, kind)) }

pub fn Outline.statuses_in(self, branch: Str) -> Set<Text> {
  claim every id in result { @nodes.has(id) }
  claim every id, node in @nodes {
    result.has(id) == (node.kind == :status and @holds(branch, id))
  }

  var statuses = Set<Text>()
  for id, node in @nodes {
    if node.kind == :status and @holds(branch, id) { statuses.add(id) }
  }

  statuses
}

// With no parent, this returns the top of the outline.
pub fn Outline.children(self, parent: Text?) -> List<Node> {
  claim every node in result { @nodes.get(node.id) == node and node.parent == parent }
  claim every _, node in @nodes { node.parent != parent or result.has(node) }
  claim has_each_once(result)
  claim every j in 0..result.size {
    every i in 0..j { @rank(result[i].id) <= @rank(result[j].id) }
  }

  @nodes.values().filter(node => node.parent == parent).sorted_by(node => @rank(node.id))
}

// Of two siblings, the one with the lower rank comes first.
fn Outline.rank(self, id: Str) -> Int { @order.find(id) else @order.size }

pub spec fn has_each_once(nodes: [Node]) -> Bool {
  every later in 0..nodes.size {
    every earlier in 0..later { nodes[earlier].id != nodes[later].id }
  }
}

// Everything is below the top of the outline, and nothing is below itself.
pub spec fn Outline.is_below(self, parent: Text?, id: Str) -> Bool {
  above = parent else return true
  id != above and @holds(above, id)
}

// Whether `a` is in one branch, and `b` is in a sibling that was put after it.
pub spec fn Outline.is_ahead(self, a: Str, b: Str) -> Bool {
  opaque
  any first_id, first in @nodes {
    any second_id, second in @nodes {
      first.parent == second.parent
        and @rank(first_id) < @rank(second_id)
        and @holds(first_id, a)
        and @holds(second_id, b)
    }
  }
}

// Returns everything below `parent`, from top to bottom.
pub fn Outline.below(self, parent: Text?) -> List<Node> {
  claim every node in result { @nodes.get(node.id) == node and @is_below(parent, node.id) }
  claim every id, node in @nodes { not @is_below(parent, id) or result.has(node) }
  claim has_each_once(result)
  claim every j in 0..result.size {
    every i in 0..j { not @is_ahead(result[j].id, result[i].id) }
  }

  children = @children(parent)
  var nodes = List<Node>()
  for at, child in children {
    invariant every node in nodes { @nodes.get(node.id) == node and @is_below(parent, node.id) }
    invariant every id, node in @nodes {
      every i in 0..at { not @holds(children[i].id, id) or nodes.has(node) }
    }

    invariant has_each_once(nodes)
    invariant every node in nodes {
      any i in 0..at { @holds(children[i].id, node.id) }
    }

    invariant every j in 0..nodes.size {
      every i in 0..j { not @is_ahead(nodes[j].id, nodes[i].id) }
    }

    // The rows so far are all in earlier siblings, and this child heads its own.
    prove every i in 0..at { @is_apart(children[i], child) } by {
      siblings_are_apart(self, children[i], child)
    }

    proof heads_its_branch(self, child)

    nodes.push(child)
    if child.kind != :status { nodes.append(@below(child.id)) }
  }

  prove every id, _ in @nodes {
    if @is_below(parent, id) {
      any child in children { @holds(child.id, id) }
    }
  } by {
    is_in_a_child(self, parent, children, id)
  }

  nodes
}

proof fn is_in_a_child(outline: Outline, parent: Text?, children: [Node], id: Text) {
  require every _, node in outline.nodes { node.parent != parent or children.has(node) }
  require outline.nodes.has(id) and outline.is_below(parent, id)
  claim any child in children { outline.holds(child.id, id) }
}

proof fn siblings_are_apart(outline: Outline, first: Node, second: Node) {
  require outline.nodes.get(first.id) == first and outline.nodes.get(second.id) == second
  require first.id != second.id and first.parent == second.parent
  require outline.rank(first.id) <= outline.rank(second.id)
  claim outline.is_apart(first, second)
}

// Whether `second` shares nothing with `first`, and has nothing that's ahead of it.
spec fn Outline.is_apart(self, first: Node, second: Node) -> Bool {
  every a, _ in @nodes {
    every b, _ in @nodes {
      if @holds(first.id, a) and @holds(second.id, b) { a != b and not @is_ahead(b, a) }
    }
  }
}

proof fn heads_its_branch(outline: Outline, branch: Node) {
  require outline.nodes.get(branch.id) == branch
  claim every id, _ in outline.nodes {
    if outline.holds(branch.id, id) { not outline.is_ahead(id, branch.id) }
  }
}

// Adds a node after its siblings. Returns false if its id is taken, or its parent can't hold it.
pub fn Outline.add(edit self, node: Node) -> ignorable Bool {
  if @nodes.has(node.id) or not fits_under(@nodes, node.kind, node.parent) { return false }
  @nodes[node.id] = node
  @order.push(node.id)
  true
}

pub fn Outline.rename(edit self, id: Str, name: Str) {
  if edit @nodes.get(id) is some(node) { node.name = name }
}

pub fn Outline.set_shared_deadline(edit self, group: Str, deadline: Int?) {
  claim @nodes.size == old @nodes.size and @order == old @order
  claim every id, node in old @nodes {
    @nodes.get(id) == if id == group { Node { ..node, shared_deadline: deadline } } else { node }
  }

  if edit @nodes.get(group) is some(node) { node.shared_deadline = deadline }
}

// Puts a node under `parent`, just above the sibling `ahead_of` or else last. Returns false if it
// can't go there, as a team can't go inside a stage.
pub fn Outline.move(edit self, id: Str, parent: Text?, ahead_of: Text?) -> Bool {
  claim result == (old @nodes.get(id) is some(node) and fits_under(old @nodes, node.kind, parent))
  claim if result { @parent_of(id) == parent } else { identical(self, old self) }
  claim @nodes.size == old @nodes.size
  claim every other, node in old @nodes {
    @nodes.has(other) and (other == id or @nodes.get(other) == node)
  }

  // It goes just above that sibling, and the other rows keep their order.
  claim @order.filter(other => other != id) == old @order.filter(other => other != id)
  claim if result {
    if ahead_of is some(next) and next != id and old @order.has(next) {
      @rank(id) + 1 == @rank(next)
    } else {
      @rank(id) == @order.size - 1
    }
  }

  moved = Node { ..(@nodes.get(id) else return false), parent }
  if not fits_under(@nodes, moved.kind, parent) { return false }
  @nodes[id] = moved
  @order.retain(other => other != id)
  @order.insert(@order.find_where(other => ahead_of == other) else @order.size, id)
  true
}

// Removes one node. Whatever it held takes its place, so no status goes with a team or a stage.
pub fn Outline.dissolve(edit self, id: Str) {
  claim every other, _ in old @nodes { @nodes.has(other) == (other != id) }
  claim every other, node in @nodes {
    old @nodes.get(other) is some(was)
      and node
        == Node { ..was, parent: if was.parent == id { old @parent_of(id) } else { was.parent } }
  }

  heir = @parent_of(id)
  @order = @below(none).map(node => node.id).filter(other => other != id)
  for _, edit node in @nodes {
    if node.parent == id { node.parent = heir }
  }

  _ = @nodes.swap_remove(id)
}

// Returns the sibling that a node should go ahead of when it joins `parent`. It takes the place
// that passes the fewest statuses, since each one that it passes turns handoffs into bounces.
pub fn Outline.nearest_place(self, id: Str, parent: Text?) -> Text? {
  rows = @below(none)
  position = try rows.find_where(node => node.id == id)
  (above, beneath) = (rows[..position], rows[position..].filter(node => not @holds(id, node.id)))

  // A group that the node is leaving can have statuses on both sides of it.
  next = try @children(parent).first_where(child => {
    beneath.has(child) or @count_statuses(child, above) < @count_statuses(child, beneath)
  })

  next.id
}

fn Outline.count_statuses(self, branch: Node, rows: [Node]) -> Int {
  rows.count(node => node.kind == :status and @holds(branch.id, node.id))
}
