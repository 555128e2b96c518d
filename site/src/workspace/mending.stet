// Mends work that an older page saved.
part of workspace

// Returns saved work with a row for each status in `log`, and with a baseline that has the same
// statuses as its outline. An older page may have left one out, if it couldn't read its rows.
pub fn Workspace.mended_for(take self, log: ChangeLog) -> Workspace {
  // A trial measures the outline as it was too, which takes every status.
  claim if result.baseline is some(baseline) {
    every id, node in result.outline.nodes { node.kind != :status or baseline.nodes.has(id) }
  }

  if not @has_statuses_of(log) { @adopt_statuses(log) }
  if edit @baseline is some(baseline) {
    for _, node in @outline.nodes {
      if node.kind == :status { baseline.add(Node { ..node, parent: none }) }
    }

    // An older page left a removed status in a trial, where it could now be held to a deadline.
    for node in baseline.nodes.values() {
      if node.kind == :status and not @outline.nodes.has(node.id) { baseline.dissolve(node.id) }
    }
  }

  self
}

fn Workspace.has_statuses_of(self, log: ChangeLog) -> Bool {
  log.names.all((id, _) => @outline.nodes.has(id))
}
