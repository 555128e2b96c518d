// Compares what a trial says of the misses with a slow model, over any run of changes.
import ../input/sheet { Layout }
import ../rules/comparison { compare }
import ../rules/deadlines { Miss, owner }
import ../rules/fixtures { Home, Status, endings, lead, pipeline }
import ../rules/period { earliest }
import ../rules/report { measure }
import ../rules/workweek { hour }
import ../workspace { Source, Workspace }

type Hours = Int where 1 <= it <= 4

type Action =
  | move(Status, Home)
  | move_stage(Home)
  | ungroup(Home)
  | set_deadline(Status, Hours?)
  | set_shared_deadline(Home, Hours?)
  | add_team
  | rename(Home)
  | keep
  | put_back

// One lead takes this trip, so these are the hours of each open status's visits.
const trip = "new 0, scored 2, new 5, queued 9, called 13, queued 14, called 17, won 20"

table visit_hours(status: Str) -> List<Int> {
  "new"    => [2, 4]
  "scored" => [3]
  "queued" => [4, 3]
  "called" => [1, 3]
  else     => []
}

// `now` and `kept` have each node's parent, which is "nowhere" at the top. `deadlines` has those
// that were typed, on a status or on a group.
type Model { now: Map<Text, Text>, kept: Map<Text, Text>, deadlines: Map<Text, Int> }

fn team_in(parents: Map<Text, Text>, id: Str) -> Text {
  if id is "marketing" | "sales" | "nowhere" { id } else { team_in(parents, parents[id]) }
}

// The nearest deadline on the way up wins, but a closing status never looks up.
fn Model.deadline_in(self, parents: Map<Text, Text>, id: Str) -> Int? {
  if id == "nowhere" { return none }
  if @deadlines.has(id) or id is "won" | "lost" { return @deadlines.get(id) }
  @deadline_in(parents, parents[id])
}

fn Model.is_missed(self, parents: Map<Text, Text>, status: Str, hours: Int) -> Bool {
  @deadline_in(parents, status) is some(deadline) and hours > deadline
}

fn Model.move(edit self, id: Str, home: Home) {
  is_there = home == :nowhere or @now.has(home.name)
  if @now.has(id) and is_there and id != home.name { @now[id] = home.name }
}

fn Model.apply(edit self, action: Action) {
  match action {
    :move(status, home) => @move(status.name, home)
    :move_stage(home) => @move("capture", home)
    :ungroup(group) => if @now.swap_remove(group.name) is some(heir) {
      for _, edit parent in @now {
        if parent == group.name { parent = heir }
      }
    }
    :set_deadline(status, some(hours)) => @deadlines[status.name] = hours
    :set_deadline(status, none) => _ = @deadlines.swap_remove(status.name)
    :set_shared_deadline(group, some(hours)) => @deadlines[group.name] = hours
    :set_shared_deadline(group, none) => _ = @deadlines.swap_remove(group.name)
    :add_team | :rename(_) => {}
    :keep => @kept = @now
    :put_back => @now = @kept
  }

  if not @is_on_trial() { @kept = @now }
}

fn Model.is_on_trial(self) -> Bool {
  Status.all.any(status => {
    (was, is_now) = (@deadline_in(@kept, status.name), @deadline_in(@now, status.name))
    has_changed_team = team_in(@kept, status.name) != team_in(@now, status.name)
    was != is_now or (has_changed_team and is_now is not none)
  })
}

fn Model.handovers(self) -> List<Text> {
  var found = List<Text>()
  for status in Status.all.map(it => it.name) {
    (from, to) = (team_in(@kept, status), team_in(@now, status))
    for hours in visit_hours(status) {
      (was, is_now) = (@is_missed(@kept, status, hours), @is_missed(@now, status, hours))
      if was and is_now and from != to { found.push("{hours} h in {status}: {from} → {to}") }
      if was and not is_now { found.push("{hours} h in {status}: dropped") }
      if is_now and not was { found.push("{hours} h in {status}: added") }
    }
  }

  found.sorted()
}

fn parent_for(home: Home) -> Text? {
  if home == :nowhere { none } else { home.name }
}

fn apply(edit workspace: Workspace, action: Action) {
  match action {
    :move(status, home) => _ = workspace.move(status.name, parent_for(home), none)
    :move_stage(home) => _ = workspace.move("capture", parent_for(home), none)
    :ungroup(group) => workspace.dissolve(group.name)
    :set_deadline(status, hours) => workspace.set_deadline(status.name, hours.map(it => it * hour))
    :set_shared_deadline(group, hours) =>
      workspace.set_shared_deadline(group.name, hours.map(it => it * hour))
    :add_team => _ = workspace.add_group(:team, "Partners", none)
    :rename(group) => workspace.rename(group.name, "Renamed")
    :keep => workspace.keep()
    :put_back => workspace.put_back()
  }
}

fn handovers(workspace: Workspace) -> List<Text> {
  baseline = workspace.baseline else return []
  after = workspace.outline
  found = compare(
    baseline,
    after,
    workspace.deadlines_under(baseline),
    workspace.deadlines_under(after),
    measure(after, [lead("Acme", trip)], earliest),
    earliest,
    workspace.week,
  )
  moved = found.moved.map(miss => {
    from = owner(baseline, miss.status) else "nowhere"
    to = owner(after, miss.status) else "nowhere"
    described(miss, "{from} → {to}")
  })

  dropped = found.dropped.map(miss => described(miss, "dropped"))
  (moved + dropped + found.added.map(miss => described(miss, "added"))).sorted()
}

fn described(miss: Miss, fate: Str) -> Text {
  "{miss.visit.worked / hour} h in {miss.status}: {fate}"
}

test "the misses that would change hands agree with the model" (actions: List<Action>) {
  source = Source { text: "", layout: Layout { lead: 0, date: 1, status: 2, order: :month_first } }
  var workspace = Workspace { source, outline: pipeline(), endings: endings() }
  parents: Map<Text, Text> =
    Map.of(pipeline().nodes.values(), node => (node.id, node.parent else "nowhere"))
  var model = Model { now: parents, kept: parents, deadlines: Map() }
  openings: List<List<Action>> = [
    [:set_deadline(:new, 1), :set_deadline(:queued, 3)],
    [:set_shared_deadline(:capture, 1), :set_shared_deadline(:sales, 3)],
    [:set_shared_deadline(:capture, 1), :set_shared_deadline(:marketing, 3)],
  ]
  opening = openings[each(0, 1, 2)]
  for action in opening + actions {
    apply(edit workspace, action)
    model.apply(action)
    expect model.now.all((id, parent) => (workspace.outline.parent_of(id) else "nowhere") == parent)
    in_force = workspace.deadlines_under(workspace.outline)
    expect Status.all.map(it => in_force.get(it.name).map(seconds => seconds / hour))
      == Status.all.map(it => model.deadline_in(model.now, it.name))
    expect (workspace.baseline is not none) == model.is_on_trial()
    expect handovers(workspace) == model.handovers()
  }
}
