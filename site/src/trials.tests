// Compares the misses that are said to change hands with a slow model, over any run of changes.
import ./input/sheet { Layout }
import ./rules/deadlines { all_misses, changing_hands, owner }
import ./rules/fixtures { Home, Status, endings, lead, pipeline }
import ./rules/period { earliest }
import ./rules/report { measure }
import ./rules/workweek { hour }
import ./workspace { Source, Workspace }

type Hours = Int where 1 <= it <= 4

type Action =
  | move(Status, Home)
  | move_stage(Home)
  | ungroup(Home)
  | set_deadline(Status, Hours?)
  | add_team
  | rename(Home)
  | keep
  | put_back

// One lead takes this trip, so these are the hours of each open status's visits.
const trip = "new 0, scored 2, new 5, queued 9, called 13, queued 14, called 17, won 20"

table visit_hours(status: Str) -> List<Int> {
  "new"    => [2, 4]
  "scored" => [3]
  "queued" => [4, 3]
  "called" => [1, 3]
  else     => []
}

// `now` and `kept` have each node's parent, which is "nowhere" at the top.
type Model { now: Map<Text, Text>, kept: Map<Text, Text>, deadlines: Map<Text, Int> }

fn team_in(parents: Map<Text, Text>, id: Str) -> Text {
  if id is "marketing" | "sales" | "nowhere" { id } else { team_in(parents, parents[id]) }
}

fn Model.move(edit self, id: Str, home: Home) {
  is_there = home == :nowhere or @now.has(home.name)
  if @now.has(id) and is_there and id != home.name { @now[id] = home.name }
}

fn Model.apply(edit self, action: Action) {
  match action {
    :move(status, home) => @move(status.name, home)
    :move_stage(home) => @move("capture", home)
    :ungroup(group) => if @now.swap_remove(group.name) is some(heir) {
      for _, edit parent in @now {
        if parent == group.name { parent = heir }
      }
    }
    :set_deadline(status, some(hours)) => @deadlines[status.name] = hours
    :set_deadline(status, none) => _ = @deadlines.swap_remove(status.name)
    :add_team | :rename(_) => {}
    :keep => @kept = @now
    :put_back => @now = @kept
  }

  if not @is_on_trial() { @kept = @now }
}

fn Model.is_on_trial(self) -> Bool {
  @deadlines.any((status, _) => team_in(@kept, status) != team_in(@now, status))
}

fn Model.handovers(self) -> List<Text> {
  var found = List<Text>()
  for status, deadline in @deadlines {
    (from, to) = (team_in(@kept, status), team_in(@now, status))
    for hours in visit_hours(status) {
      if hours > deadline and from != to { found.push("{hours} h in {status}: {from} → {to}") }
    }
  }

  found.sorted()
}

fn parent_for(home: Home) -> Text? {
  if home == :nowhere { none } else { home.name }
}

fn apply(edit workspace: Workspace, action: Action) {
  match action {
    :move(status, home) => _ = workspace.move(status.name, parent_for(home), none)
    :move_stage(home) => _ = workspace.move("capture", parent_for(home), none)
    :ungroup(group) => workspace.dissolve(group.name)
    :set_deadline(status, hours) => workspace.set_deadline(status.name, hours.map(it => it * hour))
    :add_team => _ = workspace.add_group(:team, "Partners", none)
    :rename(group) => workspace.rename(group.name, "Renamed")
    :keep => workspace.keep()
    :put_back => workspace.put_back()
  }
}

fn handovers(workspace: Workspace) -> List<Text> {
  before = workspace.baseline else return []
  after = workspace.outline
  misses = all_misses(
    workspace.deadlines,
    measure(after, [lead("Acme", trip)], earliest),
    earliest,
    workspace.week,
  )
  changing_hands(misses, before, after)
    .map(miss => {
      from = owner(before, miss.status) else "nowhere"
      to = owner(after, miss.status) else "nowhere"
      "{miss.visit.worked / hour} h in {miss.status}: {from} → {to}"
    })
    .sorted()
}

test "the misses that would change hands agree with the model" (actions: List<Action>) {
  source = Source { text: "", layout: Layout { lead: 0, date: 1, status: 2, order: :month_first } }
  var workspace = Workspace { source, outline: pipeline(), endings: endings() }
  parents: Map<Text, Text> =
    Map.of(pipeline().nodes.values(), node => (node.id, node.parent else "nowhere"))
  var model = Model { now: parents, kept: parents, deadlines: Map() }
  opening: List<Action> = [:set_deadline(:new, 1), :set_deadline(:queued, 3)]
  for action in opening + actions {
    apply(edit workspace, action)
    model.apply(action)
    expect model.now.all((id, parent) => (workspace.outline.parent_of(id) else "nowhere") == parent)
    expect (workspace.baseline is not none) == model.is_on_trial()
    expect handovers(workspace) == model.handovers()
  }
}
