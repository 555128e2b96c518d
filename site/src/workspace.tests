import messages
import ./input/log
import ./input/sheet

with Intl = messages.English { offset: 0s }

const layout = Layout { lead: 0, date: 1, status: 2, order: :month_first }

fn paste(edit workspace: Workspace, text: Str) {
  rows = sheet.rows_of(text) catch e { panic("{e}") }
  workspace.load(Source { text, layout }, log.read(rows, layout))
}

// New is in Marketing, which is group 1, and has a deadline. Sales is group 2.
fn arranged() -> Workspace {
  var workspace = Workspace { source: Source { text: "", layout }, is_example: true }
  paste(edit workspace, "B,2026-11-02,Closed - Won\nA,2026-11-02,New\nA,2026-11-03,Called")
  _ = workspace.move("status:new", "group:1", none)
  workspace.set_deadline("status:new", 3600)
  workspace
}

fn names(workspace: Workspace) -> Text {
  workspace.outline.below(none).map(node => node.name).join(", ")
}

expect names(arranged()) == "Marketing, New, Sales, Called, Closed - Won"
expect arranged().endings.keys() == ["status:closed - won"]
expect arranged().baseline is none

test "newer histories keep the outline, add their new statuses, and drop loose ones that they lack" {
  var workspace = arranged()
  paste(edit workspace, "C,2026-12-01,NEW\nC,2026-12-02,Demo")
  expect names(workspace) == "Marketing, New, Sales, Closed - Won, Demo"
  expect workspace.own_deadlines.get("status:new") == 3600
}

test "putting a trial back undoes all its moves, but keeps new names and groups" {
  var workspace = arranged()
  expect workspace.move("status:new", "group:2", none)
  workspace.dissolve("group:1")
  workspace.rename("group:2", " Field sales ")
  expect workspace.add_group(:team, "Partners", none) == "group:3"
  workspace.put_back()
  expect names(workspace) == "Marketing, New, Field sales, Called, Closed - Won, Partners"
}

test "a trial ends when the status goes home" {
  var workspace = arranged()
  expect workspace.move("status:new", "group:2", none) and workspace.baseline is not none
  expect workspace.move("status:new", "group:1", none) and workspace.baseline is none
}

test "a status that's removed during a trial doesn't come back without its meaning" {
  var workspace = arranged()
  paste(edit workspace, "A,2026-11-02,New")
  expect workspace.move("status:new", "group:2", none)
  workspace.dissolve("status:closed - won")
  workspace.put_back()
  paste(edit workspace, "A,2026-11-02,New\nA,2026-11-03,Closed - Won")
  expect workspace.endings.get("status:closed - won") == :won
}

test "removing an unused status from under a team's deadline starts no trial" {
  var workspace = arranged()
  expect workspace.move("status:called", "group:2", none)
  workspace.set_shared_deadline("group:2", 3600)
  paste(edit workspace, "A,2026-11-02,New")
  workspace.dissolve("status:called")
  expect workspace.baseline is none
}

test "a removed status that an older page left in a trial isn't held to its team's deadline" {
  var workspace = arranged()
  expect workspace.move("status:called", "group:2", none)
  expect workspace.move("status:new", "group:2", none)
  workspace.outline.dissolve("status:called")
  workspace = workspace.mended_for(log.read([], layout))
  workspace.set_shared_deadline("group:2", 3600)
  expect workspace.baseline.map(baseline => workspace.deadlines_under(baseline).keys())
    == ["status:new"]
}
