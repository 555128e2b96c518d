// What the tests in workspace/ share.
import messages
import ./input/log
import ./input/sheet

with Intl = messages.English { offset: 0s }

const layout = Layout { lead: 0, date: 1, status: 2, order: :month_first }

fn paste(edit workspace: Workspace, text: Str) {
  rows = sheet.rows_of(text) catch e { panic("{e}") }
  workspace.load(Source { text, layout }, log.read(rows, layout))
}

// New is in Marketing, which is group 1, and has a deadline. Sales is group 2.
fn arranged() -> Workspace {
  var workspace = Workspace { source: Source { text: "", layout }, is_example: true }
  paste(edit workspace, "B,2026-11-02,Closed - Won\nA,2026-11-02,New\nA,2026-11-03,Called")
  _ = workspace.move("status:new", "group:1", none)
  workspace.set_deadline("status:new", 3600)
  workspace
}

fn names(workspace: Workspace) -> Text {
  workspace.outline.below(none).map(node => node.name).join(", ")
}
