expect names(arranged()) == "Marketing, New, Sales, Called, Closed - Won"
expect arranged().endings.keys() == ["status:closed - won"]
expect arranged().baseline is none

test "newer histories keep the outline, add their new statuses, and drop loose ones that they lack" {
  var workspace = arranged()
  paste(edit workspace, "C,2026-12-01,NEW\nC,2026-12-02,Demo")
  expect names(workspace) == "Marketing, New, Sales, Closed - Won, Demo"
  expect workspace.own_deadlines.get("status:new") == 3600
}
