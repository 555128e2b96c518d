test "putting a trial back undoes all its moves, but keeps new names and groups" {
  var workspace = arranged()
  expect workspace.move("status:new", "group:2", none)
  workspace.dissolve("group:1")
  workspace.rename("group:2", " Field sales ")
  expect workspace.add_group(:team, "Partners", none) == "group:3"
  workspace.put_back()
  expect names(workspace) == "Marketing, New, Field sales, Called, Closed - Won, Partners"
}

test "a trial ends when the status goes home" {
  var workspace = arranged()
  expect workspace.move("status:new", "group:2", none) and workspace.baseline is not none
  expect workspace.move("status:new", "group:1", none) and workspace.baseline is none
}

test "a status that's removed during a trial doesn't come back without its meaning" {
  var workspace = arranged()
  paste(edit workspace, "A,2026-11-02,New")
  expect workspace.move("status:new", "group:2", none)
  workspace.dissolve("status:closed - won")
  workspace.put_back()
  paste(edit workspace, "A,2026-11-02,New\nA,2026-11-03,Closed - Won")
  expect workspace.endings.get("status:closed - won") == :won
}

test "removing an unused status from under a team's deadline starts no trial" {
  var workspace = arranged()
  expect workspace.move("status:called", "group:2", none)
  workspace.set_shared_deadline("group:2", 3600)
  paste(edit workspace, "A,2026-11-02,New")
  workspace.dissolve("status:called")
  expect workspace.baseline is none
}
