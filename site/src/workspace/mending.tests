test "a removed status that an older page left in a trial isn't held to its team's deadline" {
  var workspace = arranged()
  expect workspace.move("status:called", "group:2", none)
  expect workspace.move("status:new", "group:2", none)
  workspace.outline.dissolve("status:called")
  workspace = workspace.mended_for(log.read([], layout))
  workspace.set_shared_deadline("group:2", 3600)
  expect workspace.baseline.map(baseline => workspace.deadlines_under(baseline).keys())
    == ["status:new"]
}
