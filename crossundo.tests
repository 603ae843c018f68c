// The tests that need to see inside a History. Those in tests/ only use what a caller can.

test "nothing is kept once every document is forgotten" {
  var history = History<Int, Int>.new()
  history.record_shared("rename", [(1, 0), (2, 0), (3, 0)])
  history.record_shared("move", [(2, 0), (3, 0)])
  history.undo(try history.plan_undo(3), _ => {})
  history.close(2)
  for document in 0..=3 { history.forget(document) }
  expect history.stacks.is_empty() and history.links.is_empty() and history.closed.is_empty()
  expect history.cursors.is_empty()
}

test "the law in laws.stet tells related work from the rest" {
  var history = History<Int, Int>.new()
  history.record_shared("rename", [(1, 0), (2, 0)])
  plan = try history.plan_undo(1)
  expect not is_stale_after(edit history, plan, :record("type", 3, 0))
  expect is_stale_after(edit history, plan, :record("type", 2, 0))
}

test "so does the law for a plan to redo" {
  var history = History<Int, Int>.new()
  history.record_shared("rename", [(1, 0), (2, 0)])
  history.undo(try history.plan_undo(1), _ => {})
  plan = try history.plan_redo(1)
  expect not is_redo_stale_after(edit history, plan, :record("type", 3, 0))
  expect is_redo_stale_after(edit history, plan, :record("type", 2, 0))
}
