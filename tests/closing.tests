import ./helpers/edits {
  Edits, handed_back, history_of, outline, plan, planned, record, undo_in, unreached,
}

test "a plan that reaches closed documents waits until they're all reopened" {
  var history = history_of("rename:ab move:bc type:c")
  history.close("b")
  history.close("c")
  approved = plan(history, "a")
  before = history
  expect history.undo(approved, unreached) fails :closed(["c", "b"])
  expect history == before

  history.reopen("c")
  expect history.refusal(approved) == :closed(["b"])
  history.reopen("b")
  expect history.undo(approved, handed_back) == "a=rename b=move,rename c=type,move"
}

test "closing a document after the plan was made still holds it back" {
  var history = history_of("rename:ab")
  approved = plan(history, "a")
  document = each("a", "b")
  history.close(document)
  expect history.undo(approved, unreached) fails :closed([document])
}

test "a closed document that the plan doesn't reach is no obstacle" {
  var history = history_of("rename:ab type:a")
  history.close("b")
  expect undo_in(edit history, "a") == "a=type"
}

test "splitting gets past a closed document, which keeps its piece" {
  var history = history_of("rename:ab")
  history.close("b")
  history.split(plan(history, "a").steps[0].action)
  expect undo_in(edit history, "a") == "a=rename"
  history.reopen("b")
  expect undo_in(edit history, "b") == "b=rename"
}

test "a step can be recorded in a closed document, which stays closed" {
  var history = Edits.new()
  history.close("b")
  record(edit history, "rename:ab")
  expect history.is_closed("b") and not history.is_closed("a")
  expect planned(history, "a") == "rename:ab"
}

test "closes aren't counted" {
  var history = history_of("type:a")
  history.reopen("a")
  history.close("a")
  history.close("a")
  history.reopen("a")
  expect undo_in(edit history, "a") == "a=type"
}

test "splitting the step that leads to a closed document takes a new plan" {
  var history = history_of("Rename:a1b1")
  move = record(edit history, "Move:b2c1")
  approved = plan(history, "a")
  history.close("c")
  expect history.undo(approved, unreached) fails :closed(["c"])
  history.split(move)
  expect history.undo(approved, unreached) fails :stale
  expect undo_in(edit history, "a") == "a=a1 b=b2,b1"
  expect history.is_closed("c") and outline(history.steps("c")) == "Move:c"
}
