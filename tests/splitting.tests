import crossundo { NotShared }
import ./helpers/edits { Edits, history_of, outline, plan, planned, record, undo_in, unreached }

test "a split step is undone in one document at a time" {
  var history = Edits.new()
  rename = record(edit history, "rename:abc")
  record(edit history, "type:b")
  history.split(rename)
  expect undo_in(edit history, "a") == "a=rename"
  expect outline(history.steps("b")) == "type:b rename:b"
  expect undo_in(edit history, "c") == "c=rename"
}

test "splitting a step that's in the way spares its other documents" {
  var history = history_of("rename:ab move:bc type:c")
  history.split(plan(history, "a").steps[1].action)
  expect planned(history, "a") == "move:b rename:ab"
}

test "two pieces of a split step can both be in the way" {
  var history = history_of("rename:abc")
  history.split(record(edit history, "move:bcd"))
  expect planned(history, "a") == "move:b move:c rename:abc"
  expect undo_in(edit history, "a") == "a=rename b=move,rename c=move,rename"
  expect outline(history.steps("d")) == "move:d"
}

test "pieces are in the order that their documents were first changed, however they're reached" {
  var history = history_of("rename:{each("abcd", "adcb", "cabd")}")
  history.split(record(edit history, "move:cxdcb"))
  expect planned(history, "a").starts_with("move:c move:d move:b rename:")
}

test "a plan from before a split is stale" {
  var history = history_of("rename:ab")
  approved = plan(history, "a")
  history.split(approved.steps[0].action)
  expect history.undo(approved, unreached) fails :stale
}

test "only a shared step that's still in the history can be split" {
  var history = Edits.new()
  local = record(edit history, "type:aa")
  split = record(edit history, "rename:ab")
  dropped = record(edit history, "move:ab")
  history.split(split)
  _ = undo_in(edit history, "a")
  record(edit history, "paste:ab")
  action = each(local, split, dropped)
  expect history.split(action) fails NotShared { action }
}

test "an undone step can be split, and its pieces stay undone in their places" {
  var history = history_of("type:b")
  rename = record(edit history, "rename:ab")
  record(edit history, "paste:b")
  _ = undo_in(edit history, "a")
  history.split(rename)
  expect outline(history.redo_steps("a")) == "rename:a" and history.latest("a") is none
  expect outline(history.redo_steps("b")) == "rename:b paste:b"
  expect outline(history.steps("b")) == "type:b"
}
