import crossundo { NotShared }
import ./helpers { Edits, act, history_of, outline, plan, planned, undo_in }

test "a split step is undone in one document at a time" {
  var history = Edits.new()
  rename = act(edit history, "rename", "abc")
  act(edit history, "type", "b")
  history.split(rename)
  expect undo_in(edit history, "a") == "a=rename"
  expect outline(history.steps("b")) == "type:b rename:b"
  expect undo_in(edit history, "c") == "c=rename"
}

test "splitting a step that's in the way spares its other documents" {
  var history = history_of("rename:ab move:bc type:c")
  history.split(plan(history, "a").steps[1].action)
  expect planned(history, "a") == "move:b rename:ab"
}

test "two pieces of a split step can both be in the way" {
  var history = history_of("rename:abc")
  history.split(act(edit history, "move", "bcd"))

  // Neither piece is in the other's way, so they may come in either order.
  expect planned(history, "a") is "move:b move:c rename:abc" | "move:c move:b rename:abc"
  expect undo_in(edit history, "a") == "a=rename b=move,rename c=move,rename"
  expect outline(history.steps("d")) == "move:d"
}

test "a plan from before a split is stale" {
  var history = history_of("rename:ab")
  approved = plan(history, "a")
  history.split(approved.steps[0].action)
  expect history.undo(approved) fails :stale
}

test "only a shared step that's still in the history can be split" {
  var history = Edits.new()
  local = act(edit history, "type", "aa")
  split = act(edit history, "rename", "ab")
  undone = act(edit history, "move", "ab")
  history.split(split)
  _ = undo_in(edit history, "a")
  action = each(local, split, undone)
  expect history.split(action) fails NotShared { action }
}
