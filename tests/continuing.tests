import crossundo { NotShared }
import ./helpers/edits {
  Edits, continue_step, handed_back, history_of, outline, plan, planned, record, redo_in, redo_plan,
  undo_in, unreached,
}

test "a run of typing is one step, and uses one id" {
  var history = Edits.new()
  for letter in ["h", "e", "y"] { expect Int(history.continue_step("Type", "a", letter)) == 1 }
  expect outline(history.steps("a")) == "Type:a" and history.latest("a")?.joined == 2
  expect Int(history.record("Paste", "b", "b1")) == 2
  expect undo_in(edit history, "a") == "a=y,e,h"
  expect redo_in(edit history, "a") == "a=h,e,y"
}

test "recording always starts a step, and so does any other label" {
  var history = Edits.new()
  expect Int(history.record("Type", "a", "a1")) == 1
  expect Int(history.record("Type", "a", "a2")) == 2
  expect Int(continue_step(edit history, "Type:a3")) == 2
  expect Int(continue_step(edit history, "Delete:a4")) == 3
  expect Int(continue_step(edit history, "Type:a5")) == 4
  expect Int(continue_step(edit history, "type:a6")) == 5
  for changes in ["a=a6", "a=a5", "a=a4", "a=a3,a2", "a=a1"] {
    expect undo_in(edit history, "a") == changes
  }
}

test "a run outlives work in other documents, and keeps its place in a plan" {
  var history = history_of("Rename:a1b1d1")
  for (change, id) in [("b2", 2), ("a2", 3), ("c1", 4), ("a3", 3), ("b3", 2)] {
    expect Int(continue_step(edit history, "Type:{change}")) == id
  }

  expect planned(history, "d") == "Type:a Type:b Rename:abd"
  expect undo_in(edit history, "d") == "a=a3,a2,a1 b=b3,b2,b1 d=d1"
}

test "a shared step is never joined, even once it has lost its other documents" {
  var history = history_of("Format:a1b1")
  expect Int(continue_step(edit history, "Format:a2")) == 2
  expect history.latest("a")?.is_shared() == false
  history.forget("a")
  expect Int(continue_step(edit history, "Format:b2")) == 3
  expect undo_in(edit history, "b") == "b=b2"
}

test "a piece of a split step is joined, even in a closed document" {
  var history = Edits.new()
  history.split(record(edit history, "Format:a1b1"))
  history.close("a")
  expect Int(continue_step(edit history, "Format:a2")) == 1 and history.is_closed("a")
  history.reopen("a")
  expect undo_in(edit history, "a") == "a=a2,a1"
  expect undo_in(edit history, "b") == "b=b1"
}

test "a step is only joined while there's nothing to redo" {
  var history = Edits.new()
  continue_step(edit history, "Type:a1")
  history.record("Paste", "a", "a2")
  _ = undo_in(edit history, "a")
  expect Int(continue_step(edit history, "Type:a3")) == 3 and history.redo_steps("a").is_empty()
  expect undo_in(edit history, "a") == "a=a3"
  expect redo_in(edit history, "a") == "a=a3"
  expect Int(continue_step(edit history, "Type:a4")) == 3
  expect undo_in(edit history, "a") == "a=a4,a3"
  expect undo_in(edit history, "a") == "a=a1"
}

test "a plan to undo is stale once a change joins one of its steps" {
  var history = history_of("Rename:a1b1")
  continue_step(edit history, "Type:b2")
  approved = plan(history, each("a", "b"))
  continue_step(edit history, "Type:b3")
  before = history
  expect history.undo(approved, unreached) fails :stale
  expect history == before
  expect undo_in(edit history, "a") == "a=a1 b=b3,b2,b1"
}

test "so is a plan to redo, though its step is next again" {
  var history = Edits.new()
  continue_step(edit history, "Type:a1")
  _ = undo_in(edit history, "a")
  approved = redo_plan(history, "a")
  history.redo(approved, _ => {})
  continue_step(edit history, "Type:a2")
  _ = undo_in(edit history, "a")
  expect history.redo(approved, unreached) fails :stale
  expect redo_in(edit history, "a") == "a=a1,a2"
}

test "a plan outlives a run in another document, even in a piece of the same action" {
  var history = Edits.new()
  history.split(record(edit history, "Format:a1b1"))
  approved = plan(history, "a")
  expect Int(continue_step(edit history, "Format:b2")) == 1
  expect history.undo(approved, handed_back) == "a=a1"
}

test "an action that changed nothing uses an id, and doesn't end a run" {
  var history = Edits.new()
  expect Int(history.continue_step("Type", "a", "x")) == 1
  expect Int(record(edit history, "Nothing:")) == 2
  expect Int(history.continue_step("Type", "a", "y")) == 1
  expect Int(record(edit history, "Paste:b1")) == 3
  expect undo_in(edit history, "a") == "a=y,x"
}

test "a step of several changes to one document is local, so it can be continued" {
  var history = Edits.new()
  action = record(edit history, "Format:a1a2")
  expect history.split(action) fails NotShared { action }
  expect Int(continue_step(edit history, "Format:a3")) == 1 and history.latest("a")?.joined == 1
  expect undo_in(edit history, "a") == "a=a3,a2,a1"
  expect redo_in(edit history, "a") == "a=a1,a2,a3"
}
