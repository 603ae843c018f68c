// What an undo keeps for redo, and what drops it.
import ./helpers/edits {
  Edits, continue_step, history_of, outline, record, redo_in, redo_plan, undo_in, unreached,
}

test "every step that an undo takes can be redone, next first" {
  var history = history_of("kept:b rename:ab type:b")
  expect history.next_redo("b") is none and history.redo_steps("b").is_empty()
  rename = history.latest("a")
  _ = undo_in(edit history, "a")
  expect history.next_redo("a") == rename and history.next_redo("b") == rename
  expect outline(history.redo_steps("b")) == "rename:ab type:b"
}

test "recording drops what could be redone in its document, open or closed, and nowhere else" {
  var history = history_of("rename:ab type:a paste:b")
  _ = undo_in(edit history, "a")
  _ = undo_in(edit history, "a")
  if each(false, true) { history.close("a") }
  if each(false, true) {
    history.record("cut", "a", "cut")
  } else {
    record(edit history, "cut:aca")
  }

  expect history.redo_steps("a").is_empty() and history.steps("a").size == 1
  expect outline(history.redo_steps("b")) == "rename:b paste:b"
  expect history.next_redo("b")?.forgotten == ["a"]
}

test "an undone step looks the same whether its document was recorded in or forgotten" {
  var recorded = history_of("rename:abc")
  _ = undo_in(edit recorded, "a")
  var forgotten = copy recorded
  record(edit recorded, "type:a")
  forgotten.forget("a")
  expect recorded.next_redo("b") == forgotten.next_redo("b")
  expect forgotten.next_redo("a") is none
}

test "recording doesn't take its document from a step that's done" {
  var history = history_of("rename:ab type:a")
  _ = undo_in(edit history, "a")
  record(edit history, "paste:a")
  expect undo_in(edit history, "b") == "a=paste,rename b=rename"
}

test "a step lists the documents that it lost in order, whichever way it lost them" {
  var history = Edits.new()
  rename = record(edit history, "Rename:a1b1c1")
  _ = undo_in(edit history, "a")
  expect Int(continue_step(edit history, "Rename:c2")) == 2
  history.forget("a")
  step = try history.next_redo("b")
  expect outline([step]) == "Rename:b" and step.forgotten == ["c", "a"]
  expect Int(rename) == 1
  expect history.redo(redo_plan(history, "b"), unreached) fails :must_split([rename])
  history.split(rename)
  expect redo_in(edit history, "b") == "b=b1"
  expect history.plan_redo("c") is none
}
