import crossundo { Step }
import ./helpers/edits { Edits, history_of, outline, record, undo_in }

test "each document has its own steps, newest first" {
  var history = Edits.new()
  history.record("type", "a", "x")
  history.record("paste", "b", "y")
  action = history.record("cut", "a", "z")
  expect outline(history.steps("a")) == "cut:a type:a"
  expect outline(history.steps("b")) == "paste:b"
  expect history.latest("a") == Step<Text> { action, label: Frozen.of("cut"), documents: ["a"] }
}

test "a document that nothing has touched has no steps" {
  history = Edits.new()
  expect history.steps("a").is_empty() and history.latest("a") is none
}

test "a shared step is in each of its documents" {
  var history = history_of("type:a rename:ba")
  expect outline(history.steps("a")) == "rename:ba type:a"
  expect outline(history.steps("b")) == "rename:ba"
}

test "several changes to one document are still one step" {
  var history = history_of("rename:abaa format:aa")
  expect outline(history.steps("a")) == "format:a rename:ab"
}

test "an action that changed nothing leaves no step" {
  var history = Edits.new()
  first = record(edit history, "type:a")
  expect record(edit history, "rename:") != first
  expect outline(history.steps("a")) == "type:a"
}

test "a copy of a history has its own steps and its own ids" {
  var original = history_of("Rename:a1b1")
  var copied = copy original
  expect undo_in(edit copied, "a") == "a=a1 b=b1"
  expect Int(record(edit copied, "Edit:a2")) == 2
  expect Int(record(edit original, "Type:b2")) == 2
  expect undo_in(edit original, "a") == "a=a1 b=b2,b1"
}
