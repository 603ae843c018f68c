import ./helpers/edits { Edits, history_of, outline, plan, planned, record, undo_in, unreached }

test "a forgotten document is like a new one" {
  var history = history_of("type:a rename:ab")
  history.close("a")
  history.forget("a")
  expect history.steps("a").is_empty() and not history.is_closed("a")
}

test "a step that's shared with a forgotten document is refused until it's split" {
  var history = Edits.new()
  rename = record(edit history, "rename:abc")
  history.forget("c")
  blocked = plan(history, "a")
  expect blocked.steps[0].documents == ["a", "b"] and blocked.steps[0].forgotten == ["c"]
  expect history.undo(blocked, unreached) fails :must_split([rename])

  history.split(rename)
  expect undo_in(edit history, "a") == "a=rename"
  expect outline(history.steps("b")) == "rename:b"
}

test "such a step blocks the plans that it's in the way of, and no others" {
  var history = history_of("rename:ab")
  move = record(edit history, "move:bc")
  record(edit history, "type:b")
  history.forget("c")
  history.close("a")
  expect history.refusal(plan(history, "a")) == :must_split([move])
  expect undo_in(edit history, "b") == "b=type"
}

test "a new document with a forgotten one's name isn't tied to its steps" {
  var history = Edits.new()
  rename = record(edit history, "rename:ab")
  history.forget("b")
  record(edit history, "type:b")
  expect planned(history, "a") == "rename:a"
  expect history.refusal(plan(history, "a")) == :must_split([rename])
  expect undo_in(edit history, "b") == "b=type"
}

test "a plan from before one of its documents was forgotten is stale" {
  var history = history_of("rename:ab")
  approved = plan(history, "a")
  history.forget(each("a", "b"))
  expect history.undo(approved, unreached) fails :stale
}

test "a step keeps its label, however many of its documents are forgotten" {
  var history = Edits.new()
  rename = record(edit history, "rename:abcd")
  for document in ["d", "b", "c"] {
    history.forget(document)
    expect plan(history, "a").steps.map(step => step.label.value) == ["rename"]
    expect history.latest("a")?.label.value == "rename"
  }

  expect history.latest("a")?.forgotten == ["d", "b", "c"]
  history.split(rename)
  expect planned(history, "a") == "rename:a"
}
