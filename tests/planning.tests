import ./helpers/edits { Edits, history_of, planned, record, redo_planned, undo_in }

test "a document with no steps has no plan" { expect history_of("type:a").plan_undo("b") is none }

test "a local step is undone alone, whatever came after it elsewhere" {
  expect planned(history_of("rename:ab type:a paste:b move:bc"), "a") == "type:a"
}

test "a shared step with nothing in its way is the whole plan" {
  expect planned(history_of("type:b rename:ab"), each("a", "b")) == "rename:ab"
}

test "later steps in a shared step's other documents are undone first" {
  history = history_of("rename:abc type:b paste:c cut:b unrelated:d")
  expect planned(history, "a") == "cut:b paste:c type:b rename:abc"
}

test "a shared step that's in the way brings in its own documents" {
  history = history_of("rename:ab move:bc extract:cd type:d")
  expect planned(history, "a") == "type:d extract:cd move:bc rename:ab"
}

test "a step that's newer than the request, but isn't in its way, is kept" {
  history = history_of("rename:ab kept:c move:bc type:c")
  expect planned(history, "a") == "type:c move:bc rename:ab"
}

test "a document that's reached twice goes back to the earlier of the two steps" {
  history = history_of("rename:{each("abc", "acb")} kept:d early:bd between:d late:cd")
  expect planned(history, "a").starts_with("late:cd between:d early:bd rename:")
}

test "a step that's in the way in several documents is listed once" {
  expect planned(history_of("rename:abc move:bc"), "a") == "move:bc rename:abc"
}

test "a document with nothing undone has no plan to redo" {
  var history = history_of("type:a type:b")
  _ = undo_in(edit history, "a")
  expect history.plan_redo(each("b", "c")) is none
}

test "a redo needs the earlier undone steps of each document, and no later ones" {
  var history = history_of("first:c move:bc paste:c type:b rename:ab last:b")
  while history.latest("c") is not none { _ = undo_in(edit history, "c") }
  expect redo_planned(history, "a") == "first:c move:bc type:b rename:ab"
  expect redo_planned(history, "b") == "first:c move:bc"
  expect redo_planned(history, "c") == "first:c"
}

test "a split step's pieces are in the same order for a redo as for an undo" {
  var history = Edits.new()
  history.split(record(edit history, "move:cxdcb"))
  record(edit history, "rename:{each("abcd", "adcb", "cabd")}")
  for document in ["a", "b", "c", "d"] { _ = undo_in(edit history, document) }
  expect redo_planned(history, "a").starts_with("move:c move:d move:b rename:")
}
