import crossundo { RedoPlan }
import ./helpers/edits {
  Edits, handed_back, history_of, outline, plan, record, redo_in, redo_plan, redo_planned, undo_in,
  unreached,
}

test "a redone step is as it was, and can be undone again" {
  var history = history_of("Rename:a1b1a2 Type:b2")
  expect history.plan_redo("a") is none and history.plan_redo("b") is none
  first = plan(history, "a")
  history.undo(first, _ => {})
  expect outline(history.redo_steps("a")) == "Rename:ab"
  expect outline(history.redo_steps("b")) == "Rename:ab Type:b"
  expect redo_planned(history, "a") == "Rename:ab"
  expect redo_in(edit history, "a") == "a=a1,a2 b=b1"
  expect history.next_redo("a") is none
  expect redo_in(edit history, "b") == "b=b2"
  expect plan(history, "a") == first and first.steps.map(step => Int(step.action)) == [2, 1]
  expect undo_in(edit history, "a") == "a=a2,a1 b=b2,b1"
}

test "a redo brings back the steps that it forces, and leaves the rest" {
  var history = history_of("Type:c1 Move:b1c2 Paste:d1 Rename:a1b2 Fix:c3")
  for document in ["d", "c", "c", "c"] { _ = undo_in(edit history, document) }
  expect ["a", "b", "c", "d"].all(document => history.latest(document) is none)
  expect redo_planned(history, "a") == "Type:c Move:bc Rename:ab"
  expect redo_in(edit history, "a") == "a=a1 b=b1,b2 c=c1,c2"
  expect redo_planned(history, "c") == "Fix:c" and redo_planned(history, "d") == "Paste:d"
}

test "a step that lost a document to new work is redone only once it's split" {
  var history = Edits.new()
  rename = record(edit history, "Rename:a1b1c1")
  record(edit history, "Type:b2")
  _ = undo_in(edit history, "a")
  record(edit history, "Nothing:")
  expect outline(history.redo_steps("a")) == "Rename:abc"
  record(edit history, "Edit:a2")
  expect history.plan_redo("a") is none
  expect history.redo_steps("b").map(step => step.label.value) == ["Rename", "Type"]
  blocked = redo_plan(history, "b")
  expect blocked.steps.map(step => step.action) == [rename]
  expect blocked.steps[0].documents.sorted() == ["b", "c"] and blocked.steps[0].forgotten == ["a"]
  expect history.redo(blocked, unreached) fails :must_split([rename])
  expect undo_in(edit history, "a") == "a=a2"
  expect history.redo(blocked, unreached) fails :must_split([rename])

  history.split(rename)
  expect redo_in(edit history, "b") == "b=b1"
  expect redo_in(edit history, "b") == "b=b2"
  expect redo_in(edit history, "c") == "c=c1"
  expect redo_in(edit history, "a") == "a=a2"
}

test "a redo is refused if it's stale, then if a step must be split, then if a document is closed" {
  var history = Edits.new()
  rename = record(edit history, "Rename:a1b1c1")
  _ = undo_in(edit history, "a")
  history.close("b")
  first = redo_plan(history, "a")
  before = history
  expect history.redo(first, unreached) fails :closed(["b"])
  expect history == before

  history.forget("c")
  expect history.redo(first, unreached) fails :stale
  expect history.redo(redo_plan(history, "a"), unreached) fails :must_split([rename])
  history.split(rename)
  expect redo_in(edit history, "a") == "a=a1"
  waiting = redo_plan(history, "b")
  expect history.redo(waiting, unreached) fails :closed(["b"])
  history.reopen("b")
  expect history.redo(waiting, handed_back) == "b=b1"
}

test "a plan to redo outlives work elsewhere, and runs once it's the right one again" {
  var history = history_of("Type:b1 Rename:a1b2 Paste:c1")
  _ = undo_in(edit history, "a")
  first = redo_plan(history, "a")
  expect outline(first.steps) == "Rename:ab"
  _ = undo_in(edit history, "c")
  _ = redo_in(edit history, "c")
  record(edit history, "Cut:d1")
  expect history.redo_refusal(first) is none

  _ = undo_in(edit history, "b")
  expect history.redo_refusal(first) == :stale and redo_planned(history, "a") == "Type:b Rename:ab"
  _ = redo_in(edit history, "b")
  expect history.redo(first, handed_back) == "a=a1 b=b2"
}

// test/wrong_plan.sh shows that neither plan can be given to the other's call.
test "a plan to undo runs again after a redo, whose own plan is then stale" {
  var history = history_of("Type:a1")
  first = plan(history, "a")
  history.undo(first, _ => {})
  second = redo_plan(history, "a")
  expect history.redo(second, handed_back) == "a=a1"
  expect history.redo(second, unreached) fails :stale
  expect history.undo(first, handed_back) == "a=a1"
}

data DiskFull {}

test "a plan whose function failed has still run, and runs again once its steps are redone" {
  var history = history_of("Rename:a1b1 Type:b2")
  first = plan(history, "a")
  expect history.undo(first, _ => { fail DiskFull {} }) fails DiskFull {}
  expect history.latest("a") is none and history.latest("b") is none
  expect history.refusal(first) == :stale
  expect redo_in(edit history, "b") == "a=a1 b=b1"
  expect redo_in(edit history, "b") == "b=b2"
  expect history.undo(first, handed_back) == "a=a1 b=b2,b1"
}

test "a split step's pieces are redone separately" {
  var history = Edits.new()
  history.split(record(edit history, "Format:b1a1"))
  record(edit history, "Rename:a2b2")
  for document in ["a", "a", "b"] { _ = undo_in(edit history, document) }
  expect redo_planned(history, "a") == "Format:a"
  expect redo_in(edit history, "a") == "a=a1"
  expect redo_planned(history, "a") == "Format:b Rename:ab"
  expect redo_in(edit history, "a") == "a=a2 b=b1,b2"
}

test "the steps that must be split are listed oldest first" {
  var history = Edits.new()
  actions = [record(edit history, "rename:bx"), record(edit history, "move:abx")]
  _ = undo_in(edit history, "x")
  _ = undo_in(edit history, "x")
  record(edit history, "type:x")
  expect history.redo_refusal(redo_plan(history, "a")) == :must_split(copy actions[..])
}

test "a plan to redo can't be edited to leave a step out, or to add one" {
  var history = history_of("type:b rename:ab paste:b")
  for _ in 0..3 { _ = undo_in(edit history, "b") }
  steps = history.redo_steps("b")
  edited = RedoPlan<Text> { document: "a", steps: steps[each(0, 1)..each(1, 3)] }
  expect history.redo(edited, unreached) fails :stale
}
