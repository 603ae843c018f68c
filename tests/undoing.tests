import crossundo { History, Plan }
import ./helpers { Edits, act, history_of, outline, plan, planned, reverted, undo_in }

test "a document's steps come back in reverse order" {
  var history = history_of("one:a other:b two:a")
  expect undo_in(edit history, "a") == "a=two"
  expect undo_in(edit history, "a") == "a=one"
  expect history.plan_undo("a") is none
  expect outline(history.steps("b")) == "other:b"
}

test "a shared step is undone in all its documents, after the steps in its way" {
  var history = history_of("kept:b rename:ab kept:c move:bc type:c")
  expect undo_in(edit history, "a") == "a=rename b=move,rename c=type,move"
  expect outline(history.steps("b")) == "kept:b" and outline(history.steps("c")) == "kept:c"
}

test "the changes within a step are reversed too" {
  var history = Edits.new()
  history.record_shared("rename", [("a", "1"), ("b", "2"), ("a", "3"), ("b", "4")])
  history.record("type", "b", "5")
  expect undo_in(edit history, "a") == "a=3,1 b=5,4,2"
}

test "a plan is refused if a new step would be undone with it" {
  var history = history_of("rename:ab")
  approved = plan(history, "a")
  act(edit history, "type", each("a", "b", "bc"))
  before = history
  expect history.undo(approved) fails :stale
  expect history == before
}

test "a plan outlives work in other documents" {
  var history = history_of("rename:ab type:d")
  approved = plan(history, "a")
  act(edit history, "type", "c")
  expect undo_in(edit history, "d") == "d=type"
  expect reverted(history.undo(approved)) == "a=rename b=rename"
}

test "a plan can't be used twice, even on a step that looks the same" {
  var history = history_of("type:a type:a")
  approved = plan(history, "a")
  _ = history.undo(approved)
  expect history.undo(approved) fails :stale
  act(edit history, "type", "a")
  expect history.undo(approved) fails :stale
}

test "of two overlapping plans that await approval, only the first to be approved runs" {
  var history = history_of("rename:ab move:bc")
  plans = [plan(history, "a"), plan(history, "c")]
  first = each(0, 1)
  _ = history.undo(plans[first])
  expect history.undo(plans[1 - first]) fails :stale
}

test "a plan can't be edited to leave a step out" {
  var history = history_of("rename:ab type:b")
  steps = plan(history, "a").steps
  expect history.undo(Plan<Text> { document: "a", steps: steps[each(1, 2)..] }) fails :stale
  expect planned(history, "a") == "type:b rename:ab"
}

unique type Snapshot { size: Int }

test "a change needn't be something that can be copied" {
  var history = History<Int, Snapshot>.new()
  history.record("fill", 7, Snapshot { size: 3 })
  expect history.undo(try history.plan_undo(7))[7][0].size == 3
}
