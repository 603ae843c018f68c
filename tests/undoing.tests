import crossundo { Plan }
import ./helpers/edits {
  Edits, handed_back, history_of, outline, plan, planned, record, undo_in, unreached,
}

test "a document's steps come back in reverse order" {
  var history = history_of("one:a other:b two:a")
  expect undo_in(edit history, "a") == "a=two"
  expect undo_in(edit history, "a") == "a=one"
  expect history.plan_undo("a") is none
  expect outline(history.steps("b")) == "other:b"
}

test "a shared step is undone in all its documents, after the steps in its way" {
  var history = history_of("kept:b rename:ab kept:c move:bc type:c")
  expect undo_in(edit history, "a") == "a=rename b=move,rename c=type,move"
  expect outline(history.steps("b")) == "kept:b" and outline(history.steps("c")) == "kept:c"
}

test "the changes within a step are reversed too" {
  var history = Edits.new()
  history.record_shared("rename", [("a", "1"), ("b", "2"), ("a", "3"), ("b", "4")])
  history.record("type", "b", "5")
  expect undo_in(edit history, "a") == "a=3,1 b=5,4,2"
}

test "a plan is refused if a new step would be undone with it" {
  var history = history_of("rename:ab")
  approved = plan(history, "a")
  record(edit history, "type:{each("a", "b", "bc")}")
  before = history
  expect history.undo(approved, unreached) fails :stale
  expect history == before
}

test "a plan outlives work in other documents" {
  var history = history_of("rename:ab type:d")
  approved = plan(history, "a")
  record(edit history, "type:c")
  expect undo_in(edit history, "d") == "d=type"
  expect history.undo(approved, handed_back) == "a=rename b=rename"
}

type Work = record | share | undo | split | close | forget

// Plans are compared in order, so nothing elsewhere may reorder a step's documents or its pieces.
test "a plan with wide and split steps outlives any work in other documents" {
  var history = history_of("first:x second:y")
  older = record(edit history, "older:xdcba")
  record(edit history, "rename:acbd")
  history.split(record(edit history, "move:dxbc"))
  record(edit history, "extract:cdb")
  approved = plan(history, "a")
  for _ in 0..2 {
    match each(Work.all) {
      :record => history.record("type", "z", "type")
      :share => record(edit history, "inline:yxz")
      :undo => if history.plan_undo("y") is some(other) {
        history.undo(other, _ => {})
      }
      :split => history.split(older) catch _ {}
      :close => history.close("z")
      :forget => history.forget(each("x", "y"))
    }

    expect history.plan_undo("a") == approved
  }

  expect history.undo(approved, handed_back)
    == "a=rename b=extract,move,rename c=extract,move,rename d=extract,move,rename"
}

test "a plan can't be used twice, even on a step that looks the same" {
  var history = history_of("type:a type:a")
  approved = plan(history, "a")
  history.undo(approved, _ => {})
  expect history.undo(approved, unreached) fails :stale
  record(edit history, "type:a")
  expect history.undo(approved, unreached) fails :stale
}

test "of two overlapping plans that await approval, only the first to be approved runs" {
  var history = history_of("rename:ab move:bc")
  plans = [plan(history, "a"), plan(history, "c")]
  first = each(0, 1)
  history.undo(plans[first], _ => {})
  expect history.undo(plans[1 - first], unreached) fails :stale
}

test "a plan can't be edited to leave a step out" {
  var history = history_of("rename:ab type:b")
  steps = plan(history, "a").steps
  expect history.undo(
    Plan<Text> { document: "a", steps: steps[each(1, 2)..] },
    unreached,
  ) fails :stale
  expect planned(history, "a") == "type:b rename:ab"
}

test "a plan can't be edited to show the user something else" {
  var history = history_of("rename:ab type:b")
  var edited = plan(history, "a")
  match each(0..4) {
    0 => edited.steps[1].label = Frozen.of("format")
    1 => edited.steps[1].documents = ["a"]
    2 => edited.steps.reverse()
    else => edited.steps.insert(0, edited.steps[0])
  }

  expect history.undo(edited, unreached) fails :stale
}
