// A history should take memory in proportion to what it's given.
import tasks
import ./helpers/edits { Edits, plan, redo_plan }

test "a label that lists thousands of files isn't kept once for each" {
  changes = List.filled_by(5_000, number => ("src/file{number}.py", "edit {number}"))
  label = "Rename in {changes.map(change => change.0).join(", ")}"
  undone_count = tasks.isolated(limits: tasks.Limits { memory: 16 << 20 }, () => {
    var history = Edits.new()
    history.record_shared(label, changes)
    history.undo(plan(history, "src/file0.py"), undone => undone.size)
  })

  expect undone_count == changes.size
}

test "nor is it copied for each piece in a plan, once its step is split" {
  changes = List.filled_by(5_000, number => ("src/file{number}.py", "edit {number}"))
  label = "Rename in {changes.map(change => change.0).join(", ")}"
  step_count = tasks.isolated(limits: tasks.Limits { memory: 16 << 20 }, () => {
    var history = Edits.new()
    history.record_shared("Format", changes)
    history.split(history.record_shared(label, changes[1..]))
    approved = plan(history, "src/file0.py")
    history.undo(approved, _ => {})
    approved.steps.size
  })

  expect step_count == changes.size
}

test "memory follows the size of what's recorded, whichever parts of it are large" {
  (label, changes) = any_action()
  step_count = each(1, 10)
  first_name = changes[0].0
  undone_count = tasks.isolated(limits: limits_for(step_count, label, changes), () => {
    var history = Edits.new()
    actions = List.filled_by(step_count, _ => history.record_shared(label, changes))
    history.close(first_name)
    history.forget(first_name)
    for action in actions { history.split(action) }
    history.record_shared(label, changes)
    history.undo(plan(history, first_name), undone => undone.size)
  })

  expect undone_count == changes.size
}

test "so does the memory that it takes to plan and undo all of it, split or not" {
  (label, changes) = any_action()
  step_count = each(1, 10)
  is_split = each(false, true)
  undone_count = tasks.isolated(limits: limits_for(step_count + 1, label, changes), () => {
    var history = Edits.new()
    history.record_shared(label, changes + [("start", "start")])
    for _ in 0..step_count {
      action = history.record_shared(label, changes)
      if is_split { history.split(action) }
    }

    history.undo(plan(history, "start"), undone => undone.values().sum(list => list.size))
  })

  expect undone_count == (step_count + 1) * changes.size + 1
}

test "undoing and redoing again and again takes no more memory" {
  (label, changes) = any_action()
  first_name = changes[0].0
  redone = tasks.isolated(limits: limits_for(2, label, changes), () => {
    var history = Edits.new(), redone = 0
    history.record_shared(label, changes)
    for _ in 0..30 {
      history.undo(plan(history, first_name), _ => {})
      redone += history.redo(redo_plan(history, first_name), applied => applied.size)
    }

    redone
  })

  expect redone == 30 * changes.size
}

// Returns a label and changes, in every mix of small and large parts.
fn any_action() -> (Text, List<(Text, Text)>) {
  (label, first_name, first_change) = (short_or_long(), short_or_long(), short_or_long())
  document_count = each(2, 2_000)
  others = List.filled_by(document_count - 1, at => ("{at}", "{at}"))
  (label, [(first_name, first_change)] + others)
}

fn short_or_long() -> Text { "x".repeat(each(1, 20_000)) }

// Anything that's kept once for each of something else needs far more than this allows.
fn limits_for(step_count: Int, label: Str, changes: [(Text, Text)]) -> tasks.Limits {
  step_bytes = label.size + changes.sum(change => change.0.size + change.1.size + 100)
  tasks.Limits { memory: (2 << 20) + 10 * step_count * step_bytes }
}
