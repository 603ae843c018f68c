// A history should take memory in proportion to what it's given.
import tasks
import ./helpers { Edits, plan }

test "a label that lists thousands of files isn't kept once for each" {
  changes = List.filled_by(5_000, number => ("src/file{number}.py", "edit {number}"))
  label = "Rename in {changes.map(change => change.0).join(", ")}"
  undone_count = tasks.isolated(limits: tasks.Limits { memory: 16 << 20 }, () => {
    var history = Edits.new()
    history.record_shared(label, changes)
    history.undo(plan(history, "src/file0.py")).size
  })

  expect undone_count == changes.size
}

test "nor is it copied for each piece in a plan, once its step is split" {
  changes = List.filled_by(5_000, number => ("src/file{number}.py", "edit {number}"))
  label = "Rename in {changes.map(change => change.0).join(", ")}"
  step_count = tasks.isolated(limits: tasks.Limits { memory: 16 << 20 }, () => {
    var history = Edits.new()
    history.record_shared("Format", changes)
    history.split(history.record_shared(label, changes[1..]))
    approved = plan(history, "src/file0.py")
    _ = history.undo(approved)
    approved.steps.size
  })

  expect step_count == changes.size
}

// Anything that's kept once for each of something else needs far more than this allows.
test "memory follows the size of what's recorded, whichever parts of it are large" {
  (label, first_name, first_change) = (short_or_long(), short_or_long(), short_or_long())
  step_count = each(1, 10)
  document_count = each(2, 2_000)
  changes: List<(Text, Text)> =
    [(first_name, first_change)] + List.filled_by(document_count - 1, at => ("{at}", "{at}"))
  step_bytes = label.size + changes.sum(change => change.0.size + change.1.size + 100)

  limits = tasks.Limits { memory: (2 << 20) + 10 * step_count * step_bytes }
  undone = tasks.isolated(limits: limits, () => {
    var history = Edits.new()
    actions = List.filled_by(step_count, _ => history.record_shared(label, changes))
    history.close(first_name)
    history.forget(first_name)
    for action in actions { history.split(action) }
    history.record_shared(label, changes)
    history.undo(plan(history, first_name))
  })

  expect undone.size == document_count
}

fn short_or_long() -> Text { "x".repeat(each(1, 20_000)) }
