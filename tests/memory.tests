// A history should take memory in proportion to what it's given.
import tasks
import ./helpers { Edits, plan }

test "a label that lists thousands of files isn't kept once for each" {
  changes = List.filled_by(5_000, number => ("src/file{number}.py", "edit {number}"))
  label = "Rename in {changes.map(change => change.0).join(", ")}"
  undone_count = tasks.isolated(limits: tasks.Limits { memory: 16 << 20 }, () => {
    var history = Edits.new()
    history.record_shared(label, changes)
    history.undo(plan(history, "src/file0.py")).size
  })

  expect undone_count == changes.size
}
