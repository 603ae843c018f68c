// A small editor that uses the package. It renames a function across three files, carries on
// typing, and then undoes and redoes the rename from one of them.
import crossundo { ActionId, History, Refusal, Step }

// A change is a file's whole text, before and after.
data Edit { before: Text, after: Text }

// Files are named by their paths.
type Editor { files: Map<Text, Text>, history: History<Text, Edit> = History.new() }

// Records each keystroke as it happens. The first comes after a pause, so it starts a step, and the
// rest join that.
fn Editor.type_run(edit self, label: Str, path: Str, keys: Str) {
  for at, key in keys.char_list() {
    change = @write(path, "{@files[path]}{key}")
    if at == 0 {
      @history.record(label, path, change)
    } else {
      @history.continue_step(label, path, change)
    }
  }
}

fn Editor.rename(edit self, old_name: Str, new_name: Str) -> ignorable ActionId {
  var changes = List<(Text, Edit)>()
  for path in @files.keys() {
    if not @files[path].contains(old_name) { continue }
    changes.push((path, @write(path, @files[path].replace(old_name, new_name))))
  }

  @history.record_shared("Rename {old_name} to {new_name}", changes)
}

fn Editor.write(edit self, path: Str, take after: Text) -> Edit {
  Edit { before: replace(edit @files[path], after), after }
}

fn Editor.undo(edit self, path: Str) {
  plan = @history.plan_undo(path) else return
  if not is_approved("Undo in {path} would revert:", plan.steps) { return }

  // The history may have changed while the user was deciding, so this can always be refused.
  @history.undo(plan, undone => {
    for changed, changes in undone {
      for change in changes { @files[changed] = change.before }
    }
  }) catch refusal {
    explain(refusal)
  }
}

fn Editor.redo(edit self, path: Str) {
  plan = @history.plan_redo(path) else return
  if not is_approved("Redo in {path} would bring back:", plan.steps) { return }

  @history.redo(plan, redone => {
    for changed, changes in redone {
      for change in changes { @files[changed] = change.after }
    }
  }) catch refusal {
    explain(refusal)
  }
}

// A real editor would wait for an answer here. A local step needs no question.
fn is_approved(question: Str, steps: [Step<Text>]) -> Bool {
  if not steps.any(step => step.is_shared()) { return true }
  Console.print(question)
  for step in steps {
    Console.print("  {step.label} ({step.documents.join(", ")})")
  }

  true
}

fn explain(refusal: Refusal<Text>) {
  match refusal {
    :stale => Console.print("  Refused, since more has been edited. Ask again.")
    :must_split(_) => Console.print("  Refused, since a step has lost a file. Split it first.")
    :closed(paths) => Console.print("  Refused until you reopen {paths.join(" and ")}.")
  }
}

fn Editor.show(self, title: Str) {
  Console.print(title)
  for path, text in @files { Console.print("  {path.pad_end(9)} {text}") }
}

fn main() {
  var editor = Editor {
    files: Map.of_pairs([
      ("shape.py", "def area(): ..."),
      ("main.py", "print(area())"),
      ("test.py", "assert area()"),
      ("todo.txt", "tidy up"),
    ]),
  }

  editor.rename("area", "size")
  editor.type_run("Type a comment", "main.py", "  # in cm")
  editor.type_run("Add a task", "todo.txt", ", ship")
  editor.type_run("Add a task", "todo.txt", ", relax")
  editor.show("After a rename and three runs of typing:")

  // One undo takes back a whole run, and stops at the pause before it.
  editor.undo("todo.txt")
  editor.history.close("test.py")
  editor.show("After undoing the last run:")

  // The comment is in the rename's way, but the task isn't.
  editor.undo("shape.py")
  editor.history.reopen("test.py")
  editor.undo("shape.py")
  editor.show("After reopening test.py and undoing:")

  editor.history.split(editor.rename("area", "extent"))
  editor.undo("test.py")
  editor.show("After another rename was split, and undone in one file:")

  editor.redo("test.py")
  editor.rename("extent", "span")
  editor.type_run("Type a comment", "main.py", "  # in mm")
  editor.undo("shape.py")

  // The rename comes back in every file, but the comment waits for a redo of its own.
  editor.redo("shape.py")
  editor.show("After a third rename was undone with a comment, and redone:")
  editor.redo("main.py")
  editor.show("After redoing the comment:")
}
