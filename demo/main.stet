// A small editor that uses the package. It renames a function across three files, carries on
// working, and then undoes the rename from one of them.
import crossundo { ActionId, History, Plan }

// Files are named by their paths, and a change is the text that the file had before.
type Editor { files: Map<Text, Text>, history: History<Text, Text> = History.new() }

fn Editor.append(edit self, label: Str, path: Str, text: Str) {
  @history.record(label, path, @files[path])
  @files[path].add(text)
}

fn Editor.rename(edit self, old_name: Str, new_name: Str) -> ignorable ActionId {
  var changes = List<(Text, Text)>()
  for path in @files.keys() {
    if not @files[path].contains(old_name) { continue }
    changes.push((path, @files[path]))
    @files[path] = @files[path].replace(old_name, new_name)
  }

  @history.record_shared("Rename {old_name} to {new_name}", changes)
}

fn Editor.undo(edit self, path: Str) {
  plan = @history.plan_undo(path) else return
  if plan.steps.any(step => step.is_shared()) and not is_approved(plan) { return }

  // The history may have changed while the user was deciding, so this can always be refused.
  undone = @history.undo(plan) catch refusal {
    match refusal {
      :stale => Console.print("  Refused, since more has been edited. Ask again.")
      :must_split(_) => Console.print("  Refused, since a file is gone. Split the step first.")
      :closed(paths) => Console.print("  Refused until you reopen {paths.join(" and ")}.")
    }

    return
  }

  for changed, texts in undone {
    for text in texts { @files[changed] = text.value }
  }
}

// A real editor would wait for an answer here.
fn is_approved(plan: Plan<Text>) -> Bool {
  Console.print("Undo in {plan.document} would revert:")
  for step in plan.steps {
    Console.print("  {step.label} ({step.documents.join(", ")})")
  }

  true
}

fn Editor.show(self, title: Str) {
  Console.print(title)
  for path, text in @files { Console.print("  {path.pad_end(9)} {text}") }
}

fn main() {
  var editor = Editor {
    files: Map.of_pairs([
      ("shape.py", "def area(): ..."),
      ("main.py", "print(area())"),
      ("test.py", "assert area()"),
      ("todo.txt", "tidy up"),
    ]),
  }

  editor.rename("area", "size")
  editor.append("Type a comment", "main.py", "  # in cm")
  editor.append("Add a task", "todo.txt", ", ship")
  editor.history.close("test.py")
  editor.show("After a rename and two edits:")

  // The comment is in the rename's way, but the task isn't.
  editor.undo("shape.py")
  editor.history.reopen("test.py")
  editor.undo("shape.py")
  editor.show("After reopening test.py and undoing:")

  editor.history.split(editor.rename("area", "extent"))
  editor.undo("test.py")
  editor.show("After another rename was split, and undone in one file:")
}
