// Makes every call that the package has, with whatever types it's given. A release or a proof only
// covers the calls that its program makes, so a new pub function needs a call here.
import crossundo { Changes, History, Refusal }

const right_answers = """
  ids 1 1 2
  undo a: 3; b: 4
  redo refused: must_split([2])
  redo Rename, the next of 1
  redo b: 4
  undo refused: b is closed
  undo Edit, the latest of 2
  undo a: 5
  undo a: 2 1
  redo a: 1 2
  """

// Panics unless each call gives the right answer. `make` returns a change that stands for a number
// from 1 to 5, and `number_of` reads that back.
pub fn check<Doc: Key + Copy + Owned, Change: Owned, E>(
  a: Doc,
  b: Doc,
  make: fn(Int) -> Change fails E,
  number_of: fn(Change) -> Int fails E,
) fails E {
  var history = History<Doc, Change>.new(), said = List<Text>()
  typing = history.record("Type", a, make(1))
  joined = history.continue_step("Type", a, make(2))
  rename = history.record_shared("Rename", [(a, make(3)), (b, make(4))])
  said.push("ids {Int(typing)} {Int(joined)} {Int(rename)}")
  said.push(undo_in(edit history, b, a, number_of))

  history.record("Edit", a, make(5))
  blocked = history.plan_redo(b) else panic("b has Rename to redo")
  if history.redo_refusal(blocked) is some(:must_split(actions)) {
    said.push("redo refused: must_split({actions.map(action => Int(action))})")
  }

  history.split(rename) catch _ { panic("Rename is shared") }
  if history.next_redo(b) is some(step) and not step.is_shared() {
    said.push("redo {step.label}, the next of {history.redo_steps(b).size}")
  }

  said.push(redo_in(edit history, b, a, number_of))
  history.close(b)
  waiting = history.plan_undo(b) else panic("b has Rename to undo")
  if history.is_closed(b) and history.refusal(waiting) is some(:closed([only])) and only == b {
    said.push("undo refused: b is closed")
  }

  history.reopen(b)
  history.forget(b)
  if history.latest(a) is some(step) {
    said.push("undo {step.label}, the latest of {history.steps(a).size}")
  }

  for _ in 0..2 { said.push(undo_in(edit history, a, a, number_of)) }
  said.push(redo_in(edit history, a, a, number_of))
  if said.join("\n") != right_answers { panic("wrong answers:\n{said.join("\n")}") }
}

fn undo_in<Doc: Key + Copy + Owned, Change: Owned, E>(
  edit history: History<Doc, Change>,
  document: Doc,
  a: Doc,
  number_of: fn(Change) -> Int fails E,
) -> Text fails E {
  plan = history.plan_undo(document) else return "nothing to undo"
  history.undo(plan, undone => "undo {outline(undone, a, number_of)}") catch Refusal(_) {
    "refused"
  }
}

fn redo_in<Doc: Key + Copy + Owned, Change: Owned, E>(
  edit history: History<Doc, Change>,
  document: Doc,
  a: Doc,
  number_of: fn(Change) -> Int fails E,
) -> Text fails E {
  plan = history.plan_redo(document) else return "nothing to redo"
  history.redo(plan, redone => "redo {outline(redone, a, number_of)}") catch Refusal(_) {
    "refused"
  }
}

// Writes changes as "a: 2 1; b: 4".
fn outline<Doc: Key + Copy + Owned, Change: Owned, E>(
  changes: Changes<Doc, Change>,
  a: Doc,
  number_of: fn(Change) -> Int fails E,
) -> Text fails E {
  var lines = List<Text>()
  for document, passed in changes {
    numbers = passed.map(change => "{number_of(change)}")
    lines.push("{if document == a { "a" } else { "b" }}: {numbers.join(" ")}")
  }

  lines.sorted().join("; ")
}
