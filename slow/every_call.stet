// Makes every call that the package has, with types of its own. importing.sh releases it from
// another project, and a release only checks the calls that its program makes, for that program's
// types. So a new pub function needs a call here.
import crossundo { History }

data File { folder: Text, number: u32 }

// A change that can't be copied or compared, and that holds others.
unique type Edit { opacity: F64, parts: List<Edit> = [] }

fn fade() -> Edit { Edit { opacity: 0.5, parts: [Edit { opacity: 1.0 }] } }

fn main() {
  sketch = File { folder: "drafts", number: 1 }
  poster = File { folder: "drafts", number: 2 }
  var history = History<File, Edit>.new()
  history.record_shared("Fade both", [(sketch, fade()), (poster, fade())])
  history.record("Fade again", sketch, fade())
  history.continue_step("Fade again", sketch, fade())

  history.close(sketch)
  if history.is_closed(sketch) { history.reopen(sketch) }
  history.forget(poster)
  while history.plan_undo(sketch) is some(plan) {
    step = history.latest(sketch) else return
    if history.refusal(plan) is some(refusal) and step.is_shared() {
      Console.print("{step.label}: {refusal}")
      history.split(step.action)
    } else {
      undone = history.undo(plan)
      Console.print("{step.label}: {undone.size} undone, {history.steps(sketch).size} left")
    }
  }

  while history.plan_redo(sketch) is some(plan) and history.redo_refusal(plan) is none {
    step = history.next_redo(sketch) else return
    redone = history.redo(plan)
    Console.print("{step.label}: {redone.size} redone, {history.redo_steps(sketch).size} left")
  }
}
