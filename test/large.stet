// Runs the shapes of history that a careless design would take quadratic time on, or overflow the
// stack on. Each takes a second or two, and would take far longer if it were quadratic.
import crossundo { Changes, History }

type Edits = History<Int, Int>

const size = 500_000

fn undo_in(edit history: Edits, document: Int) -> Changes<Int, Int> {
  history.undo(history.plan_undo(document) else panic("{document} has nothing to undo"))
}

fn values(changes: [Frozen<Int>]) -> List<Int> { changes.map(change => change.value) }

fn change_all(count: Int) -> List<(Int, Int)> { List.filled_by(count, document => (document, 0)) }

// Each undo has many newer steps in another document, which it shouldn't look at.
fn old_steps() -> Bool {
  var history = Edits.new()
  for document in 0..2 {
    for change in 0..size { history.record("type", document, change) }
  }

  for change in reverse 0..size {
    if values(undo_in(edit history, 0)[0]) != [change] { return false }
  }

  history.latest(0) is none and history.steps(1).size == size
}

// Each undo has many documents and shared steps around it, which it shouldn't look at.
fn many_pairs() -> Bool {
  var history = Edits.new()
  for pair in 0..size / 2 {
    history.record_shared("move", [(2 * pair, 0), (2 * pair + 1, 1)])
  }

  for pair in 0..size / 2 {
    if values(undo_in(edit history, 2 * pair)[2 * pair + 1]) != [1] { return false }
  }

  history.latest(size - 1) is none
}

// Each document shares a step with the next, so undoing the first forces them all.
fn long_chain() -> Bool {
  var history = Edits.new()
  for link in 0..size {
    history.record_shared("move", [(link, link), (link + 1, link)])
  }

  undone = undo_in(edit history, 0)
  undone.size == size + 1 and values(undone[7]) == [7, 6] and history.latest(size) is none
}

fn wide_step() -> Bool {
  var history = Edits.new()
  history.record_shared("rename", change_all(size))
  for document in 1..size { history.record("type", document, 1) }
  undone = undo_in(edit history, 0)
  undone.size == size and values(undone[0]) == [0] and values(undone[size - 1]) == [1, 0]
}

// All but one of the plan's steps have the same action.
fn many_pieces() -> Bool {
  var history = Edits.new()
  history.record_shared("rename", change_all(size))
  history.split(history.record_shared("move", change_all(size)[1..]))
  plan = history.plan_undo(0) else return false
  plan.steps.size == size and history.undo(plan).size == size
}

fn wide_step_closed_and_forgotten() -> Bool {
  var history = Edits.new()
  rename = history.record_shared("rename", change_all(size))
  for document in 1..size { history.close(document) }
  plan = history.plan_undo(0) else return false
  some(:closed(closed)) = history.refusal(plan) else return false
  for document in closed { history.forget(document) }
  history.split(rename)
  closed.size == size - 1 and undo_in(edit history, 0).keys() == [0]
}

fn report(name: Str, start: MonotonicTime, is_right: Bool) {
  if not is_right { panic("wrong answer for {name}") }
  Console.print("{name}: {(Clock.monotonic() - start).ms()} ms")
}

fn main() {
  report("old steps", Clock.monotonic(), old_steps())
  report("many pairs", Clock.monotonic(), many_pairs())
  report("long chain", Clock.monotonic(), long_chain())
  report("wide step", Clock.monotonic(), wide_step())
  report("many pieces", Clock.monotonic(), many_pieces())
  report("closed and forgotten", Clock.monotonic(), wide_step_closed_and_forgotten())
}
