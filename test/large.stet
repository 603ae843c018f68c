// Runs the shapes of history that a careless design would take quadratic time on, or overflow the
// stack on. Each takes a second or two, and would take far longer if it were quadratic.
import crossundo { Changes, History }
import tasks

type Numbered = History<Int, Int>

const size = 500_000

fn undo_in(edit history: Numbered, document: Int) -> Map<Int, List<Int>> {
  history.undo(history.plan_undo(document) else panic("{document} has nothing to undo"), copied)
}

fn redo_in(edit history: Numbered, document: Int) -> Map<Int, List<Int>> {
  history.redo(history.plan_redo(document) else panic("{document} has nothing to redo"), copied)
}

fn copied(changes: Changes<Int, Int>) -> Map<Int, List<Int>> {
  Map.of_pairs(changes.map((document, passed) => (document, passed.map(change => Int(change)))))
}

fn change_all(count: Int) -> List<(Int, Int)> { List.filled_by(count, document => (document, 0)) }

// Each undo has many newer steps in another document, which it shouldn't look at.
fn old_steps() -> Bool {
  var history = Numbered.new()
  for document in 0..2 {
    for change in 0..size { history.record("type", document, change) }
  }

  for change in reverse 0..size {
    if undo_in(edit history, 0)[0] != [change] { return false }
  }

  history.latest(0) is none and history.steps(1).size == size
}

// Each undo has many documents and shared steps around it, which it shouldn't look at.
fn many_pairs() -> Bool {
  var history = Numbered.new()
  for pair in 0..size / 2 {
    history.record_shared("move", [(2 * pair, 0), (2 * pair + 1, 1)])
  }

  for pair in 0..size / 2 {
    if undo_in(edit history, 2 * pair)[2 * pair + 1] != [1] { return false }
  }

  history.latest(size - 1) is none
}

// Each document shares a step with the next, so undoing the first forces them all.
fn long_chain() -> Bool {
  var history = Numbered.new()
  for link in 0..size {
    history.record_shared("move", [(link, link), (link + 1, link)])
  }

  undone = undo_in(edit history, 0)
  undone.size == size + 1 and undone[7] == [7, 6] and history.latest(size) is none
}

fn wide_step() -> Bool {
  var history = Numbered.new()
  history.record_shared("rename", change_all(size))
  for document in 1..size { history.record("type", document, 1) }
  undone = undo_in(edit history, 0)
  undone.size == size and undone[0] == [0] and undone[size - 1] == [1, 0]
}

// All but one of the plan's steps have the same action.
fn many_pieces() -> Bool {
  var history = Numbered.new()
  history.record_shared("rename", change_all(size))
  history.split(history.record_shared("move", change_all(size)[1..]))
  plan = history.plan_undo(0) else return false
  plan.steps.size == size and history.undo(plan, undone => undone.size) == size
}

fn wide_step_closed_and_forgotten() -> Bool {
  var history = Numbered.new()
  rename = history.record_shared("rename", change_all(size))
  for document in 1..size { history.close(document) }
  plan = history.plan_undo(0) else return false
  some(:closed(closed)) = history.refusal(plan) else return false
  for document in closed { history.forget(document) }
  history.split(rename)
  closed.size == size - 1 and undo_in(edit history, 0).keys() == [0]
}

// Redoing the last step of the chain forces them all, and leaves each document as it was.
fn long_chain_redone() -> Bool {
  var history = Numbered.new()
  for link in 1..=size {
    history.record_shared("move", [(link, link), (link + 1, link)])
  }

  before = List.filled_by(size + 2, document => history.steps(document))
  _ = undo_in(edit history, 1)
  plan = history.plan_redo(size + 1) else return false
  if plan.steps.map(step => Int(step.action)) != List.filled_by(size, at => at + 1) { return false }
  redone = history.redo(plan, copied)
  for document, steps in before {
    if history.steps(document) != steps or history.next_redo(document) is not none { return false }
  }

  redone.size == size + 1 and redone[7] == [6, 7]
}

// Each redo has many steps before and after it, which it shouldn't look at.
fn one_by_one() -> Bool {
  var history = Numbered.new()
  for change in 0..size { history.record_shared("move", [(0, change), (1, change)]) }
  for _ in 0..size { _ = undo_in(edit history, 0) }
  for change in 0..size {
    if redo_in(edit history, 1)[0] != [change] { return false }
  }

  history.next_redo(0) is none
}

// Each recording drops one step, and shouldn't pay for the many that stay.
fn many_drops() -> Bool {
  var history = Numbered.new()
  for change in 0..size {
    history.record("type", 0, change)
    history.record_shared("move", [(0, change), (1, change)])
    _ = undo_in(edit history, 0)
  }

  history.steps(0).size == size and history.redo_steps(1).size == 1
}

// A wide step is redone whole, and then loses all but one of its documents to new work.
fn wide_step_dropped() -> Bool {
  var history = Numbered.new()
  rename = history.record_shared("rename", change_all(size))
  _ = undo_in(edit history, 0)
  if redo_in(edit history, 1).size != size { return false }
  _ = undo_in(edit history, 0)
  for document in 1..size { history.record("type", document, 1) }
  if history.next_redo(0)?.forgotten.size != size - 1 { return false }
  history.split(rename)
  redo_in(edit history, 0).keys() == [0]
}

// Each change joins a step that's already long, which it shouldn't copy or look through.
fn long_run() -> Bool {
  var history = Numbered.new()
  for change in 0..2 * size {
    if Int(history.continue_step("Type", 0, change)) != 1 { return false }
  }

  if history.steps(0).size != 1 { return false }
  typed = List.filled_by(2 * size, change => change)
  undo_in(edit history, 0)[0] == typed.reversed() and redo_in(edit history, 0)[0] == typed
}

// An editor may plan again after each keystroke, which shouldn't pay for the length of the run.
fn long_run_planned() -> Bool {
  var history = Numbered.new()
  history.record_shared("rename", change_all(2))
  for change in 0..size {
    plan = history.plan_undo(0) else return false
    history.continue_step("Type", 1, change)
    if history.refusal(plan) != :stale { return false }
  }

  undo_in(edit history, 0)[1].size == size + 1
}

// Planning again for each question would take most of an hour.
const question_count = 200_000

// A small plan waits while more and more steps get in its way, and runs once they're undone.
fn stale_undo() -> Bool {
  var history = Numbered.new()
  history.record_shared("Rename", [(0, 1), (1, 2)])
  plan = history.plan_undo(0) else return false
  for change in 0..question_count {
    history.record("Type", 1, change)
    is_stale = history.undo(plan, _ => false) catch :stale { true }
    if not is_stale or history.refusal(plan) != :stale { return false }
  }

  for _ in 0..question_count { _ = undo_in(edit history, 1) }
  history.undo(plan, undone => undone.size == 2 and undone[0][..] == [1] and undone[1][..] == [2])
}

fn stale_redo() -> Bool {
  var history = Numbered.new()
  for change in 0..question_count { history.record("Type", 1, change) }
  history.record_shared("Rename", [(0, 1), (1, 2)])
  _ = undo_in(edit history, 0)
  plan = history.plan_redo(0) else return false
  if plan.steps.size != 1 { return false }
  for _ in 0..question_count {
    _ = undo_in(edit history, 1)
    is_stale = history.redo(plan, _ => false) catch :stale { true }
    if not is_stale or history.redo_refusal(plan) != :stale { return false }
  }

  for _ in 0..question_count { _ = redo_in(edit history, 1) }
  history.redo(plan, redone => redone.size == 2 and redone[0][..] == [1] and redone[1][..] == [2])
}

// Runs a shape, and prints how long it took. The limit ends one that has become quadratic.
fn run<E: Copy>(name: Str, shape: concurrent fn() -> Bool fails E) {
  start = Clock.monotonic()
  is_right = tasks.isolated(limits: tasks.Limits { cpu: :total(20s) }, shape)
  if not is_right { panic("wrong answer for {name}") }
  Console.print("{name}: {(Clock.monotonic() - start).ms()} ms")
}

fn main() {
  run("old steps", old_steps)
  run("many pairs", many_pairs)
  run("long chain", long_chain)
  run("wide step", wide_step)
  run("many pieces", many_pieces)
  run("closed and forgotten", wide_step_closed_and_forgotten)
  run("long chain redone", long_chain_redone)
  run("one by one", one_by_one)
  run("many drops", many_drops)
  run("wide step dropped", wide_step_dropped)
  run("long run", long_run)
  run("long run planned", long_run_planned)
  run("stale undo", stale_undo)
  run("stale redo", stale_redo)
}
