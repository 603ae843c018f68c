// Rules about several calls, as functions that make them. They're only here for their claims.

part of crossundo

// Any call that changes a history. A new one needs a case here, or the claims won't cover it.
type Work =
  | record(Text, Int, Int)
  | record_shared(Text, List<(Int, Int)>)
  | continue_step(Text, Int, Int)
  | undo(Plan<Int>)
  | redo(RedoPlan<Int>)
  | split(ActionId)
  | close(Int)
  | reopen(Int)
  | forget(Int)

// The work changes none of these steps, and none of their documents' histories.
spec fn is_unrelated(work: Work, steps: [Step<Int>]) -> Bool {
  match work {
    :record(_, document, _) | :continue_step(_, document, _) | :forget(document) =>
      not touches(steps, document)
    :record_shared(_, changes) => every made in changes { not touches(steps, made.0) }
    :undo(other) => are_apart(other.steps, steps)
    :redo(other) => are_apart(other.steps, steps)
    :split(action) => every step in steps { step.action != action }
    :close(_) | :reopen(_) => true
  }
}

spec fn are_apart(one: [Step<Int>], other: [Step<Int>]) -> Bool {
  every document: Int { not (touches(one, document) and touches(other, document)) }
}

// Unrelated work leaves a plan exactly as it was, so no amount of it makes the plan stale.
fn is_stale_after(edit history: History<Int, Int>, plan: Plan<Int>, work: Work) -> Bool {
  claim if (old history).plan_undo(plan.document) == plan and is_unrelated(work, plan.steps) {
    not result and history.plan_undo(plan.document) == plan
  }

  // But a change that joins one of its steps wasn't approved, so that does.
  claim if work is :continue_step(label, document, _)
      and (old history).is_joinable(label, document)
      and (old history).lists(plan.steps, document, (old history).next(:undo, document)) {
    result
  }

  if history.refusal(plan) is some(:stale) { return true }
  perform_beside(edit history, work, :undo, plan.document, plan.steps)
  history.refusal(plan) is some(:stale)
}

fn is_redo_stale_after(edit history: History<Int, Int>, plan: RedoPlan<Int>, work: Work) -> Bool {
  claim if (old history).plan_redo(plan.document) == plan and is_unrelated(work, plan.steps) {
    not result and history.plan_redo(plan.document) == plan
  }

  if history.redo_refusal(plan) is some(:stale) { return true }
  perform_beside(edit history, work, :redo, plan.document, plan.steps)
  history.redo_refusal(plan) is some(:stale)
}

// Does the work while a plan of either kind is waiting.
fn perform_beside(
  edit history: History<Int, Int>,
  work: Work,
  direction: Direction,
  document: Int,
  steps: [Step<Int>],
) {
  proved require history.has_next(direction, document),
    history.is_plan_for(direction, document, steps)
  claim if is_unrelated(work, steps) {
    history.has_next(direction, document)
      and identical(history.steps_for(direction, document)[..], steps)
  }

  spec before = history
  cut = history.cut_for(direction, document)  // Only the proof uses the cuts and the new steps.
  proof request_is_touched(history, direction, document, steps)
  perform_around(edit history, work, direction, document, steps)
  next = if direction is :undo { history.latest(document) } else { history.next_redo(document) }
  if next is none { return }
  cut_now = history.cut_for(direction, document)
  now = history.steps_for(direction, document)
  prove if is_unrelated(work, steps) { identical(now[..], steps) } by {
    plan_is_kept(before, history, direction, document, steps, now, cut, cut_now)
  }
}

// Unrelated work leaves these steps, and their documents, as they were.
fn perform_around(
  edit history: History<Int, Int>,
  work: Work,
  direction: Direction,
  requested: Int,
  steps: [Step<Int>],
) {
  proved require every step in steps { history.is_forced_step(direction, requested, step) }
  claim if is_unrelated(work, steps) { is_kept(old history, history, steps) }

  prove every step in steps {
    every document in step.documents { touches(steps, document) }
  }

  prove if work is :record_shared(_, changes) and is_unrelated(work, steps) {
    every step in steps {
      every document in step.documents { not is_changed(changes, document) }
    }
  }

  prove every step in steps { step.action < history.next_action }
  prove every step in steps {
    if history.links.get(step.action) is some(link) {
      every document, _ in link.positions { touches(steps, document) }
    }
  }

  spec before = history
  perform(edit history, work)
  prove if is_unrelated(work, steps) { is_kept(before, history, steps) } by {
    if work is :record_shared(_, changes) {
      prove every document: Int {
        is_changed(changes, document)
          or (identical(history.stack(document), before.stack(document))
            and history.cursor(document) == before.cursor(document))
      }
    }

    if work is not :split(_) { links_are_kept(before, history, steps) }
  }
}

// Whether the user has given up the change at this position, by doing this work.
spec fn gives_up(history: History<Int, Int>, work: Work, document: Int, at: Int) -> Bool {
  match work {
    :forget(other) => other == document
    :record(_, other, _) | :continue_step(_, other, _) =>
      other == document and at >= history.cursor(document)
    :record_shared(_, changes) => at >= history.cursor(document)
      and any made in changes { made.0 == document }
    else => false
  }
}

// Whether this work may turn the entry at this position into `now`. It has to be left as it is,
// unless it's a local step that's done, and is continued in its own document under its own label.
spec fn survives(
  history: History<Int, Int>,
  work: Work,
  document: Int,
  at: Int,
  now: Entry<Int>?,
) -> Bool {
  was = history.stack(document).get(at) else return false
  entry = now else return false
  identical(entry, was)
    or (work is :continue_step(label, other, change)
      and other == document
      and was.label == label
      and not history.links.has(was.action)
      and at < history.cursor(document)
      and is_joined(was, entry, change))
}

// The harm that no call may do.
fn perform_harmlessly(edit history: History<Int, Int>, work: Work) {
  spec before = old history

  // No change is lost, unless it was given up, and none joins the wrong step.
  claim every document: Int {
    every at in 0..before.stack(document).size {
      gives_up(before, work, document, at)
        or survives(before, work, document, at, history.stack(document).get(at))
    }
  }

  // What's beneath a change never changes. A redo applies a change just when all of that is done,
  // so it lands on exactly what it was first made on.
  claim every document: Int {
    every at, entry in history.stack(document) {
      if entry.action < before.next_action {
        survives(before, work, document, at, entry) and every under in 0..at {
          identical(history.stack(document).get(under), before.stack(document).get(under))
        }
      }
    }
  }

  // A step that looks as it did has the changes that it had, so none slips into an approved plan.
  claim every document: Int {
    every at, was in before.stack(document) {
      every step: Step<Int> {
        if history.stack(document).get(at) is some(now)
            and before.describes(step, document, was)
            and history.describes(step, document, now) {
          identical(now.changes, was.changes)
        }
      }
    }
  }

  // Only an undo or a redo changes whether a change counts as done, so none is handed back the same
  // way twice in a row.
  claim work is :undo(_) | :redo(_) or every document: Int {
    every at, entry in history.stack(document) {
      (at < history.cursor(document))
        == (entry.action >= before.next_action or at < before.cursor(document))
    }
  }

  perform(edit history, work)
}

fn perform(edit history: History<Int, Int>, work: Work) {
  match work {
    :record(label, document, change) => history.record(label, document, change)
    :record_shared(label, changes) => history.record_shared(label, changes)
    :continue_step(label, document, change) => history.continue_step(label, document, change)
    :undo(other) => history.undo(other, _ => {}) catch _ {}
    :redo(other) => history.redo(other, _ => {}) catch _ {}
    :split(action) => history.split(action) catch _ {}
    :close(document) => history.close(document)
    :reopen(document) => history.reopen(document)
    :forget(document) => history.forget(document)
  }
}
