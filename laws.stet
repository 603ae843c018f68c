// A rule about several calls, as a function that makes them. It's only here for its claim.

part of crossundo

// Any call that changes a history. A new one needs a case here, or the claim won't cover it.
type Work =
  | record(Text, Int, Int)
  | record_shared(Text, List<(Int, Int)>)
  | undo(Plan<Int>)
  | redo(RedoPlan<Int>)
  | split(ActionId)
  | close(Int)
  | reopen(Int)
  | forget(Int)

// The work changes none of these steps, and none of their documents' histories.
spec fn is_unrelated(work: Work, steps: [Step<Int>]) -> Bool {
  match work {
    :record(_, document, _) | :forget(document) => not touches(steps, document)
    :record_shared(_, changes) => every made in changes { not touches(steps, made.0) }
    :undo(other) => are_apart(other.steps, steps)
    :redo(other) => are_apart(other.steps, steps)
    :split(action) => every step in steps { step.action != action }
    :close(_) | :reopen(_) => true
  }
}

spec fn are_apart(one: [Step<Int>], other: [Step<Int>]) -> Bool {
  every document: Int { not (touches(one, document) and touches(other, document)) }
}

// Unrelated work leaves a plan exactly as it was, so no amount of it makes the plan stale.
fn is_stale_after(edit history: History<Int, Int>, plan: Plan<Int>, work: Work) -> Bool {
  claim if (old history).plan_undo(plan.document) == plan and is_unrelated(work, plan.steps) {
    not result and history.plan_undo(plan.document) == plan
  }

  if history.refusal(plan) is some(:stale) { return true }
  spec before = history
  cut = history.cut_for(:undo, plan.document)  // Only the proof uses the two cuts.
  perform(edit history, work, plan)
  now = history.plan_undo(plan.document) else return true
  cut_now = history.cut_for(:undo, plan.document)
  prove if is_unrelated(work, plan.steps) { now.steps == plan.steps } by {
    plan_is_kept(before, history, :undo, plan.document, plan.steps, now.steps, cut, cut_now)
  }

  history.refusal(plan) is some(:stale)
}

fn perform(edit history: History<Int, Int>, work: Work, plan: Plan<Int>) {
  proved require every step in plan.steps { history.is_forced_step(:undo, plan.document, step) }
  claim if is_unrelated(work, plan.steps) { is_kept(old history, history, plan.steps) }

  match work {
    :record(label, document, change) => history.record(label, document, change)
    :record_shared(label, changes) => history.record_shared(label, changes)
    :undo(other) => _ = history.undo(other) catch _ { return }
    :redo(other) => _ = history.redo(other) catch _ { return }
    :split(action) => history.split(action) catch _ {}
    :close(document) => history.close(document)
    :reopen(document) => history.reopen(document)
    :forget(document) => history.forget(document)
  }
}
