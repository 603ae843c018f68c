// Asking about a plan, or having it refused, costs no more than the plan that's held, however large
// a new one would be. Tests can't measure time exactly, so these limit memory, which any search for
// the new plan would need.
import crossundo { History }
import tasks

type Numbered = History<Int, Int>

const size = 10_000
const little = tasks.Limits { memory: 64 << 10 }

// The ways that a plan can be large.
type Bulk = many_steps | long_chain | wide_step | lost_documents | many_pieces

// Documents 0 and 1 share the small step, and those from 2 on are for the bulk.
fn others() -> List<(Int, Int)> { List.filled_by(size, at => (at + 2, 0)) }

// Records steps that an undo of the first in this document, or a redo of the last, has to take.
fn add_bulk(edit history: Numbered, bulk: Bulk, document: Int) {
  match bulk {
    :many_steps => for _ in 0..size { history.record("Type", document, 0) }
    :long_chain => {
      history.record_shared("Move", [(document, 0), (2, 0)])
      for link in 2..size { history.record_shared("Move", [(link, 0), (link + 1, 0)]) }
      history.record_shared("Move", [(size, 0), (document, 0)])
    }
    :wide_step | :lost_documents => history.record_shared("Format", others() + [(document, 0)])
    :many_pieces => {
      history.record_shared("Format", others() + [(document, 0)])
      history.split(history.record_shared("Sort", others()))
      history.record_shared("Format", others() + [(document, 0)])
    }
  }
}

fn forget_others(edit history: Numbered) {
  for (document, _) in others() { history.forget(document) }
}

test "a small plan to undo is cheap to refuse, whatever has got in its way" {
  bulk = each(Bulk.all)
  var history = Numbered.new()
  history.record_shared("Rename", [(0, 0), (1, 0)])
  plan = try history.plan_undo(0)
  add_bulk(edit history, bulk, each(0, 1))
  if bulk is :lost_documents { forget_others(edit history) }
  expect tasks.isolated(limits: little, () => history.refusal(plan)) == :stale
}

test "so is a small plan to redo" {
  (bulk, document) = (each(Bulk.all), each(0, 1))
  var history = Numbered.new()
  add_bulk(edit history, bulk, document)
  history.record_shared("Rename", [(0, 0), (1, 0)])
  history.undo(try history.plan_undo(0), _ => {})
  plan = try history.plan_redo(0)
  while history.plan_undo(document) is some(earlier) {
    history.undo(earlier, _ => {})
  }

  if bulk is :lost_documents { forget_others(edit history) }
  expect tasks.isolated(limits: little, () => history.redo_refusal(plan)) == :stale
}

test "so is one that has already run, and has left a large step to be next" {
  var history = Numbered.new()
  history.record_shared("Format", others() + [(0, 0)])
  history.record("Type", 0, 0)
  history.record_shared("Format", others() + [(0, 0)])
  history.undo(try history.plan_undo(0), _ => {})
  undo = try history.plan_undo(0)
  history.undo(undo, _ => {})
  expect tasks.isolated(limits: little, () => history.refusal(undo)) == :stale
  redo = try history.plan_redo(0)
  history.redo(redo, _ => {})
  expect tasks.isolated(limits: little, () => history.redo_refusal(redo)) == :stale
}

test "so is a large one that was edited to look small" {
  bulk = each(Bulk.all)
  var history = Numbered.new()
  history.record_shared("Rename", [(0, 0), (1, 0)])
  add_bulk(edit history, bulk, 1)
  if bulk is :lost_documents { forget_others(edit history) }
  var plan = try history.plan_undo(0)
  plan.steps.retain(step => step.documents.has(1))
  match each(0..3) {
    0 => plan.steps.clear()
    1 => plan.steps.truncate(1)
    else => plan.steps = copy plan.steps.last_items(3)
  }

  for edit step in plan.steps {
    step.documents.retain(document => document < 2)
    step.forgotten.clear()
  }

  expect tasks.isolated(limits: little, () => history.refusal(plan)) == :stale
}
