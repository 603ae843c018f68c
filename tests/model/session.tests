// Makes each call on a real history and on the model, and checks that they agree.
import crossundo { ActionId, Changes, History, Plan, RedoPlan, Refusal, Step }
import ../helpers/backups { Backup, FakeStore, Store, backup }
import ./files { Files }
import ./model { Direction, Model, ModelStep, Numbers, Summary }

with Store = FakeStore.new()

// There are few documents, so that steps often overlap.
pub const document_count = 5

pub type Doc = Int where 0 <= it < document_count

type AnyPlan = undo(Plan<Int>) | redo(RedoPlan<Int>)

// A plan that's waiting for approval, its request, and what the model planned at the time.
data Proposal { plan: AnyPlan, direction: Direction, document: Int, steps: List<ModelStep> }

// A u8 picks one of the actions, steps or proposals so far.
pub type Call =
  | record(Doc)
  | record_shared(List<Doc>)
  | continue_latest(Doc)  // With the label of the document's next step to undo.
  | continue_as(Doc, u8)  // With the label of any step.
  | propose_undo(Doc)
  | approve_undo(u8)
  | undo(Doc)
  | propose_redo(Doc)
  | approve_redo(u8)
  | redo(Doc)
  | split(u8)
  | close(Doc)
  | reopen(Doc)
  | forget(Doc)

// Makes the calls on a new history, and then drops it, which has to free all that's left.
pub fn check_session(calls: [Call]) {
  var session = Session {}
  for call in calls { session.run(call) }
  made = session.all_changes()
  _ = take session
  expect Store.all_freed() == made
}

type Session {
  history: History<Int, Backup> = History.new(),
  model: Model = Model {},
  actions: List<ActionId> = [],
  proposals: List<Proposal> = [],
  change_count: Int = 0,
  files: Files = Files {},
}

fn Session.run(edit self, call: Call) {
  label = "action {@actions.size}"
  match call {
    :record(document) => {
      change = @new_change()
      @note_action(@history.record(label, document, backup(change)), label, [(document, change)])
    }
    :record_shared(documents) => {
      changes = documents.map(document => (Int(document), @new_change()))
      backups = changes.map(change => (change.0, backup(change.1)))
      @note_action(@history.record_shared(label, backups), label, changes)
    }
    :continue_latest(document) => {
      latest = @model.find_latest(document).map(at => @model.steps[at])
      @continue_step(latest?.label else label, document)
    }
    :continue_as(document, pick) => {
      @continue_step(recent(@model.steps, pick)?.label else label, document)
    }
    :propose_undo(document) => @keep_proposal(:undo, document)
    :propose_redo(document) => @keep_proposal(:redo, document)
    :approve_undo(pick) => @approve(recent(@waiting(:undo), pick))
    :approve_redo(pick) => @approve(recent(@waiting(:redo), pick))
    :undo(document) => @approve(@propose(:undo, document))
    :redo(document) => @approve(@propose(:redo, document))
    :split(pick) => if recent(@actions, pick) is some(action) { @split(action) }
    :close(document) => {
      @history.close(document)
      @model.closed.add(document)
    }
    :reopen(document) => {
      @history.reopen(document)
      @model.closed.swap_remove(document)
    }
    :forget(document) => {
      @history.forget(document)
      @model.forget(document)
      @files.applied.swap_remove(document)
    }
  }

  @compare()
}

// Checks all that can be read from the history against the model.
fn Session.compare(self) {
  for document in 0..document_count {
    expected = @model.steps.filter(step => step.touches(document) and step.is_done()).reversed()
    steps = @history.steps(document)
    expect summaries(steps) == expected.map(step => step.summary())
    expect @history.latest(document) == steps.first()
    undone = @history.redo_steps(document)
    expect summaries(undone) == @model.undone(document).map(step => step.summary())
    expect @history.next_redo(document) == undone.first()
    _ = @propose(:redo, document)
    expect @history.is_closed(document) == @model.closed.has(document)
  }

  // Each change that has left was freed once, and no other has been.
  kept = Set.of(@model.steps.flat_map(step => step.changes.map(change => change.1)))
  expect Store.all_freed() == @all_changes().filter(change => not kept.has(change))

  // Few plans are ever approved, so this is what finds one that went stale for no reason.
  for direction in Direction.all {
    for proposal in @waiting(direction).last_items(6) { @check_refusal(proposal) }
  }
}

fn recent<T: Copy>(items: [T], pick: u8) -> T? {
  if items.is_empty() { none } else { items[items.size - 1 - Int(pick) % items.size] }
}

fn Session.all_changes(self) -> List<Int> { List.filled_by(@change_count, at => at + 1) }

fn Session.new_change(edit self) -> Int {
  @change_count += 1
  @change_count
}

fn Session.continue_step(edit self, label: Str, document: Int) {
  change = @new_change()
  action = @history.continue_step(label, document, backup(change))
  if @model.join(label, document, change) is some(joined) {
    expect action == joined
    @files.make(document, change)
  } else {
    @note_action(action, label, [(document, change)])
  }
}

fn Session.note_action(edit self, action: ActionId, label: Str, take changes: List<(Int, Int)>) {
  expect Int(action) == @actions.size + 1
  @actions.push(action)
  for (document, change) in changes {
    @model.drop(document, step => not step.is_done())
    @files.make(document, change)
  }

  if not changes.is_empty() { @model.steps.push(ModelStep { action, label, changes }) }
}

fn Session.split(edit self, action: ActionId) {
  shown = List
    .filled_by(document_count, document => document)
    .flat_map(document => @history.steps(document) + @history.redo_steps(document))
  was_shared = @model.split(action)
  expect shown.any(step => step.action == action and step.is_shared()) == was_shared
  if was_shared { @history.split(action) } else { expect @history.split(action) fails _ }
}

// Returns none if there's nothing to undo or redo.
fn Session.propose(self, direction: Direction, document: Int) -> Proposal? {
  steps = @model.plan(direction, document)
  found = match direction {
    :undo => @history.plan_undo(document).map(plan => AnyPlan.undo(plan))
    :redo => @history.plan_redo(document).map(plan => AnyPlan.redo(plan))
  }

  expect (found is none) == steps.is_empty()
  plan = try found
  shown = match plan {
    :undo(undo) => undo.steps
    :redo(redo) => redo.steps
  }

  expect summaries(shown) == steps.map(step => step.summary())
  Proposal { plan, direction, document, steps }
}

fn Session.keep_proposal(edit self, direction: Direction, document: Int) {
  if @propose(direction, document) is some(proposal) { @proposals.push(proposal) }
}

fn Session.waiting(self, direction: Direction) -> List<Proposal> {
  @proposals.filter(proposal => proposal.direction == direction)
}

fn with_documents_sorted(refusal: Refusal<Int>?) -> Refusal<Int>? {
  if refusal is some(:closed(documents)) { :closed(documents.sorted()) } else { refusal }
}

fn Session.check_refusal(self, proposal: Proposal) -> ignorable Refusal<Int>? {
  refusal = match proposal.plan {
    :undo(plan) => @history.refusal(plan)
    :redo(plan) => @history.redo_refusal(plan)
  }

  now = @model.plan(proposal.direction, proposal.document)
  expect with_documents_sorted(refusal) == @model.refusal(proposal.steps, now)
  refusal
}

fn Session.approve(edit self, picked: Proposal?) {
  proposal = picked else return
  refusal = @check_refusal(proposal)
  passed = match proposal.plan {
    :undo(plan) => @history.undo(plan, numbers_in)
    :redo(plan) => @history.redo(plan, numbers_in)
  } catch failure {
    expect refusal == failure
    return
  }

  expected = @model.carry_out(proposal.direction, proposal.steps)
  expect refusal is none and passed == expected
  if proposal.direction is :undo { @files.revert(passed) } else { @files.apply(passed) }
}

fn summaries(steps: [Step<Int>]) -> List<Summary> {
  steps.map(
    step => (step.action, step.label, step.documents.sorted(), step.forgotten.sorted(), step.joined)
  )
}

fn numbers_in(changes: Changes<Int, Backup>) -> Numbers {
  Map.of_pairs(changes.map((document, passed) => (document, passed.map(change => change.number))))
}
