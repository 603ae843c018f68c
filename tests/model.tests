// Compares the package with a slow model that's written from SPEC.md, NOTES.md and README.md. The
// model keeps one list of all the steps, and finds a plan by applying the rule until it adds
// nothing.
import crossundo { ActionId, Changes, History, Plan, RedoPlan, Refusal, Step }
import random
import ./helpers/backups { Backup, FakeStore, Store, backup }

with Store = FakeStore.new()

// There are few documents, so that steps often overlap.
const document_count = 5

type Doc = Int where 0 <= it < document_count

// Each change is a number that's only used once. Each action has its own label, unless it was begun
// by continuing.
data ModelStep {
  action: ActionId,
  label: Text,
  changes: List<(Int, Int)>,
  lost: List<Int> = [],
  joined: Int = 0,
  undone_at: Int? = none,  // While it's undone, this says how many steps were undone before it.
}

fn ModelStep.documents(self) -> List<Int> { Set.of(@changes.map(change => change.0)).keys() }

fn ModelStep.touches(self, document: Int) -> Bool { @documents().has(document) }

fn ModelStep.is_done(self) -> Bool { @undone_at is none }

fn ModelStep.is_local(self) -> Bool { @documents().size + @lost.size == 1 }

fn ModelStep.summary(self) -> Summary {
  (@action, @label, @documents().sorted(), @lost.sorted(), @joined)
}

// A step's action, label, documents, lost documents and count of changes that joined it.
type Summary = (ActionId, Text, List<Int>, List<Int>, Int)

fn summaries(steps: [Step<Int>]) -> List<Summary> {
  steps.map(
    step => (step.action, step.label, step.documents.sorted(), step.forgotten.sorted(), step.joined)
  )
}

data Model { steps: List<ModelStep> = [], closed: Set<Int> = Set(), undo_count: Int = 0 }

// Returns what can be redone in a document, with the step that was undone last first.
fn Model.undone(self, document: Int) -> List<ModelStep> {
  steps = @steps.filter(step => step.touches(document) and not step.is_done())
  steps.sorted_by(step => step.undone_at else 0).reversed()
}

fn Model.find_latest(self, document: Int) -> Int? {
  @steps.find_last_where(step => step.touches(document) and step.is_done())
}

// Adds the change to the document's next step to undo, if it may, and returns that step's action.
fn Model.join(edit self, label: Str, document: Int, change: Int) -> ActionId? {
  at = try @find_latest(document)
  if not @undone(document).is_empty() { return none }
  edit step = @steps[at]
  if not step.is_local() or step.label != label { return none }
  step.changes.push((document, change))
  step.joined += 1
  step.action
}

// Returns the steps to undo, oldest first.
fn Model.plan(self, document: Int) -> List<ModelStep> {
  requested = @find_latest(document) else return []
  var chosen: List<Int> = [requested]
  while @find_obstacle(chosen) is some(obstacle) { chosen.push(obstacle) }
  chosen.sorted().map(at => @steps[at])
}

// Finds a step that isn't chosen, and that came after a chosen one in a document that they share.
fn Model.find_obstacle(self, chosen: [Int]) -> Int? {
  for earlier in chosen {
    for later in earlier + 1..@steps.size {
      overlaps = @steps[earlier].documents().any(document => @steps[later].touches(document))
      if overlaps and @steps[later].is_done() and not chosen.has(later) { return later }
    }
  }

  none
}

// Returns the steps to redo, oldest first.
fn Model.plan_redo(self, document: Int) -> List<ModelStep> {
  requested = @undone(document).first() else return []
  var chosen: List<ModelStep> = [requested]
  while @find_needed(chosen) is some(needed) { chosen.push(needed) }

  // `split` leaves pieces in reverse, which is undo's order once the whole list is read backwards.
  @steps.filter(step => chosen.has(step)).reversed().sorted_by(step => Int(step.action))
}

// Finds a step that isn't chosen, and that's to be redone before a chosen one in some document.
fn Model.find_needed(self, chosen: [ModelStep]) -> ModelStep? {
  for step in chosen {
    for document in step.documents() {
      for earlier in @undone(document) {
        if earlier == step { break }
        if not chosen.has(earlier) { return earlier }
      }
    }
  }

  none
}

// Returns whether the action had a shared step.
fn Model.split(edit self, action: ActionId) -> Bool {
  at = @steps.find_where(step => step.action == action) else return false
  if @steps[at].is_local() { return false }
  whole = @steps.remove(at)
  for document in whole.documents() {
    changes = whole.changes.filter(change => change.0 == document)
    @steps.insert(at, ModelStep { ..whole, changes, lost: [] })
  }

  true
}

fn Model.forget(edit self, document: Int) {
  @closed.swap_remove(document)
  @drop(document, _ => true)
}

// Takes some of a document's steps out of it.
fn Model.drop(edit self, document: Int, is_dropped: fn(ModelStep) -> Bool) {
  for edit step in @steps {
    if not step.touches(document) or not is_dropped(step) { continue }
    step.lost.push(document)
    step.changes.retain(change => change.0 != document)
  }

  @steps.retain(step => not step.changes.is_empty())
}

// A copy of what an undo or a redo handed back.
type Numbers = Map<Int, List<Int>>

fn numbers_in(changes: Changes<Int, Backup>) -> Numbers {
  Map.of_pairs(changes.map((document, passed) => (document, passed.map(change => change.number))))
}

// The documents themselves, as the lists of changes that are applied to them. They know nothing of
// steps or plans, and only notice if a change is handed back at a time when it would do damage.
data Files { applied: Map<Int, List<Int>> = Map(), made_on: Map<Int, List<Int>> = Map() }

fn Files.make(edit self, document: Int, change: Int) {
  edit applied = @applied.get_or_insert(document, [])
  @made_on[change] = applied
  applied.push(change)
}

fn Files.revert(edit self, undone: Numbers) {
  for document, changes in undone {
    for change in changes { expect @applied[document].pop() == change }
  }
}

fn Files.apply(edit self, redone: Numbers) {
  for document, changes in redone {
    for change in changes {
      expect @applied[document] == @made_on[change]
      @applied[document].push(change)
    }
  }
}

// A plan that's waiting for approval, and what the model planned at the time.
data Proposal { plan: Plan<Int>, steps: List<ModelStep> }
data RedoProposal { plan: RedoPlan<Int>, steps: List<ModelStep> }

// A u8 picks one of the actions, steps or proposals so far.
type Call =
  | record(Doc)
  | record_shared(List<Doc>)
  | continue_latest(Doc)  // With the label of the document's next step to undo.
  | continue_as(Doc, u8)  // With the label of any step.
  | propose(Doc)
  | approve(u8)
  | undo(Doc)
  | propose_redo(Doc)
  | approve_redo(u8)
  | redo(Doc)
  | split(u8)
  | close(Doc)
  | reopen(Doc)
  | forget(Doc)

type Session {
  history: History<Int, Backup> = History.new(),
  model: Model = Model {},
  actions: List<ActionId> = [],
  proposals: List<Proposal> = [],
  redo_proposals: List<RedoProposal> = [],
  change_count: Int = 0,
  files: Files = Files {},
}

fn Session.run(edit self, call: Call) {
  label = "action {@actions.size}"
  match call {
    :record(document) => {
      change = @new_change()
      @note_action(@history.record(label, document, backup(change)), label, [(document, change)])
    }
    :record_shared(documents) => {
      changes = documents.map(document => (Int(document), @new_change()))
      backups = changes.map(change => (change.0, backup(change.1)))
      @note_action(@history.record_shared(label, backups), label, changes)
    }
    :continue_latest(document) => {
      latest = @model.find_latest(document).map(at => @model.steps[at])
      @continue_step(latest?.label else label, document)
    }
    :continue_as(document, pick) => {
      @continue_step(recent(@model.steps, pick)?.label else label, document)
    }
    :propose(document) => if @propose(document) is some(proposal) { @proposals.push(proposal) }
    :approve(pick) => if recent(@proposals, pick) is some(proposal) { @approve(proposal) }
    :undo(document) => if @propose(document) is some(proposal) { @approve(proposal) }
    :propose_redo(document) => if @propose_redo(document) is some(proposal) {
      @redo_proposals.push(proposal)
    }
    :approve_redo(pick) => if recent(@redo_proposals, pick) is some(proposal) {
      @approve_redo(proposal)
    }
    :redo(document) => if @propose_redo(document) is some(proposal) { @approve_redo(proposal) }
    :split(pick) => if recent(@actions, pick) is some(action) {
      looks_shared = List
        .filled_by(document_count, document => document)
        .any(
          document => (@history.steps(document) + @history.redo_steps(document)).any(
            step => step.action == action and step.is_shared()
          )
        )
      was_shared = @model.split(action)
      expect looks_shared == was_shared
      if was_shared { @history.split(action) } else { expect @history.split(action) fails _ }
    }
    :close(document) => {
      @history.close(document)
      @model.closed.add(document)
    }
    :reopen(document) => {
      @history.reopen(document)
      @model.closed.swap_remove(document)
    }
    :forget(document) => {
      @history.forget(document)
      @model.forget(document)
      @files.applied.swap_remove(document)
    }
  }

  for document in 0..document_count {
    expected = @model.steps.filter(step => step.touches(document) and step.is_done()).reversed()
    steps = @history.steps(document)
    expect summaries(steps) == expected.map(step => step.summary())
    expect @history.latest(document) == steps.first()
    undone = @history.redo_steps(document)
    expect summaries(undone) == @model.undone(document).map(step => step.summary())
    expect @history.next_redo(document) == undone.first()
    _ = @propose_redo(document)
    expect @history.is_closed(document) == @model.closed.has(document)
  }

  // Each change that has left was freed once, and no other has been.
  kept = Set.of(@model.steps.flat_map(step => step.changes.map(change => change.1)))
  expect Store.all_freed() == @all_changes().filter(change => not kept.has(change))

  // Few plans are ever approved, so this is what finds one that went stale for no reason.
  for proposal in @proposals.last_items(6) { @check_refusal(proposal) }
  for proposal in @redo_proposals.last_items(6) { @check_redo_refusal(proposal) }
}

fn recent<T: Copy>(items: [T], pick: u8) -> T? {
  if items.is_empty() { none } else { items[items.size - 1 - Int(pick) % items.size] }
}

fn Session.all_changes(self) -> List<Int> { List.filled_by(@change_count, at => at + 1) }

fn Session.new_change(edit self) -> Int {
  @change_count += 1
  @change_count
}

fn Session.continue_step(edit self, label: Str, document: Int) {
  change = @new_change()
  action = @history.continue_step(label, document, backup(change))
  if @model.join(label, document, change) is some(joined) {
    expect action == joined
    @files.make(document, change)
  } else {
    @note_action(action, label, [(document, change)])
  }
}

fn Session.note_action(edit self, action: ActionId, label: Str, take changes: List<(Int, Int)>) {
  expect Int(action) == @actions.size + 1
  @actions.push(action)
  for (document, change) in changes {
    @model.drop(document, step => not step.is_done())
    @files.make(document, change)
  }

  if not changes.is_empty() { @model.steps.push(ModelStep { action, label, changes }) }
}

fn Session.propose(self, document: Int) -> Proposal? {
  steps = @model.plan(document)
  found = @history.plan_undo(document)
  expect (found is none) == steps.is_empty()
  plan = try found
  expect summaries(plan.steps) == steps.reversed().map(step => step.summary())
  Proposal { plan, steps }
}

fn Session.propose_redo(self, document: Int) -> RedoProposal? {
  steps = @model.plan_redo(document)
  found = @history.plan_redo(document)
  expect (found is none) == steps.is_empty()
  plan = try found
  expect summaries(plan.steps) == steps.map(step => step.summary())
  RedoProposal { plan, steps }
}

// Takes the steps that were approved, in their plan's order, and those of the same request now.
fn Model.refusal(self, steps: [ModelStep], now: [ModelStep]) -> Refusal<Int>? {
  if now.size != steps.size or now.any(step => not has_step(steps, step)) { return :stale }
  with_lost = steps.filter(step => step.lost.size > 0).map(step => step.action)
  if with_lost.size > 0 { return :must_split(with_lost) }
  closed = @closed.keys().filter(document => steps.any(step => step.touches(document)))
  if closed.size > 0 { :closed(closed.sorted()) } else { none }
}

fn with_documents_sorted(refusal: Refusal<Int>?) -> Refusal<Int>? {
  if refusal is some(:closed(documents)) { :closed(documents.sorted()) } else { refusal }
}

fn Session.check_refusal(self, proposal: Proposal) -> ignorable Refusal<Int>? {
  refusal = @history.refusal(proposal.plan)
  now = @model.plan(proposal.plan.document)
  expect with_documents_sorted(refusal) == @model.refusal(proposal.steps.reversed(), now)
  refusal
}

fn Session.check_redo_refusal(self, proposal: RedoProposal) -> ignorable Refusal<Int>? {
  refusal = @history.redo_refusal(proposal.plan)
  now = @model.plan_redo(proposal.plan.document)
  expect with_documents_sorted(refusal) == @model.refusal(proposal.steps, now)
  refusal
}

fn Session.approve(edit self, proposal: Proposal) {
  refusal = @check_refusal(proposal)
  undone = @history.undo(proposal.plan, numbers_in) catch failure {
    expect refusal == failure
    return
  }

  var expected = Numbers()
  for step in reverse proposal.steps {
    for (document, change) in reverse step.changes {
      expected.get_or_insert(document, []).push(change)
    }
  }

  expect refusal is none and undone == expected
  @files.revert(undone)
  for edit step in reverse @model.steps {
    if not has_step(proposal.steps, step) { continue }
    step.undone_at = @model.undo_count
    @model.undo_count += 1
  }
}

fn Session.approve_redo(edit self, proposal: RedoProposal) {
  refusal = @check_redo_refusal(proposal)
  redone = @history.redo(proposal.plan, numbers_in) catch failure {
    expect refusal == failure
    return
  }

  var expected = Numbers()
  for step in proposal.steps {
    for (document, change) in step.changes { expected.get_or_insert(document, []).push(change) }
  }

  expect refusal is none and redone == expected
  @files.apply(redone)
  for edit step in @model.steps {
    if has_step(proposal.steps, step) { step.undone_at = none }
  }
}

// A step is the same step, whenever it was undone.
fn has_step(steps: [ModelStep], step: ModelStep) -> Bool {
  steps.any(other => other.summary() == step.summary())
}

test "it agrees with the model on any calls" (calls: List<Call>) {
  var session = Session {}
  for call in calls { session.run(call) }
  made = session.all_changes()
  _ = take session
  expect Store.all_freed() == made
}

// Generated lists are short, and forget too often for a long chain of shared steps to build up.
test "it agrees with the model in long sessions that mostly record" {
  var rng = random.new(each(0..40)), session = Session {}
  for _ in 0..150 {
    document = Doc(rng.below(document_count))
    session.run(match rng.below(40) {
      0..=7 => :record(document)
      8..=19 => :record_shared([document, Doc(rng.below(document_count))])
      20..=22 => :propose(document)
      23..=25 => :approve(u8(rng.below(3)))
      26..=29 => :undo(document)
      30..=33 => :split(u8(rng.below(10)))
      34 => :close(document)
      35..=38 => :reopen(document)
      else => :forget(document)
    })
  }
}

// A step has to be wide to lose several documents, or to leave several pieces in one plan.
test "it agrees with the model in long sessions of wide steps" {
  var rng = random.new(each(0..40)), session = Session {}
  for _ in 0..80 {
    document = Doc(rng.below(document_count))
    session.run(match rng.below(20) {
      0..=1 => :record(document)
      2..=7 => :record_shared(List.filled_by(rng.below(7), _ => Doc(rng.below(document_count))))
      8..=9 => :propose(document)
      10 => :approve(u8(rng.below(3)))
      11..=12 => :undo(document)
      13..=15 => :split(u8(rng.below(4)))
      16 => :close(document)
      17 => :reopen(document)
      else => :forget(document)
    })
  }
}

// Recording drops what could be redone, so long plans to redo only come up where it's rare.
test "it agrees with the model in long sessions that mostly undo and redo" {
  var rng = random.new(each(0..40)), session = Session {}
  for _ in 0..12 {
    session.run(
      :record_shared(List.filled_by(1 + rng.below(3), _ => Doc(rng.below(document_count))))
    )
  }

  for _ in 0..100 {
    document = Doc(rng.below(document_count))
    session.run(match rng.below(50) {
      0 => :record(document)
      1 => :record_shared([document, Doc(rng.below(document_count))])
      2..=4 => :propose(document)
      5..=7 => :approve(u8(rng.below(3)))
      8..=22 => :undo(document)
      23..=26 => :propose_redo(document)
      27..=30 => :approve_redo(u8(rng.below(3)))
      31..=39 => :redo(document)
      40..=43 => :split(u8(rng.below(14)))
      44 => :close(document)
      45..=48 => :reopen(document)
      else => :forget(document)
    })
  }
}

// There are just three documents here, so that a change often joins a step that a plan is waiting
// on.
test "it agrees with the model in long sessions that mostly continue" {
  var rng = random.new(each(0..40)), session = Session {}
  for _ in 0..120 {
    document = Doc(rng.below(3))
    session.run(match rng.below(40) {
      0 => :record(document)
      1..=3 => :record_shared([document, Doc(rng.below(3))])
      4..=13 => :continue_latest(document)
      14..=16 => :continue_as(document, u8(rng.below(4)))
      17..=18 => :propose(document)
      19..=20 => :approve(u8(rng.below(3)))
      21..=25 => :undo(document)
      26..=28 => :propose_redo(document)
      29 => :approve_redo(u8(rng.below(3)))
      30..=33 => :redo(document)
      34..=35 => :split(u8(rng.below(4)))
      36 => :close(document)
      37..=38 => :reopen(document)
      else => :forget(document)
    })
  }
}
