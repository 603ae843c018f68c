// A slow model of the package, written from SPEC.md, NOTES.md and README.md. It keeps one list of
// all the steps, and finds a plan by applying the rule until it adds nothing.
import crossundo { ActionId, Refusal }

pub type Direction = undo | redo

// A copy of what an undo or a redo handed back.
pub type Numbers = Map<Int, List<Int>>

// Each change is a number that's only used once. Each action has its own label, unless it was begun
// by continuing.
pub data ModelStep {
  action: ActionId,
  label: Text,
  changes: List<(Int, Int)>,
  lost: List<Int> = [],
  joined: Int = 0,
  undone_at: Int? = none,  // While it's undone, this says how many steps were undone before it.
}

fn ModelStep.documents(self) -> List<Int> { Set.of(@changes.map(change => change.0)).keys() }

pub fn ModelStep.touches(self, document: Int) -> Bool { @documents().has(document) }

pub fn ModelStep.is_done(self) -> Bool { @undone_at is none }

fn ModelStep.is_local(self) -> Bool { @documents().size + @lost.size == 1 }

pub fn ModelStep.summary(self) -> Summary {
  (@action, @label, @documents().sorted(), @lost.sorted(), @joined)
}

// A step's action, label, documents, lost documents and count of changes that joined it.
pub type Summary = (ActionId, Text, List<Int>, List<Int>, Int)

pub data Model { steps: List<ModelStep> = [], closed: Set<Int> = Set(), undo_count: Int = 0 }

// Returns what can be redone in a document, with the step that was undone last first.
pub fn Model.undone(self, document: Int) -> List<ModelStep> {
  steps = @steps.filter(step => step.touches(document) and not step.is_done())
  steps.sorted_by(step => step.undone_at else 0).reversed()
}

pub fn Model.find_latest(self, document: Int) -> Int? {
  @steps.find_last_where(step => step.touches(document) and step.is_done())
}

// Adds the change to the document's next step to undo, if it may, and returns that step's action.
pub fn Model.join(edit self, label: Str, document: Int, change: Int) -> ActionId? {
  at = try @find_latest(document)
  if not @undone(document).is_empty() { return none }
  edit step = @steps[at]
  if not step.is_local() or step.label != label { return none }
  step.changes.push((document, change))
  step.joined += 1
  step.action
}

// Returns the steps that a request takes, in the order to take them.
pub fn Model.plan(self, direction: Direction, document: Int) -> List<ModelStep> {
  if direction is :undo { @plan_undo(document) } else { @plan_redo(document) }
}

// Returns the steps to undo, newest first.
fn Model.plan_undo(self, document: Int) -> List<ModelStep> {
  requested = @find_latest(document) else return []
  var chosen: List<Int> = [requested]
  while @find_obstacle(chosen) is some(obstacle) { chosen.push(obstacle) }
  chosen.sorted().reversed().map(at => @steps[at])
}

// Finds a step that isn't chosen, and that came after a chosen one in a document that they share.
fn Model.find_obstacle(self, chosen: [Int]) -> Int? {
  for earlier in chosen {
    for later in earlier + 1..@steps.size {
      overlaps = @steps[earlier].documents().any(document => @steps[later].touches(document))
      if overlaps and @steps[later].is_done() and not chosen.has(later) { return later }
    }
  }

  none
}

// Returns the steps to redo, oldest first.
fn Model.plan_redo(self, document: Int) -> List<ModelStep> {
  requested = @undone(document).first() else return []
  var chosen: List<ModelStep> = [requested]
  while @find_needed(chosen) is some(needed) { chosen.push(needed) }

  // `split` leaves pieces in reverse, which is undo's order once the whole list is read backwards.
  @steps.filter(step => chosen.has(step)).reversed().sorted_by(step => Int(step.action))
}

// Finds a step that isn't chosen, and that's to be redone before a chosen one in some document.
fn Model.find_needed(self, chosen: [ModelStep]) -> ModelStep? {
  for step in chosen {
    for document in step.documents() {
      for earlier in @undone(document) {
        if earlier == step { break }
        if not chosen.has(earlier) { return earlier }
      }
    }
  }

  none
}

// Takes the steps that were approved, in their plan's order, and those of the same request now.
pub fn Model.refusal(self, steps: [ModelStep], now: [ModelStep]) -> Refusal<Int>? {
  if now.size != steps.size or now.any(step => not has_step(steps, step)) { return :stale }
  with_lost = steps.filter(step => step.lost.size > 0).map(step => step.action)
  if with_lost.size > 0 { return :must_split(with_lost) }
  closed = @closed.keys().filter(document => steps.any(step => step.touches(document)))
  if closed.size > 0 { :closed(closed.sorted()) } else { none }
}

// Undoes or redoes a plan's steps, and returns each document's changes in the order to take them.
pub fn Model.carry_out(edit self, direction: Direction, steps: [ModelStep]) -> Numbers {
  var passed = Numbers()
  for step in steps {
    changes = if direction is :undo { step.changes.reversed() } else { step.changes }
    for (document, change) in changes { passed.get_or_insert(document, []).push(change) }
  }

  for edit step in reverse @steps {
    if not has_step(steps, step) { continue }
    if direction is :undo {
      step.undone_at = @undo_count
      @undo_count += 1
    } else {
      step.undone_at = none
    }
  }

  passed
}

// A step is the same step, whenever it was undone.
fn has_step(steps: [ModelStep], step: ModelStep) -> Bool {
  steps.any(other => other.summary() == step.summary())
}

// Returns whether the action had a shared step.
pub fn Model.split(edit self, action: ActionId) -> Bool {
  at = @steps.find_where(step => step.action == action) else return false
  if @steps[at].is_local() { return false }
  whole = @steps.remove(at)
  for document in whole.documents() {
    changes = whole.changes.filter(change => change.0 == document)
    @steps.insert(at, ModelStep { ..whole, changes, lost: [] })
  }

  true
}

pub fn Model.forget(edit self, document: Int) {
  @closed.swap_remove(document)
  @drop(document, _ => true)
}

// Takes some of a document's steps out of it.
pub fn Model.drop(edit self, document: Int, is_dropped: fn(ModelStep) -> Bool) {
  for edit step in @steps {
    if not step.touches(document) or not is_dropped(step) { continue }
    step.lost.push(document)
    step.changes.retain(change => change.0 != document)
  }

  @steps.retain(step => not step.changes.is_empty())
}
