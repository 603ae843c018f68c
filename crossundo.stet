// Separate undo histories for many documents, joined by the steps that they share.
//
// A Doc is whatever names a document in your program, and a Change is whatever you need to revert
// one edit and to apply it again. The package only stores changes and lends them back, so a change
// is dropped just when it leaves the history.
//
// This file has the types and every pub call. Their helpers are in the parts beside it, the terms
// of their claims are in terms/, and the lemmas are in proofs/.

pub module

part stacks, recording, removing, planning, refusing, moving, laws
part terms/history, terms/steps, terms/cuts, terms/plans, terms/refusals, terms/moving
part terms/recording, terms/continuing, terms/losing
part proofs/dropping, proofs/plans, proofs/refusing, proofs/unrelated

// Identifies one thing that the user did. Later actions have greater ids, and none is reused.
pub type ActionId = distinct Int

// Something that's undone as a whole. It's shared if it touched several documents.
pub data Step<Doc: Key + Copy + Owned> {
  action: ActionId,
  label: Frozen<Text>,  // A plan may have thousands of pieces of one step, which share this.
  documents: List<Doc>,

  // The documents that it has lost for good, in the order that it lost them. Each was either
  // forgotten, or recorded in while the step was undone.
  forgotten: List<Doc> = [],
  joined: Size = 0,  // How many changes have joined it, so that a plan made before one is stale.
}

// Whether `split` would accept this step, if it's still in the history. Only a shared step can have
// others in its way.
pub fn Step.is_shared(self) -> Bool { @documents.size + @forgotten.size > 1 }

// What an undo in `document` would take. The steps are newest first, which is the order to undo
// them in. So the last is the one that was asked for, and the others stand in its way.
pub data Plan<Doc: Key + Copy + Owned> { document: Doc, steps: List<Step<Doc>> }

// What a redo in `document` would bring back. The steps are oldest first, so again the last is the
// one that was asked for. It's a type of its own so that neither plan can be run as the other.
pub data RedoPlan<Doc: Key + Copy + Owned> { document: Doc, steps: List<Step<Doc>> }

// The changes that a plan hands back, for each document that it touches. They're borrowed from the
// history, which keeps them for the next undo or redo.
pub type Changes<Doc: Key + Copy + Owned, Change: Owned> = Map<Doc, List<read Change>>

// Why a plan can't be carried out.
pub type Refusal<Doc: Key + Copy + Owned> =
  | stale  // The same request would now give another plan, so ask for that one to be approved.
  | must_split(List<ActionId>)  // These steps have lost a document.
  | closed(List<Doc>)  // Reopen these documents, or split the steps that lead to them.

Refusal<Doc: Key + Copy + Owned> is Shown {
  fn text(self) -> Text {
    match self {
      :stale => "the history has changed since this plan was made"
      :must_split(_) => "this plan has a shared step that has lost a document"
      :closed(_) => "this plan would change a document that's closed"
    }
  }
}

// The action has no shared step. It was local, or it has already been split, or it has left the
// history.
pub data NotShared { action: ActionId }

NotShared is Shown {
  fn text(self) -> Text { "action {Int(@action)} has no shared step to split" }
}

// What one step did to one document. The changes are in the order that they were made. `piece`
// numbers an action's entries, in the order that it first changed their documents. They all share
// one label, since there may be thousands of them.
type Entry<Change: Owned> {
  action: ActionId,
  piece: Size,
  label: Frozen<Text>,
  changes: List<Change>,
  joined: Size = 0,  // How many of the changes were added by `continue_step`.
} where joined <= changes.size

// Ties a shared step's entries together, by saying where it is in each document's stack. A stack
// only changes at its end, so an entry never moves.
type Link<Doc: Key + Copy + Owned> { positions: Map<Doc, Size>, lost: List<Doc> = [] }

pub type History<Doc: Key + Copy + Owned, Change: Owned> {
  stacks: Map<Doc, List<Entry<Change>>>,  // Each has its oldest entry first, done or undone.
  cursors: Map<Doc, Size>,  // How many of a stack's entries are done. With no cursor, they all are.
  links: Map<ActionId, Link<Doc>>,  // An entry whose action has no link is a local step.
  closed: Set<Doc>,
  next_action: ActionId,
}
  claim stacks_are_in_order(@stacks, @next_action)
  claim every action, _ in @links { action < @next_action }
  claim links_find_entries(@links, @stacks)
  claim links_miss_nothing(@links, @stacks)
  claim entries_agree(@stacks)
  claim every document, cursor in @cursors { cursor <= list_at(@stacks, document).size }
  claim links_are_whole(@links, @cursors)
  claim every _, link in @links { not link.positions.is_empty() }
  claim every _, link in @links { link.positions.size + link.lost.size > 1 }

pub fn History.new() -> History<Doc, Change> {
  claim result.stacks.is_empty() and result.links.is_empty() and result.closed.is_empty()

  History { stacks: Map(), cursors: Map(), links: Map(), closed: Set(), next_action: ActionId(1) }
}

// Records a step that changed one document, and drops all that could be redone there.
pub fn History.record(
  edit self,
  label: Str,
  document: Doc,
  take change: Change,
) -> ignorable ActionId {
  claim result == old @next_action and result < @next_action
  claim identical(@closed, old @closed)
  claim every other: Doc {
    (old self).records(self, result, label, other, [(document, old change)])
  }

  claim (old self).loses_just_dropped(self) and not @links.has(result)

  if @cursors.get(document) is some(kept) { @truncate(document, kept) }
  action = @next_action
  @next_action = id_after(action)
  entry = Entry { action, piece: 0, label: Frozen.of(copy label), changes: [change] }
  @stacks.get_or_insert(document, []).push(entry)
  action
}

// Adds a change to the document's latest step, if that's local, has this label, and has nothing to
// redo after it. Otherwise it does what `record` does. It returns the id of the change's step.
pub fn History.continue_step(
  edit self,
  label: Str,
  document: Doc,
  take change: Change,
) -> ignorable ActionId {
  spec before = old self
  spec joins = before.is_joinable(label, document)

  claim identical(@closed, before.closed)
  claim if joins {
    identical(self, History { ..before, stacks: @stacks })
      and is_extended(before.stack(document), @stack(document), result, old change)
      and every other: Doc {
        other == document or identical(@stack(other), before.stack(other))
      }
  }

  claim joins or (result == before.next_action and result < @next_action)
  claim joins or every other: Doc {
    before.records(self, result, label, other, [(document, old change)])
  }

  claim joins or (before.loses_just_dropped(self) and not @links.has(result))

  if not @can_join(label, document) { return @record(label, document, change) }
  edit stack = @stacks[document]
  edit entry = stack[stack.size - 1]
  entry.changes.push(change)
  entry.joined += 1
  entry.action
}

// Records one step that made all of these changes, in this order. A document may have several. If
// they're all in one document the step is local, and if there are none, no step is recorded. It
// drops all that could be redone in its documents.
pub fn History.record_shared(
  edit self,
  label: Str,
  take changes: List<(Doc, Change)>,
) -> ignorable ActionId {
  claim result == old @next_action and result < @next_action
  claim identical(@closed, old @closed)
  claim every document: Doc {
    (old self).records(self, result, label, document, old changes)
  }

  // The step is shared exactly if it touched two documents.
  claim @links.has(result) == any one in old changes {
    any other in old changes { one.0 != other.0 }
  }

  claim if @links.get(result) is some(link) { link.lost.is_empty() }
  claim (old self).loses_just_dropped(self)

  @drop_undone(changes)
  spec cleared = self
  action = @next_action
  @next_action = id_after(action)
  shared_label = Frozen.of(copy label)
  var positions = Map<Doc, Size>()
  for done, (document, change) in take changes {
    invariant every other: Doc {
      is_recorded(
        cleared.stack(other),
        list_at(@stacks, other),
        action,
        label,
        other,
        (old changes)[..done],
      )
    }

    invariant every made in (old changes)[..done] { positions.has(made.0) }
    invariant every other, _ in positions {
      any made in old changes { made.0 == other }
    }

    invariant stacks_are_in_order(@stacks, @next_action) and entries_agree(@stacks)
    invariant links_find_entries(@links, @stacks) and links_miss_nothing(@links, @stacks)
    invariant every other, at in positions {
      @stacks.get(other) is some(entries)
        and at == entries.size - 1
        and entries[at].action == action
    }

    invariant every other, entries in @stacks {
      every at, entry in entries {
        if entry.action == action {
          positions.get(other) == at and entry.label == label and entry.piece < positions.size
        }
      }
    }

    edit stack = @stacks.get_or_insert(document, [])
    if positions.get(document) is some(position) {
      stack[position].changes.push(change)
    } else {
      piece = positions.size
      positions[document] = stack.size
      stack.push(Entry { action, piece, label: shared_label, changes: [change] })
    }
  }

  prove if positions.size > 1 { positions.key_at(0) != positions.key_at(1) }
  if positions.size > 1 { @links[action] = Link { positions } }
  action
}

// Returns the step that an undo in this document would ask for, as a menu's "Undo Rename" needs.
pub fn History.latest(self, document: Doc) -> Step<Doc>? {
  claim (result is none) == (@cursor(document) == 0)
  claim if result is some(step) {
    @describes(step, document, @stack(document)[@cursor(document) - 1])
      and step.is_shared() == @links.has(step.action)
  }

  @step_of(document, try @entries(document).get(@done_count(document) - 1))
}

// Returns a document's steps that can be undone, newest first.
pub fn History.steps(self, document: Doc) -> List<Step<Doc>> {
  claim result.size == @cursor(document)
  claim every at, step in result {
    @describes(step, document, @stack(document)[result.size - 1 - at])
  }

  claim every step in result { step.is_shared() == @links.has(step.action) }

  var steps = List<Step<Doc>>()
  for entry in reverse @entries(document)[..@done_count(document)] {
    steps.push(@step_of(document, entry))
  }

  steps
}

// Returns the step that a redo in this document would ask for, which is the one undone last there.
pub fn History.next_redo(self, document: Doc) -> Step<Doc>? {
  claim (result is none) == (@cursor(document) == @stack(document).size)
  claim if result is some(step) {
    @describes(step, document, @stack(document)[@cursor(document)])
      and step.is_shared() == @links.has(step.action)
  }

  @step_of(document, try @entries(document).get(@done_count(document)))
}

// Returns a document's steps that can be redone, next first.
pub fn History.redo_steps(self, document: Doc) -> List<Step<Doc>> {
  claim result.size == @stack(document).size - @cursor(document)
  claim every at, step in result {
    @describes(step, document, @stack(document)[@cursor(document) + at])
  }

  claim every step in result { step.is_shared() == @links.has(step.action) }

  var steps = List<Step<Doc>>()
  for entry in @entries(document)[@done_count(document)..] { steps.push(@step_of(document, entry)) }
  steps
}

// Works out what it would take to undo a document's latest step, or returns none if it has no
// steps. The time that this takes depends on the size of the plan, and not of the history.
pub fn History.plan_undo(self, document: Doc) -> Plan<Doc>? {
  claim (result is none) == (@cursor(document) == 0)
  claim if result is some(plan) {
    plan.document == document and @is_plan_for(:undo, document, plan.steps)
  }

  claim if result is some(plan) { @skips_nothing(:undo, plan.steps) }
  claim if result is some(plan) {
    every step in plan.steps { step.is_shared() == @links.has(step.action) }
  }

  if @done_count(document) == 0 { return none }
  Plan { document, steps: @steps_for(:undo, document) }
}

// Works out what it would take to redo a document's next step, or returns none if it has nothing to
// redo. The time that this takes depends on the size of the plan, and not of the history.
pub fn History.plan_redo(self, document: Doc) -> RedoPlan<Doc>? {
  claim (result is none) == (@cursor(document) == @stack(document).size)
  claim if result is some(plan) {
    plan.document == document and @is_plan_for(:redo, document, plan.steps)
  }

  claim if result is some(plan) { @skips_nothing(:redo, plan.steps) }
  claim if result is some(plan) {
    every step in plan.steps { step.is_shared() == @links.has(step.action) }
  }

  if @done_count(document) == @entries(document).size { return none }
  RedoPlan { document, steps: @steps_for(:redo, document) }
}

// Says why `undo` would refuse this plan now, or returns none if it wouldn't. The time that this
// takes depends on the size of this plan, however large a new one would be.
pub fn History.refusal(self, plan: Plan<Doc>) -> Refusal<Doc>? {
  claim (result is none) == (@plan_undo(plan.document) == plan and @is_unblocked(plan.steps))
  claim if result is none {
    @cursor(plan.document) > 0 and @is_plan_for(:undo, plan.document, plan.steps)
  }

  // The reason is the first that applies, and it lists just what's in the way.
  claim (result is some(:stale)) == (@plan_undo(plan.document) != plan)
  claim result is some(:stale) or @is_obstacle(:undo, result, plan.steps)

  _ = @cut_to_run(:undo, plan.document, plan.steps) catch refusal { return refusal }
  none
}

// Says why `redo` would refuse this plan now, or returns none if it wouldn't. It costs what
// `refusal` does.
pub fn History.redo_refusal(self, plan: RedoPlan<Doc>) -> Refusal<Doc>? {
  claim (result is none) == (@plan_redo(plan.document) == plan and @is_unblocked(plan.steps))
  claim if result is none {
    @has_next(:redo, plan.document) and @is_plan_for(:redo, plan.document, plan.steps)
  }

  claim (result is some(:stale)) == (@plan_redo(plan.document) != plan)
  claim result is some(:stale) or @is_obstacle(:redo, result, plan.steps)

  _ = @cut_to_run(:redo, plan.document, plan.steps) catch refusal { return refusal }
  none
}

// Marks an approved plan's steps as undone, and then calls `revert` once with their changes, and
// returns what it does. Each document's changes are newest first. If `revert` fails, the steps stay
// undone. If the plan is refused, nothing changes, and `revert` isn't called.
pub fn History.undo<Doc: Key + Copy + Owned, Change: Owned, Answer: Owned, E>(
  edit self,
  plan: Plan<Doc>,
  revert: fn(Changes<Doc, Change>) -> Answer fails E,
) -> Answer fails Refusal<Doc> | E {
  spec before = old self
  spec refused = before.refusal(plan)

  claim (fails Refusal(_)) == (refused is not none)
  claim if fails Refusal(reason) { refused == reason }
  claim if refused is not none { identical(self, before) and hand_over never called }
  claim identical(self, History { ..before, cursors: @cursors })
  claim if refused is none { before.carries_out(self, :undo, plan.steps) }
  claim if refused is none { before.hands_over(self) }

  cut = @cut_to_run(:undo, plan.document, plan.steps)

  // The cursors move first, so that a caller who fails halfway isn't given the same changes again.
  starts = @carry_out(:undo, cut, plan.steps)
  changes = @changes_since(starts)
  prove before.are_passed(self, changes)
  hand_over(changes, revert)
}

// Marks an approved plan's steps as done again, and then calls `apply` once with their changes, and
// returns what it does. Each document's changes are oldest first. If `apply` fails, the steps stay
// done. If the plan is refused, nothing changes, and `apply` isn't called.
pub fn History.redo<Doc: Key + Copy + Owned, Change: Owned, Answer: Owned, E>(
  edit self,
  plan: RedoPlan<Doc>,
  apply: fn(Changes<Doc, Change>) -> Answer fails E,
) -> Answer fails Refusal<Doc> | E {
  spec before = old self
  spec refused = before.redo_refusal(plan)

  claim (fails Refusal(_)) == (refused is not none)
  claim if fails Refusal(reason) { refused == reason }
  claim if refused is not none { identical(self, before) and hand_over never called }
  claim identical(self, History { ..before, cursors: @cursors })
  claim if refused is none { before.carries_out(self, :redo, plan.steps) }
  claim if refused is none { before.hands_over(self) }

  cut = @cut_to_run(:redo, plan.document, plan.steps)
  starts = @carry_out(:redo, cut, plan.steps)
  changes = @changes_since(starts)
  prove before.are_passed(self, changes)
  hand_over(changes, apply)
}

// Turns a shared step into one local step in each of its documents, for good. Each keeps the step's
// action, label and place in its document's history, and stays undone if the step was.
pub fn History.split(edit self, action: ActionId) fails NotShared {
  claim fails == not (old @links).has(action)
  claim identical(self, History { ..old self, links: @links }) and not @links.has(action)
  claim every other: ActionId {
    other == action or identical(@links.get(other), (old @links).get(other))
  }

  if @links.swap_remove(action) is none { fail NotShared { action } }
}

// Holds back any undo or redo that would change this document, until it's reopened. It keeps its
// history, and steps can still be recorded in it, since a rename may well change a file that isn't
// open.
pub fn History.close(edit self, document: Doc) {
  claim identical(self, History { ..old self, closed: @closed })
  claim every other: Doc {
    @is_closed(other) == (other == document or (old self).is_closed(other))
  }

  @closed.add(document)
}

pub fn History.reopen(edit self, document: Doc) {
  claim identical(self, History { ..old self, closed: @closed })
  claim every other: Doc {
    @is_closed(other) == (other != document and (old self).is_closed(other))
  }

  @closed.swap_remove(document)
}

// A document is open unless it has been closed.
pub fn History.is_closed(self, document: Doc) -> Bool { @closed.has(document) }

// Drops all that's known of a document, done or undone, and that it's closed. Call it when a
// document is gone for good, or has changed in a way that wasn't recorded. The steps that it shared
// can no longer be undone or redone everywhere, so the other documents can only get past them by
// `split`.
pub fn History.forget(edit self, document: Doc) {
  claim @stack(document).is_empty()
    and not @is_closed(document)
    and @next_action == old @next_action
  claim every other: Doc {
    other == document
      or (identical(@stack(other), (old self).stack(other))
        and @cursor(other) == (old self).cursor(other)
        and @is_closed(other) == (old self).is_closed(other))
  }

  claim (old self).loses_just_dropped(self)

  @closed.swap_remove(document)
  @truncate(document, 0)
  _ = @stacks.swap_remove(document)
}
