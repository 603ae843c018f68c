// The terms that the claims are written in. None of this is compiled.

part of crossundo

// A document's entries, done or undone. Claims use this and not `entries`, because a guard's proof
// can't rely on a claim that assumes that ordinary code returns.
spec fn History.stack(self, document: Doc) -> [Entry<Change>] { list_at(@stacks, document) }

// How many of a document's entries are done. The rest are undone.
spec fn History.cursor(self, document: Doc) -> Int {
  @cursors.get(document) else @stack(document).size
}

// Each stack is in the order that its steps were recorded in.
spec fn is_in_order<Doc: Key + Copy + Owned, Change: Owned>(
  stacks: Map<Doc, List<Entry<Change>>>,
  next_action: ActionId,
) -> Bool {
  every _, stack in stacks {
    every later, entry in stack {
      entry.action < next_action
        and every earlier in 0..later { stack[earlier].action < entry.action }
    }
  }
}

// Each position in a link has an entry of that link's step.
spec fn links_find_entries<Doc: Key + Copy + Owned, Change: Owned>(
  links: Map<ActionId, Link<Doc>>,
  stacks: Map<Doc, List<Entry<Change>>>,
) -> Bool {
  every action, link in links {
    every document, at in link.positions {
      stacks.get(document) is some(stack) and at < stack.size and stack[at].action == action
    }
  }
}

// Each entry of a shared step is in that step's link.
spec fn links_miss_nothing<Doc: Key + Copy + Owned, Change: Owned>(
  links: Map<ActionId, Link<Doc>>,
  stacks: Map<Doc, List<Entry<Change>>>,
) -> Bool {
  every document, stack in stacks {
    every at, entry in stack {
      if links.get(entry.action) is some(link) { link.positions.get(document) == at }
    }
  }
}

// An action's entries have the same label, and each has its own piece number.
spec fn entries_agree<Doc: Key + Copy + Owned, Change: Owned>(
  stacks: Map<Doc, List<Entry<Change>>>,
) -> Bool {
  every one_document, one_stack in stacks {
    every other_document, other_stack in stacks {
      every one in one_stack {
        every other in other_stack {
          if one.action == other.action {
            one.label == other.label
              and (one.piece != other.piece or one_document == other_document)
          }
        }
      }
    }
  }
}

// Each shared step is done in all of its documents, or undone in them all.
spec fn links_are_whole<Doc: Key + Copy + Owned>(
  links: Map<ActionId, Link<Doc>>,
  cursors: Map<Doc, Size>,
) -> Bool {
  every _, link in links {
    every one, one_at in link.positions {
      every other, other_at in link.positions {
        is_undone(cursors, one, one_at) == is_undone(cursors, other, other_at)
      }
    }
  }
}

spec fn is_undone<Doc: Key + Copy + Owned>(
  cursors: Map<Doc, Size>,
  document: Doc,
  at: Int,
) -> Bool {
  cursors.get(document) is some(kept) and kept <= at
}

// Whether a cut takes the cursor past the entry at this position.
spec fn History.moves(self, cut: Map<Doc, Size>, document: Doc, at: Int) -> Bool {
  cut.get(document) is some(kept) and (kept <= at) != (@cursor(document) <= at)
}

// Whether there's an entry at this position that's done, for an undo, or undone, for a redo.
spec fn History.can_move(self, direction: Direction, document: Doc, at: Int) -> Bool {
  0 <= at < @stack(document).size and (at < @cursor(document)) == (direction is :undo)
}

// The position of the entry that a request in this document asks for.
spec fn History.next(self, direction: Direction, document: Doc) -> Int {
  if direction is :undo { @cursor(document) - 1 } else { @cursor(document) }
}

spec fn History.has_next(self, direction: Direction, document: Doc) -> Bool {
  @can_move(direction, document, @next(direction, document))
}

// The position of the last entry that a cursor passes on its way to `kept`.
spec fn furthest(direction: Direction, kept: Int) -> Int {
  if direction is :undo { kept } else { kept - 1 }
}

// The cut moves something, in this direction, in each document that it names.
spec fn History.is_inside(self, direction: Direction, cut: Map<Doc, Size>) -> Bool {
  every document, kept in cut { @can_move(direction, document, furthest(direction, kept)) }
}

// The cut moves each shared step in all of its documents or in none.
spec fn History.is_whole(self, cut: Map<Doc, Size>) -> Bool {
  every _, link in @links {
    every one, one_at in link.positions {
      every other, other_at in link.positions {
        @moves(cut, one, one_at) == @moves(cut, other, other_at)
      }
    }
  }
}

// The cut is a legal way to undo or redo this document's next step.
spec fn History.fulfills(self, direction: Direction, requested: Doc, cut: Map<Doc, Size>) -> Bool {
  @moves(cut, requested, @next(direction, requested)) and @is_whole(cut)
}

// There's no legal way to carry out the request that leaves this entry as it is.
spec fn History.is_forced_at(
  self,
  direction: Direction,
  requested: Doc,
  document: Doc,
  at: Int,
) -> Bool {
  every cut: Map<Doc, Size> {
    if @fulfills(direction, requested, cut) { @moves(cut, document, at) }
  }
}

// Every legal way to carry out the request moves all that this cut does.
spec fn History.is_forced(self, direction: Direction, requested: Doc, cut: Map<Doc, Size>) -> Bool {
  every document, kept in cut {
    @is_forced_at(direction, requested, document, furthest(direction, kept))
  }
}

// The step is the one that this entry belongs to, with its label, all of its documents and no
// others.
spec fn History.describes(self, step: Step<Doc>, document: Doc, entry: Entry<Change>) -> Bool {
  step.action == entry.action
    and step.label == entry.label
    and if @links.get(entry.action) is some(link) {
      step.documents == link.positions.keys() and step.forgotten == link.lost and step.joined == 0
    } else {
      step.documents == [document] and step.forgotten.is_empty() and step.joined == entry.joined
    }
}

// One of the steps is that of the entry at this position.
spec fn History.lists(self, steps: [Step<Doc>], document: Doc, at: Int) -> Bool {
  0 <= at < @stack(document).size
    and any step in steps { @describes(step, document, @stack(document)[at]) }
}

// An undo takes newer actions first, and a redo takes older ones first.
spec fn is_sooner(direction: Direction, one: ActionId, other: ActionId) -> Bool {
  if direction is :undo { one > other } else { one < other }
}

spec fn is_by_age<Doc: Key + Copy + Owned>(direction: Direction, steps: [Step<Doc>]) -> Bool {
  every at in 1..steps.size {
    not is_sooner(direction, steps[at].action, steps[at - 1].action)
  }
}

// The first step's action is taken sooner, or else they're pieces of one action and its piece
// number is lower.
spec fn History.comes_before(self, direction: Direction, one: Step<Doc>, other: Step<Doc>) -> Bool {
  is_sooner(direction, one.action, other.action)
    or (one.action == other.action and every one_document, one_stack in @stacks {
      every other_document, other_stack in @stacks {
        every one_entry in one_stack {
          every other_entry in other_stack {
            if @describes(one, one_document, one_entry)
                and @describes(other, other_document, other_entry) {
              one_entry.piece < other_entry.piece
            }
          }
        }
      }
    })
}

spec fn History.is_in_turn(self, direction: Direction, steps: [Step<Doc>]) -> Bool {
  every later in 0..steps.size {
    every earlier in 0..later { @comes_before(direction, steps[earlier], steps[later]) }
  }
}

spec fn has_no_repeats<Item: Exact + Equal>(items: [Item]) -> Bool {
  every later in 0..items.size {
    every earlier in 0..later { items[earlier] != items[later] }
  }
}

// The step is in the history, and there's no legal way to carry out the request without it.
spec fn History.is_forced_step(
  self,
  direction: Direction,
  requested: Doc,
  step: Step<Doc>,
) -> Bool {
  any document, stack in @stacks {
    any at, entry in stack {
      @describes(step, document, entry) and @is_forced_at(direction, requested, document, at)
    }
  }
}

// The last step is the one that was asked for.
spec fn History.ends_with_request(
  self,
  direction: Direction,
  requested: Doc,
  steps: [Step<Doc>],
) -> Bool {
  steps.last() is some(step)
    and @stack(requested).get(@next(direction, requested)) is some(entry)
    and @describes(step, requested, entry)
}

// These are the steps that the request forces, all of them and no others, each once.
spec fn History.is_plan_for(
  self,
  direction: Direction,
  requested: Doc,
  steps: [Step<Doc>],
) -> Bool {
  is_by_age(direction, steps)
    and @is_in_turn(direction, steps)
    and has_no_repeats(steps)
    and @ends_with_request(direction, requested, steps)
    and (every step in steps { @is_forced_step(direction, requested, step) })
    and every document, stack in @stacks {
      every at in 0..stack.size {
        if @is_forced_at(direction, requested, document, at) { @lists(steps, document, at) }
      }
    }
}

// Each entry of these steps can move in this direction, and they leave out none on the way to it.
spec fn History.skips_nothing(self, direction: Direction, steps: [Step<Doc>]) -> Bool {
  every document, stack in @stacks {
    every at in 0..stack.size {
      if @lists(steps, document, at) {
        @can_move(direction, document, at)
          and @lists_range(steps, document, @low(document, at), @high(document, at))
      }
    }
  }
}

// None of the steps touched a document that's closed, or has lost one.
spec fn History.is_unblocked(self, steps: [Step<Doc>]) -> Bool {
  every step in steps {
    step.forgotten.is_empty() and every document in step.documents { not @closed.has(document) }
  }
}

// These are the actions of the steps that have lost a document, and there's at least one.
spec fn lists_with_lost<Doc: Key + Copy + Owned>(actions: [ActionId], steps: [Step<Doc>]) -> Bool {
  actions.size > 0 and every action: ActionId {
    actions.has(action) == any step in steps { step.action == action and step.forgotten.size > 0 }
  }
}

// The actions are in the plan's order, and none is repeated, since splitting one twice would fail.
spec fn are_in_turn(direction: Direction, actions: [ActionId]) -> Bool {
  every later in 0..actions.size {
    every earlier in 0..later { is_sooner(direction, actions[earlier], actions[later]) }
  }
}

// This is the first reason that applies to steps that aren't stale, and it lists just what's in the
// way.
spec fn History.is_obstacle(
  self,
  direction: Direction,
  refusal: Refusal<Doc>?,
  steps: [Step<Doc>],
) -> Bool {
  match refusal {
    none => @is_unblocked(steps)
    some(:stale) => false
    some(:must_split(actions)) =>
      lists_with_lost(actions, steps) and are_in_turn(direction, actions)
    some(:closed(documents)) => documents.size > 0
      and @lists_closed(documents, steps)
      and every step in steps { step.forgotten.is_empty() }
  }
}

// These are the closed documents that the steps touch, each once.
spec fn History.lists_closed(self, documents: [Doc], steps: [Step<Doc>]) -> Bool {
  has_no_repeats(documents) and every document: Doc {
    documents.has(document) == (@closed.has(document) and touches(steps, document))
  }
}

spec fn touches<Doc: Key + Copy + Owned>(steps: [Step<Doc>], document: Doc) -> Bool {
  any step in steps { step.documents.has(document) }
}

// What holds once a plan has run.
spec fn History.carries_out(
  self,
  after: History<Doc, Change>,
  direction: Direction,
  steps: [Step<Doc>],
) -> Bool {
  // The entries that a cursor passes are exactly those of the approved steps.
  (every document, stack in @stacks {
    every at in 0..stack.size {
      ((at < @cursor(document)) != (at < after.cursor(document))) == @lists(steps, document, at)
    }
  })
    // No other document changes, and each cursor goes the way that was asked for.
    and (every document: Doc {
      if after.cursor(document) != @cursor(document) {
        touches(steps, document)
          and not @closed.has(document)
          and (after.cursor(document) < @cursor(document)) == (direction is :undo)
      }
    })
    // A step that has lost a document stays as it is.
    and every _, link in @links {
      link.lost.is_empty() or every document, at in link.positions {
        (at < @cursor(document)) == (at < after.cursor(document))
      }
    }
}

// The caller's function was called once, with the changes that the cursors passed.
spec fn History.hands_over(self, after: History<Doc, Change>) -> Bool {
  hand_over.calls.size == 1
    and (every hand_over<Doc, Change>(changes, _) returned _ { @are_passed(after, changes) })
    and every hand_over<Doc, Change>(changes, _) failed { @are_passed(after, changes) }
}

// The changes are just those that each cursor passed. No other document is named, since a caller
// may open or save each one that is.
spec fn History.are_passed(
  self,
  after: History<Doc, Change>,
  changes: Changes<Doc, Change>,
) -> Bool {
  (every document: Doc {
    changes.has(document) == (after.cursor(document) != @cursor(document))
  })
    and every document, passed in changes {
      identical(
        passed[..],
        changes_between(@stack(document), @cursor(document), after.cursor(document)),
      )
    }
}

// The changes that a cursor passes on its way from one position to the other, in that order.
spec fn changes_between<Change: Owned>(stack: [Entry<Change>], start: Int, end: Int) -> [Change] {
  if not (0 <= start <= stack.size and 0 <= end <= stack.size) { return [] }
  if start <= end {
    changes_in(stack[start..end])
  } else {
    changes_in(stack[end..start]).reversed()
  }
}

spec fn changes_in<Change: Owned>(entries: [Entry<Change>]) -> [Change] {
  entries.flat_map(entry => entry.changes)
}

spec fn list_at<Doc: Key + Copy + Owned, Item: Owned>(
  lists: Map<Doc, List<Item>>,
  document: Doc,
) -> [Item] {
  if lists.get(document) is some(list) { list } else { [] }
}

spec fn is_changed<Doc: Key + Copy + Owned, Change: Owned>(
  changes: [(Doc, Change)],
  document: Doc,
) -> Bool {
  any made in changes { made.0 == document }
}

// The entries that a document keeps when these changes are recorded.
spec fn History.kept_by(self, changes: [(Doc, Change)], document: Doc) -> [Entry<Change>] {
  if is_changed(changes, document) {
    @stack(document)[..@cursor(document)]
  } else {
    @stack(document)
  }
}

// A document that's changed has lost its undone entries, and any other is as it was.
spec fn History.is_cleared(
  self,
  after: History<Doc, Change>,
  changes: [(Doc, Change)],
  document: Doc,
) -> Bool {
  identical(after.stack(document), @kept_by(changes, document))
    and after.cursors.get(document)
      == if is_changed(changes, document) { none } else { @cursors.get(document) }
}

// A document that's changed has the new entry in place of its undone ones, and any other is as it
// was.
spec fn History.records(
  self,
  after: History<Doc, Change>,
  action: ActionId,
  label: Str,
  document: Doc,
  changes: [(Doc, Change)],
) -> Bool {
  is_recorded(@kept_by(changes, document), after.stack(document), action, label, document, changes)
    and after.cursor(document)
      == @cursor(document) + if is_changed(changes, document) { 1 } else { 0 }
}

// The document's next step to undo is local and has this label, and there's nothing to redo.
spec fn History.is_joinable(self, label: Str, document: Doc) -> Bool {
  entry = @stack(document).get(@next(:undo, document)) else return false
  not @links.has(entry.action) and entry.label == label and not @has_next(:redo, document)
}

// The stack's last entry, which is this action's, gained the change, and nothing else is altered.
spec fn is_extended<Change: Owned>(
  before: [Entry<Change>],
  after: [Entry<Change>],
  action: ActionId,
  change: Change,
) -> Bool {
  last = before.size - 1
  after.size == before.size
    and last >= 0
    and identical(after[..last], before[..last])
    and before[last].action == action
    and is_joined(before[last], after[last], change)
}

// It's the same entry, with this change after its others.
spec fn is_joined<Change: Owned>(was: Entry<Change>, now: Entry<Change>, change: Change) -> Bool {
  now.action == was.action
    and now.piece == was.piece
    and now.label == was.label
    and now.joined == was.joined + 1
    and now.changes.size == was.changes.size + 1
    and identical(now.changes[..was.changes.size], was.changes[..])
    and identical(now.changes[was.changes.size], change)
}

// The stack gained one entry, which has the label, and all the changes to this document in their
// order. If there are none, it stayed the same.
spec fn is_recorded<Doc: Key + Copy + Owned, Change: Owned>(
  before: [Entry<Change>],
  after: [Entry<Change>],
  action: ActionId,
  label: Str,
  document: Doc,
  changes: [(Doc, Change)],
) -> Bool {
  mine = changes.filter(made => made.0 == document)
  if mine.size == 0 { return identical(after, before) }
  after.size == before.size + 1
    and identical(after[..before.size], before)
    and after[before.size].action == action
    and after[before.size].label == label
    and after[before.size].changes.size == mine.size
    and every at, made in mine { identical(after[before.size].changes[at], made.1) }
}

// A shared step loses a document exactly when its entry there is dropped, and stays shared in the
// rest. No other step becomes shared, unless it's a new one.
spec fn History.loses_just_dropped(self, after: History<Doc, Change>) -> Bool {
  (every action, _ in after.links { @links.has(action) or action == @next_action })
    and (every action, was in @links {
      every document, at in was.positions {
        reaches(after.links.get(action), document) == after.has_entry(action, document, at)
      }
    })
    and every action, was in @links {
      if after.links.get(action) is some(now) { is_left_of(now, was) }
    }
}

spec fn History.has_entry(self, action: ActionId, document: Doc, at: Int) -> Bool {
  @stack(document).get(at) is some(entry) and entry.action == action
}

spec fn reaches<Doc: Key + Copy + Owned>(link: Link<Doc>?, document: Doc) -> Bool {
  link is some(found) and found.positions.has(document)
}

// The link is as it was, except that each document that has left it is added once to those that it
// has lost.
spec fn is_left_of<Doc: Key + Copy + Owned>(now: Link<Doc>, was: Link<Doc>) -> Bool {
  (identical(now, was) or any document, _ in was.positions { not now.positions.has(document) })
    and (every document, at in now.positions { was.positions.get(document) == at })
    and was.lost.is_prefix_of(now.lost)
    and has_no_repeats(now.lost[was.lost.size..])
    and every document: Doc {
      now.lost[was.lost.size..].has(document)
        == (was.positions.has(document) and not now.positions.has(document))
    }
}
