// The terms that the claims are written in. None of this is compiled.

part of crossundo

// A document's entries. Claims use this and not `entries`, because an importer's release won't
// assume that ordinary code in a claim returns, and would then refuse the guards that rely on it.
spec fn History.stack(self, document: Doc) -> [Entry<Change>] { list_at(@stacks, document) }

// Each stack is in the order that its steps were recorded in.
spec fn is_in_order<Doc: Key + Copy + Owned, Change: Owned>(
  stacks: Map<Doc, List<Entry<Change>>>,
  next_action: ActionId,
) -> Bool {
  every _, stack in stacks {
    every later, entry in stack {
      entry.action < next_action
        and every earlier in 0..later { stack[earlier].action < entry.action }
    }
  }
}

// Each position in a link has an entry of that link's step.
spec fn links_find_entries<Doc: Key + Copy + Owned, Change: Owned>(
  links: Map<ActionId, Link<Doc>>,
  stacks: Map<Doc, List<Entry<Change>>>,
) -> Bool {
  every action, link in links {
    every document, at in link.positions {
      stacks.get(document) is some(stack) and at < stack.size and stack[at].action == action
    }
  }
}

// Each entry of a shared step is in that step's link.
spec fn links_miss_nothing<Doc: Key + Copy + Owned, Change: Owned>(
  links: Map<ActionId, Link<Doc>>,
  stacks: Map<Doc, List<Entry<Change>>>,
) -> Bool {
  every document, stack in stacks {
    every at, entry in stack {
      if links.get(entry.action) is some(link) { link.positions.get(document) == at }
    }
  }
}

// An action's entries have the same label, and each has its own piece number.
spec fn entries_agree<Doc: Key + Copy + Owned, Change: Owned>(
  stacks: Map<Doc, List<Entry<Change>>>,
) -> Bool {
  every one_document, one_stack in stacks {
    every other_document, other_stack in stacks {
      every one in one_stack {
        every other in other_stack {
          if one.action == other.action {
            one.label == other.label
              and (one.piece != other.piece or one_document == other_document)
          }
        }
      }
    }
  }
}

// Whether a cut undoes the entry at this position.
spec fn undoes<Doc: Key + Copy + Owned>(cut: Map<Doc, Size>, document: Doc, at: Int) -> Bool {
  cut.get(document) is some(kept) and kept <= at
}

spec fn undoes_all<Doc: Key + Copy + Owned>(cut: Map<Doc, Size>, link: Link<Doc>) -> Bool {
  every document, at in link.positions { undoes(cut, document, at) }
}

// The cut undoes something in each document that it names.
spec fn History.is_inside(self, cut: Map<Doc, Size>) -> Bool {
  every document, kept in cut { kept < @stack(document).size }
}

// The cut undoes each shared step in all of its documents or in none.
spec fn History.is_whole(self, cut: Map<Doc, Size>) -> Bool {
  every _, link in @links {
    every one, one_at in link.positions {
      every other, other_at in link.positions {
        undoes(cut, one, one_at) == undoes(cut, other, other_at)
      }
    }
  }
}

// The cut is a legal way to undo this document's latest step.
spec fn History.can_undo(self, requested: Doc, cut: Map<Doc, Size>) -> Bool {
  undoes(cut, requested, @stack(requested).size - 1) and @is_whole(cut)
}

// There's no legal way to undo the request that keeps this entry.
spec fn History.is_forced_at(self, requested: Doc, document: Doc, at: Int) -> Bool {
  every cut: Map<Doc, Size> {
    if @can_undo(requested, cut) { undoes(cut, document, at) }
  }
}

// Every legal way to undo the request undoes all that this cut does.
spec fn History.is_forced(self, requested: Doc, cut: Map<Doc, Size>) -> Bool {
  every document, kept in cut { @is_forced_at(requested, document, kept) }
}

// The step is the one that this entry belongs to, with its label, all of its documents and no
// others.
spec fn History.describes(self, step: Step<Doc>, document: Doc, entry: Entry<Change>) -> Bool {
  step.action == entry.action
    and step.label == entry.label
    and if @links.get(entry.action) is some(link) {
      step.documents == link.positions.keys() and step.forgotten == link.forgotten
    } else {
      step.documents == [document] and step.forgotten.is_empty()
    }
}

// One of the steps is that of the entry at this position.
spec fn History.lists(self, steps: [Step<Doc>], document: Doc, at: Int) -> Bool {
  0 <= at < @stack(document).size
    and any step in steps { @describes(step, document, @stack(document)[at]) }
}

spec fn is_newest_first<Doc: Key + Copy + Owned>(steps: [Step<Doc>]) -> Bool {
  every at in 1..steps.size { steps[at - 1].action >= steps[at].action }
}

// The first step is newer, or else they're pieces of one action and its piece number is lower.
spec fn History.comes_before(self, one: Step<Doc>, other: Step<Doc>) -> Bool {
  one.action > other.action
    or (one.action == other.action and every one_document, one_stack in @stacks {
      every other_document, other_stack in @stacks {
        every one_entry in one_stack {
          every other_entry in other_stack {
            if @describes(one, one_document, one_entry)
                and @describes(other, other_document, other_entry) {
              one_entry.piece < other_entry.piece
            }
          }
        }
      }
    })
}

spec fn History.is_in_turn(self, steps: [Step<Doc>]) -> Bool {
  every later in 0..steps.size {
    every earlier in 0..later { @comes_before(steps[earlier], steps[later]) }
  }
}

spec fn has_no_repeats<Item: Exact + Equal>(items: [Item]) -> Bool {
  every later in 0..items.size {
    every earlier in 0..later { items[earlier] != items[later] }
  }
}

// The step is in the history, and there's no legal way to undo the request that keeps it.
spec fn History.is_forced_step(self, requested: Doc, step: Step<Doc>) -> Bool {
  any document, stack in @stacks {
    any at, entry in stack {
      @describes(step, document, entry) and @is_forced_at(requested, document, at)
    }
  }
}

// The last step is the requested document's latest.
spec fn History.ends_with_request(self, requested: Doc, steps: [Step<Doc>]) -> Bool {
  steps.last() is some(step)
    and @stack(requested).last() is some(entry)
    and @describes(step, requested, entry)
}

// These are the steps that the request forces, all of them and no others, each once.
spec fn History.is_plan_for(self, requested: Doc, steps: [Step<Doc>]) -> Bool {
  is_newest_first(steps)
    and @is_in_turn(steps)
    and has_no_repeats(steps)
    and @ends_with_request(requested, steps)
    and (every step in steps { @is_forced_step(requested, step) })
    and every document, stack in @stacks {
      every at in 0..stack.size {
        if @is_forced_at(requested, document, at) { @lists(steps, document, at) }
      }
    }
}

// None of the steps touched a document that's closed or forgotten.
spec fn History.is_unblocked(self, steps: [Step<Doc>]) -> Bool {
  every step in steps {
    step.forgotten.is_empty() and every document in step.documents { not @closed.has(document) }
  }
}

// These are the actions of the steps that have lost a document, and there's at least one.
spec fn lists_incomplete<Doc: Key + Copy + Owned>(actions: [ActionId], steps: [Step<Doc>]) -> Bool {
  actions.size > 0 and every action: ActionId {
    actions.has(action) == any step in steps { step.action == action and step.forgotten.size > 0 }
  }
}

// The actions are newest first, and none is repeated, since splitting one twice would fail.
spec fn is_descending(actions: [ActionId]) -> Bool {
  every later in 0..actions.size {
    every earlier in 0..later { actions[earlier] > actions[later] }
  }
}

// These are the closed documents that the steps touch, each once.
spec fn History.lists_closed(self, documents: [Doc], steps: [Step<Doc>]) -> Bool {
  has_no_repeats(documents) and every document: Doc {
    documents.has(document) == (@closed.has(document) and touches(steps, document))
  }
}

spec fn touches<Doc: Key + Copy + Owned>(steps: [Step<Doc>], document: Doc) -> Bool {
  any step in steps { step.documents.has(document) }
}

// The stack lost entries only from its end, and `undone` has all their changes, in reverse order.
spec fn is_rolled_back<Change: Owned>(
  before: [Entry<Change>],
  after: [Entry<Change>],
  undone: [Frozen<Change>],
) -> Bool {
  after.size <= before.size
    and identical(after, before[..after.size])
    and identical(undone, changes_in(before[after.size..]).reversed())
}

spec fn changes_in<Change: Owned>(entries: [Entry<Change>]) -> [Frozen<Change>] {
  entries.flat_map(entry => entry.changes)
}

spec fn list_at<Doc: Key + Copy + Owned, Item: Owned>(
  lists: Map<Doc, List<Item>>,
  document: Doc,
) -> [Item] {
  if lists.get(document) is some(list) { list } else { [] }
}

// The stack gained one entry, which has the label, and all the changes to this document in their
// order. If there are none, it stayed the same.
spec fn is_recorded<Doc: Key + Copy + Owned, Change: Owned>(
  before: [Entry<Change>],
  after: [Entry<Change>],
  action: ActionId,
  label: Str,
  document: Doc,
  changes: [(Doc, Change)],
) -> Bool {
  mine = changes.filter(made => made.0 == document)
  if mine.size == 0 { return identical(after, before) }
  after.size == before.size + 1
    and identical(after[..before.size], before)
    and after[before.size].action == action
    and after[before.size].label == label
    and after[before.size].changes.size == mine.size
    and every at, made in mine { identical(after[before.size].changes[at].value, made.1) }
}

// What's left of a link once a document is forgotten. It only goes if it had no other document.
spec fn remembers<Doc: Key + Copy + Owned>(now: Link<Doc>?, was: Link<Doc>, document: Doc) -> Bool {
  link = now
    else return was.positions.has(document)
      and every other, _ in was.positions { other == document }
  not link.positions.is_empty()
    and not link.positions.has(document)
    and (every other: Doc {
      other == document or link.positions.get(other) == was.positions.get(other)
    })
    and link.forgotten
      == if was.positions.has(document) { was.forgotten + [document] } else { was.forgotten }
}
