// Terms for why a plan that isn't stale may still be refused.

part of crossundo

// This is the first reason that applies to steps that aren't stale, and it lists just what's in the
// way.
spec fn History.is_obstacle(
  self,
  direction: Direction,
  refusal: Refusal<Doc>?,
  steps: [Step<Doc>],
) -> Bool {
  match refusal {
    none => @is_unblocked(steps)
    some(:stale) => false
    some(:must_split(actions)) => actions.size > 0 and lists_must_split(direction, actions, steps)
    some(:closed(documents)) => documents.size > 0
      and @lists_closed(documents, steps)
      and every step in steps { step.forgotten.is_empty() }
  }
}

// None of the steps touched a document that's closed, or has lost one.
spec fn History.is_unblocked(self, steps: [Step<Doc>]) -> Bool {
  every step in steps {
    step.forgotten.is_empty() and every document in step.documents { not @closed.has(document) }
  }
}

// These are the actions of the steps that have lost a document. They're in the plan's order, and
// none is repeated, since splitting one twice would fail.
spec fn lists_must_split<Doc: Key + Copy + Owned>(
  direction: Direction,
  actions: [ActionId],
  steps: [Step<Doc>],
) -> Bool {
  (every action: ActionId {
    actions.has(action) == any step in steps { step.action == action and step.forgotten.size > 0 }
  })
    and every later in 0..actions.size {
      every earlier in 0..later { is_sooner(direction, actions[earlier], actions[later]) }
    }
}

// These are the closed documents that the steps touch, each once.
spec fn History.lists_closed(self, documents: [Doc], steps: [Step<Doc>]) -> Bool {
  has_no_repeats(documents) and every document: Doc {
    documents.has(document) == (@closed.has(document) and touches(steps, document))
  }
}
