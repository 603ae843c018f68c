// Terms and lemmas for the proof that walking a right plan's steps never finds it stale.

part of crossundo

// Where a cut leaves a document's cursor.
spec fn History.stop_in(self, cut: Map<Doc, Size>, document: Doc) -> Int {
  cut.get(document) else @cursor(document)
}

// The position of the first entry that's beyond a cut.
spec fn History.next_in(self, direction: Direction, cut: Map<Doc, Size>, document: Doc) -> Int {
  if direction is :undo { @stop_in(cut, document) - 1 } else { @stop_in(cut, document) }
}

// The cut moves these steps in this direction, and no others.
spec fn History.is_past(
  self,
  direction: Direction,
  cut: Map<Doc, Size>,
  steps: [Step<Doc>],
) -> Bool {
  @is_inside(direction, cut) and @moves_just(cut, steps)
}

// The step is the first that's beyond the cut in each of its documents.
spec fn History.is_next(self, direction: Direction, cut: Map<Doc, Size>, step: Step<Doc>) -> Bool {
  has_no_repeats(step.documents) and every document in step.documents {
    @stack(document).get(@next_in(direction, cut, document)) is some(entry)
      and @describes(step, document, entry)
  }
}

// The second cut goes one entry further in these documents, and is the same in any other.
spec fn History.goes_on(
  self,
  direction: Direction,
  before: Map<Doc, Size>,
  after: Map<Doc, Size>,
  documents: [Doc],
) -> Bool {
  every document: Doc {
    if documents.has(document) {
      after.get(document) is some(stop)
        and furthest(direction, stop) == @next_in(direction, before, document)
    } else {
      after.get(document) == before.get(document)
    }
  }
}

// Any entry that's nearer to the cursor belongs to a step that's taken sooner, so it's been passed.
proof fn entry_is_next<Doc: Key + Copy + Owned, Change: Owned>(
  history: History<Doc, Change>,
  direction: Direction,
  steps: [Step<Doc>],
  done: Size,
  cut: Map<Doc, Size>,
  document: Doc,
  at: Int,
) {
  require done < steps.size, 0 <= at < history.stack(document).size
  require history.describes(steps[done], document, history.stack(document)[at])
  require history.is_in_plan_order(direction, steps), has_no_repeats(steps)
  require history.skips_nothing(direction, steps), history.is_past(direction, cut, steps[..done])
  claim at == history.next_in(direction, cut, document)

  prove not history.lists(steps[..done], document, at)

  next = history.next_in(direction, cut, document)
  if next != at { prove history.lists(steps, document, next) }
}

proof fn step_is_next<Doc: Key + Copy + Owned, Change: Owned>(
  history: History<Doc, Change>,
  direction: Direction,
  requested: Doc,
  steps: [Step<Doc>],
  done: Size,
  cut: Map<Doc, Size>,
) {
  require done < steps.size, history.is_plan_for(direction, requested, steps)
  require history.skips_nothing(direction, steps), history.is_past(direction, cut, steps[..done])
  claim history.is_next(direction, cut, steps[done])
  claim if history.links.get(steps[done].action) is some(link) {
    steps[done].documents.size == link.positions.size
      and steps[done].forgotten.size == link.lost.size
  }

  step = steps[done]
  prove every document, stack in history.stacks {
    every at, entry in stack {
      if history.describes(step, document, entry) {
        at == history.next_in(direction, cut, document)
      }
    }
  } by {
    entry_is_next(history, direction, steps, done, cut, document, at)
  }

  if history.links.get(step.action) is some(link) {
    prove step.documents == link.positions.keys()
    prove every document, at in link.positions {
      history.stack(document).get(at) is some(entry) and history.describes(step, document, entry)
    }
  }
}

proof fn is_past_one_more<Doc: Key + Copy + Owned, Change: Owned>(
  history: History<Doc, Change>,
  direction: Direction,
  steps: [Step<Doc>],
  done: Size,
  before: Map<Doc, Size>,
  after: Map<Doc, Size>,
) {
  require done < steps.size, history.is_past(direction, before, steps[..done])
  require history.is_next(direction, before, steps[done])
  require history.goes_on(direction, before, after, steps[done].documents)
  claim history.is_past(direction, after, steps[..done + 1])

  step = steps[done]
  prove every document, stack in history.stacks {
    every at, entry in stack {
      history.describes(step, document, entry)
        == (step.documents.has(document) and at == history.next_in(direction, before, document))
    }
  }

  prove every document, stack in history.stacks {
    every at, entry in stack {
      history.lists(steps[..done + 1], document, at)
        == (history.lists(steps[..done], document, at) or history.describes(step, document, entry))
    }
  }
}
