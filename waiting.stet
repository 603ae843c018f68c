// Rules out a stale plan without making the new one, which may be far larger.

part of crossundo

// Whether these steps could be taken one after another, each in all of its documents, and would
// take this document's next step. If so, the request forces none but these. It only looks at the
// entries that the steps name.
fn History.are_enough(self, direction: Direction, document: Doc, steps: [Step<Doc>]) -> Bool {
  spec is_right = @is_plan_for(direction, document, steps) and @skips_nothing(direction, steps)

  claim if is_right { result }

  var cut = Map<Doc, Size>()
  for done, step in steps {
    invariant if is_right { @is_past(direction, cut, steps[..done]) }

    spec before = cut
    proof if is_right { step_is_next(self, direction, document, steps, done, cut) }
    if not @is_full_width(step) or not @pass(direction, edit cut, step) { return false }
    proof if is_right { is_past_one_more(self, direction, steps, done, before, cut) }
  }

  cut.has(document)
}

// Whether a step that's still shared names as many documents as it has, and as it has lost.
fn History.is_full_width(self, step: Step<Doc>) -> Bool {
  link = @links.get(step.action) else return true
  step.documents.size == link.positions.size and step.forgotten.size == link.lost.size
}

// Takes the cut past a step in each of its documents, or returns false if it isn't next in one.
fn History.pass(self, direction: Direction, edit cut: Map<Doc, Size>, step: Step<Doc>) -> Bool {
  spec is_next = old @is_next(direction, cut, step)

  claim if is_next { result and @goes_on(direction, old cut, cut, step.documents) }

  for done, document in step.documents {
    invariant if is_next { @goes_on(direction, old cut, cut, step.documents[..done]) }

    kept = cut.get(document) else @done_count(document)
    next = if direction is :undo { kept - 1 } else { kept }
    entry = @entries(document).get(next) else return false
    if entry.action != step.action { return false }
    cut[document] = if direction is :undo { next } else { next + 1 }
  }

  true
}
