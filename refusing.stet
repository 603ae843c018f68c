// Decides whether a plan may run. The reason for a refusal is the first of these that applies:
// 1. The plan is stale, since the same request would now give another.
// 2. One of its steps has lost a document, and must be split.
// 3. One of its documents is closed.
//
// Planning again and comparing is what tells whether it's stale, and lets it outlive work that
// doesn't affect it. But the new plan may be far larger than the one that's held. So a walk through
// the held steps comes first, and rules the plan out unless they include all that's forced.

part of crossundo

// Returns the cut that carries out these steps, or fails with the reason to refuse them.
fn History.cut_to_run(
  self,
  direction: Direction,
  document: Doc,
  steps: [Step<Doc>],
) -> Map<Doc, Size> fails Refusal<Doc> {
  claim @has_next(direction, document) or fails :stale
  claim if @has_next(direction, document) and @steps_for(direction, document) returns now {
    (fails :stale) == (now[..] != steps)
  }

  claim if fails Refusal(reason) { reason is :stale or @is_obstacle(direction, reason, steps) }
  claim if succeeds { @is_inside(direction, result) and @is_whole(result) }
  claim if succeeds { @moves_just(result, steps) and @is_unblocked(steps) }

  if not @includes_all_forced(direction, document, steps) { fail :stale }
  cut = @cut_for(direction, document)
  if @steps_in(direction, cut)[..] != steps { fail :stale }
  if @obstacle(direction, steps) is some(refusal) { fail refusal }
  proof cut_moves_just(self, direction, steps, cut)
  cut
}

// Whether these steps could be taken one after another, each in all of its documents, and would
// take this document's next step. If so, the request forces none but these, so a new plan is no
// larger. It only looks at the entries that the steps name.
fn History.includes_all_forced(
  self,
  direction: Direction,
  document: Doc,
  steps: [Step<Doc>],
) -> Bool {
  spec is_right = @is_plan_for(direction, document, steps) and @skips_nothing(direction, steps)

  claim if is_right { result }
  claim if result { @has_next(direction, document) }

  var cut = Map<Doc, Size>()
  for done, step in steps {
    invariant if is_right { @is_past(direction, cut, steps[..done]) }
    invariant every other, _ in cut { @has_next(direction, other) }

    spec before = cut
    proof if is_right { step_is_next(self, direction, document, steps, done, cut) }
    if not @is_cheap_to_replan(step) or not @advance_if_next(direction, edit cut, step) {
      return false
    }

    proof if is_right { is_past_one_more(self, direction, steps, done, before, cut) }
  }

  cut.has(document)
}

// Whether planning this step again would cost no more than the step that's held. That takes naming
// as many documents as it has now, and as it has lost. This only bounds the cost, since comparing
// the plans would find any other step stale too.
fn History.is_cheap_to_replan(self, step: Step<Doc>) -> Bool {
  link = @links.get(step.action) else return true
  step.documents.size == link.positions.size and step.forgotten.size == link.lost.size
}

// Takes the cut past a step in each of its documents, or returns false if it isn't next in one.
fn History.advance_if_next(
  self,
  direction: Direction,
  edit cut: Map<Doc, Size>,
  step: Step<Doc>,
) -> Bool {
  spec is_next = old @is_next(direction, cut, step)

  claim if is_next { result and @goes_on(direction, old cut, cut, step.documents) }
  claim every other, _ in cut { (old cut).has(other) or @has_next(direction, other) }

  for done, document in step.documents {
    invariant if is_next { @goes_on(direction, old cut, cut, step.documents[..done]) }

    next = direction.next_entry(@cursor_after(cut, document))
    entry = @entries(document).get(next) else return false
    if entry.action != step.action { return false }
    cut[document] = direction.cursor_past(next)
  }

  true
}

// Says what holds back a plan that isn't stale. Only the claims need to know its direction.
fn History.obstacle(self, direction: Direction, steps: [Step<Doc>]) -> Refusal<Doc>? {
  // Only the pieces of a split step have the same action, and a piece has lost no document.
  proved require every later, one in steps {
    every earlier in 0..later {
      one.forgotten.is_empty() or is_sooner(direction, steps[earlier].action, one.action)
    }
  }

  claim @is_obstacle(direction, result, steps)
  claim (result is none) == @is_unblocked(steps)

  // This comes first, since the splits may leave fewer documents to reopen.
  with_lost = steps.filter(step => not step.forgotten.is_empty())
  if not with_lost.is_empty() { return :must_split(with_lost.map(step => step.action)) }

  closed = @closed_in(steps)
  prove if closed.size > 0 { closed.has(closed[0]) }
  if closed.is_empty() { none } else { :closed(closed) }
}

fn History.closed_in(self, steps: [Step<Doc>]) -> List<Doc> {
  claim @lists_closed(result, steps)

  var closed = Set<Doc>()
  for done, step in steps {
    invariant every other: Doc {
      closed.has(other) == (@closed.has(other) and touches(steps[..done], other))
    }

    for at, document in step.documents {
      invariant every other: Doc {
        closed.has(other)
          == (@closed.has(other)
            and (touches(steps[..done], other) or step.documents[..at].has(other)))
      }

      if @is_closed(document) { closed.add(document) }
    }
  }

  closed.keys()
}
