// Terms and lemmas that only the proofs about plans need.

part of crossundo

// The search has either cut below this entry, or has it on its list.
spec fn History.is_covered(
  self,
  cut: Map<Doc, Size>,
  pending: [(Doc, Size)],
  document: Doc,
  position: Size,
) -> Bool {
  @moves(cut, document, position) or pending.has((document, position))
}

// The entry is part of the requested step, or of a newer one. So it's never another piece of it.
spec fn History.is_no_older(self, requested: Doc, document: Doc, at: Int) -> Bool {
  latest = @stack(requested).get(@cursor(requested) - 1) else return false
  entry = @stack(document).get(at) else return false
  entry.action > latest.action
    or (entry.action == latest.action and (@links.has(entry.action) or document == requested))
}

spec fn History.lists_range(self, steps: [Step<Doc>], document: Doc, start: Int, end: Int) -> Bool {
  every at in start..end { @lists(steps, document, at) }
}

spec fn History.is_place_above(self, cut: Map<Doc, Size>, place: Place<Doc>) -> Bool {
  @moves(cut, place.document, place.at)
    and place.at < @stack(place.document).size
    and @stack(place.document)[place.at].action == place.action
    and @stack(place.document)[place.at].piece == place.piece
}

// No two of the places are in the same step.
spec fn History.are_distinct(self, places: [Place<Doc>]) -> Bool {
  every later, one in places {
    every earlier in 0..later {
      if one.action == places[earlier].action {
        not @links.has(one.action) and one.document != places[earlier].document
      }
    }
  }
}

// Each entry in this range has a place of its own, or is part of a shared step that has one.
spec fn History.has_places(
  self,
  places: [Place<Doc>],
  document: Doc,
  start: Int,
  end: Int,
) -> Bool {
  every at in start..end {
    0 <= at < @stack(document).size and any place in places {
      place.action == @stack(document)[at].action
        and (@links.has(place.action) or place.document == document)
    }
  }
}

spec fn History.is_above(self, cut: Map<Doc, Size>, step: Step<Doc>) -> Bool {
  any document, kept in cut {
    any at in kept..@cursor(document) { @describes(step, document, @stack(document)[at]) }
  }
}

// A cut that has to reach an entry has to take those above it too.
proof fn steps_are_forced<Doc: Key + Copy + Owned, Change: Owned>(
  history: History<Doc, Change>,
  requested: Doc,
  steps: [Step<Doc>],
  cut: Map<Doc, Size>,
) {
  require history.is_forced(requested, cut), every step in steps { history.is_above(cut, step) }
  claim every step in steps { history.is_forced_step(requested, step) }

  prove every document, kept in cut {
    every at in kept..history.cursor(document) { history.is_forced_at(requested, document, at) }
  }
}

// The requested step is older than all the others, so sorting puts it last.
proof fn requested_is_last<Doc: Key + Copy + Owned, Change: Owned>(
  history: History<Doc, Change>,
  requested: Doc,
  steps: [Step<Doc>],
  cut: Map<Doc, Size>,
) {
  require history.lists(steps, requested, history.cursor(requested) - 1)
  require every document, kept in cut { history.is_no_older(requested, document, kept) }
  require every step in steps { history.is_above(cut, step) }
  require history.is_in_turn(steps)
  claim history.ends_with_request(requested, steps)
}

// A step names the document of each of its entries.
proof fn steps_name_documents<Doc: Key + Copy + Owned, Change: Owned>(
  history: History<Doc, Change>,
  steps: [Step<Doc>],
) {
  claim every step in steps {
    every document, stack in history.stacks {
      every entry in stack {
        if history.describes(step, document, entry) { step.documents.has(document) }
      }
    }
  }
}

proof fn cut_is_touched<Doc: Key + Copy + Owned, Change: Owned>(
  history: History<Doc, Change>,
  steps: [Step<Doc>],
  cut: Map<Doc, Size>,
) {
  require every document, kept in cut { history.lists(steps, document, kept) }
  claim every document, _ in cut { touches(steps, document) }
}

// A whole cut treats all the entries of one step alike.
proof fn step_is_cut<Doc: Key + Copy + Owned, Change: Owned>(
  history: History<Doc, Change>,
  cut: Map<Doc, Size>,
  step: Step<Doc>,
  one: Doc,
  one_at: Int,
  other: Doc,
  other_at: Int,
) {
  require history.is_whole(cut)
  require 0 <= one_at < history.stack(one).size, 0 <= other_at < history.stack(other).size
  require history.describes(step, one, history.stack(one)[one_at])
  require history.describes(step, other, history.stack(other)[other_at])
  claim history.moves(cut, one, one_at) == history.moves(cut, other, other_at)
}

// The steps that were approved are the ones that the cut removes.
proof fn plan_matches_cut<Doc: Key + Copy + Owned, Change: Owned>(
  history: History<Doc, Change>,
  requested: Doc,
  steps: [Step<Doc>],
  cut: Map<Doc, Size>,
) {
  require history.is_plan_for(requested, steps)
  require history.can_undo(requested, cut), history.is_forced(requested, cut)
  claim every document, stack in history.stacks {
    every at in 0..stack.size {
      history.moves(cut, document, at) == history.lists(steps, document, at)
    }
  }

  prove every step in steps {
    every one, one_stack in history.stacks {
      every one_at, one_entry in one_stack {
        every other, other_stack in history.stacks {
          every other_at, other_entry in other_stack {
            if history.describes(step, one, one_entry)
                and history.describes(step, other, other_entry) {
              history.moves(cut, one, one_at) == history.moves(cut, other, other_at)
            }
          }
        }
      }
    }
  } by {
    step_is_cut(history, cut, step, one, one_at, other, other_at)
  }
}

// What `refusal` found out about the steps holds for the cut too.
proof fn cut_is_unblocked<Doc: Key + Copy + Owned, Change: Owned>(
  history: History<Doc, Change>,
  steps: [Step<Doc>],
  cut: Map<Doc, Size>,
) {
  require history.is_inside(cut)
  require every document, stack in history.stacks {
    every at in 0..stack.size {
      history.moves(cut, document, at) == history.lists(steps, document, at)
    }
  }

  require history.is_unblocked(steps)
  claim every document, _ in cut { not history.closed.has(document) }
  claim every _, link in history.links {
    link.forgotten.is_empty()
      or every document, at in link.positions { not history.moves(cut, document, at) }
  }

  prove every document, kept in cut { history.lists(steps, document, kept) }
  prove every _, link in history.links {
    every document, at in link.positions {
      if history.moves(cut, document, at) { history.lists(steps, document, at) }
    }
  }
}

// Only the pieces of a split step have the same action, and a piece has no forgotten document.
proof fn incomplete_are_descending<Doc: Key + Copy + Owned>(steps: [Step<Doc>]) {
  require every later, one in steps {
    every earlier in 0..later {
      one.forgotten.is_empty() or steps[earlier].action > one.action
    }
  }

  claim is_descending(steps.filter(step => not step.forgotten.is_empty()).map(step => step.action))

  if steps.size > 0 { incomplete_are_descending(steps[..steps.size - 1]) }
}
