// Terms and lemmas for the proofs about plans. No pub function's claim rests on these terms.

part of crossundo

// The search has either moved past this entry, or has it on its list.
spec fn History.is_covered(
  self,
  cut: Map<Doc, Size>,
  pending: [(Doc, Size)],
  document: Doc,
  position: Size,
) -> Bool {
  @moves(cut, document, position) or pending.has((document, position))
}

// How many more of a document's entries the search could reach.
spec fn History.left_beyond(self, direction: Direction, cut: Map<Doc, Size>, document: Doc) -> Int {
  stop = cut.get(document) else @cursor(document)
  if direction is :undo { stop } else { @stack(document).size - stop }
}

// The entry is part of the requested step, or of an action that's taken sooner. So it's never
// another piece of it.
spec fn History.is_no_later(
  self,
  direction: Direction,
  requested: Doc,
  document: Doc,
  at: Int,
) -> Bool {
  next = @stack(requested).get(@next(direction, requested)) else return false
  entry = @stack(document).get(at) else return false
  is_sooner(direction, entry.action, next.action)
    or (entry.action == next.action and (@links.has(entry.action) or document == requested))
}

// A cursor that goes to `stop` passes the entries in low..high.
spec fn History.low(self, document: Doc, stop: Int) -> Int { min(stop, @cursor(document)) }

spec fn History.high(self, document: Doc, stop: Int) -> Int { max(stop, @cursor(document)) }

spec fn History.is_place_in(self, cut: Map<Doc, Size>, place: Place<Doc>) -> Bool {
  @moves(cut, place.document, place.at)
    and place.at < @stack(place.document).size
    and @stack(place.document)[place.at].action == place.action
    and @stack(place.document)[place.at].piece == place.piece
}

// No two of the places are in the same step.
spec fn History.are_distinct(self, places: [Place<Doc>]) -> Bool {
  every later, one in places {
    every earlier in 0..later {
      if one.action == places[earlier].action {
        not @links.has(one.action) and one.document != places[earlier].document
      }
    }
  }
}

// Each entry in this range has a place of its own, or is part of a shared step that has one.
spec fn History.has_places(
  self,
  places: [Place<Doc>],
  document: Doc,
  start: Int,
  end: Int,
) -> Bool {
  every at in start..end {
    0 <= at < @stack(document).size and any place in places {
      place.action == @stack(document)[at].action
        and (@links.has(place.action) or place.document == document)
    }
  }
}

spec fn History.is_step_in(self, cut: Map<Doc, Size>, step: Step<Doc>) -> Bool {
  any document, stop in cut {
    any at in @low(document, stop)..@high(document, stop) {
      @stack(document).get(at) is some(entry) and @describes(step, document, entry)
    }
  }
}

// The cut moves the entries of these steps, and no others.
spec fn History.moves_just(self, cut: Map<Doc, Size>, steps: [Step<Doc>]) -> Bool {
  every document, stack in @stacks {
    every at in 0..stack.size { @moves(cut, document, at) == @lists(steps, document, at) }
  }
}

// A cut that has to reach an entry has to take those on the way too.
proof fn steps_are_forced<Doc: Key + Copy + Owned, Change: Owned>(
  history: History<Doc, Change>,
  direction: Direction,
  requested: Doc,
  steps: [Step<Doc>],
  cut: Map<Doc, Size>,
) {
  require history.is_inside(direction, cut)
  require history.is_forced(direction, requested, cut),
    every step in steps { history.is_step_in(cut, step) }
  claim every step in steps { history.is_forced_step(direction, requested, step) }

  prove every document, stop in cut {
    every at in history.low(document, stop)..history.high(document, stop) {
      history.is_forced_at(direction, requested, document, at)
    }
  }
}

// The requested step is taken after all the others, so sorting puts it last.
proof fn requested_is_last<Doc: Key + Copy + Owned, Change: Owned>(
  history: History<Doc, Change>,
  direction: Direction,
  requested: Doc,
  steps: [Step<Doc>],
  cut: Map<Doc, Size>,
) {
  require history.lists(steps, requested, history.next(direction, requested))
  require every document, stop in cut {
    history.is_no_later(direction, requested, document, furthest(direction, stop))
  }

  require every step in steps { history.is_step_in(cut, step) }
  require history.is_inside(direction, cut), history.is_in_plan_order(direction, steps)
  claim history.ends_with_request(direction, requested, steps)
}

// A step names the document of each of its entries.
proof fn steps_name_documents<Doc: Key + Copy + Owned, Change: Owned>(
  history: History<Doc, Change>,
  steps: [Step<Doc>],
) {
  claim every step in steps {
    every document, stack in history.stacks {
      every entry in stack {
        if history.describes(step, document, entry) { step.documents.has(document) }
      }
    }
  }
}

proof fn cut_is_touched<Doc: Key + Copy + Owned, Change: Owned>(
  history: History<Doc, Change>,
  direction: Direction,
  steps: [Step<Doc>],
  cut: Map<Doc, Size>,
) {
  require every document, stop in cut { history.lists(steps, document, furthest(direction, stop)) }
  claim every document, _ in cut { touches(steps, document) }
}

// A whole cut treats all the entries of one step alike.
proof fn steps_are_cut<Doc: Key + Copy + Owned, Change: Owned>(
  history: History<Doc, Change>,
  cut: Map<Doc, Size>,
  steps: [Step<Doc>],
) {
  require history.is_whole(cut)
  claim every step in steps {
    every one, one_stack in history.stacks {
      every one_at, one_entry in one_stack {
        every other, other_stack in history.stacks {
          every other_at, other_entry in other_stack {
            if history.describes(step, one, one_entry)
                and history.describes(step, other, other_entry) {
              history.moves(cut, one, one_at) == history.moves(cut, other, other_at)
            }
          }
        }
      }
    }
  }
}

// The steps that were approved are the ones that the cut moves.
proof fn plan_matches_cut<Doc: Key + Copy + Owned, Change: Owned>(
  history: History<Doc, Change>,
  direction: Direction,
  requested: Doc,
  steps: [Step<Doc>],
  cut: Map<Doc, Size>,
) {
  require history.is_plan_for(direction, requested, steps)
  require history.fulfills(direction, requested, cut), history.is_forced(direction, requested, cut)
  claim history.moves_just(cut, steps)

  steps_are_cut(history, cut, steps)
}

// What `obstacle` found out about the steps holds for the cut too.
proof fn cut_is_unblocked<Doc: Key + Copy + Owned, Change: Owned>(
  history: History<Doc, Change>,
  direction: Direction,
  steps: [Step<Doc>],
  cut: Map<Doc, Size>,
) {
  require history.is_inside(direction, cut)
  require history.moves_just(cut, steps)

  require history.is_unblocked(steps)
  claim every document, _ in cut { not history.closed.has(document) }
  claim every _, link in history.links {
    link.lost.is_empty()
      or every document, at in link.positions { not history.moves(cut, document, at) }
  }

  prove every document, stop in cut { history.lists(steps, document, furthest(direction, stop)) }
  prove every _, link in history.links {
    every document, at in link.positions {
      if history.moves(cut, document, at) { history.lists(steps, document, at) }
    }
  }
}

// A whole cut moves just the steps that `steps_in` finds in it.
proof fn cut_moves_just<Doc: Key + Copy + Owned, Change: Owned>(
  history: History<Doc, Change>,
  direction: Direction,
  steps: [Step<Doc>],
  cut: Map<Doc, Size>,
) {
  require history.is_inside(direction, cut), history.is_whole(cut)
  require every step in steps { history.is_step_in(cut, step) }
  require every document, stop in cut { history.lists_up_to(steps, document, stop) }
  claim history.moves_just(cut, steps)

  steps_are_cut(history, cut, steps)
  prove every document, stack in history.stacks {
    every at in 0..stack.size {
      if history.lists(steps, document, at) { history.moves(cut, document, at) }
    }
  }
}

proof fn cut_skips_nothing<Doc: Key + Copy + Owned, Change: Owned>(
  history: History<Doc, Change>,
  direction: Direction,
  steps: [Step<Doc>],
  cut: Map<Doc, Size>,
) {
  require history.is_inside(direction, cut), history.moves_just(cut, steps)
  claim history.skips_nothing(direction, steps)
}
