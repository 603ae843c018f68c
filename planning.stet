// Finds the steps that an undo or a redo forces.
//
// A document's steps are undone and redone in order, so either can be described by a cut, which
// says where each document's cursor stops: how many of its entries are done afterwards. A document
// that isn't in the cut stays as it is.

part of crossundo

type Direction = undo | redo

// Returns the position of the entry that a cursor would pass next, which may be off the stack.
fn Direction.next_entry(self, cursor: Size) -> Int {
  if self is :undo { cursor - 1 } else { cursor }
}

// Returns where a cursor is once it has just passed the entry at this position.
fn Direction.cursor_past(self, at: Size) -> Int {
  if self is :undo { at } else { at + 1 }
}

// Whether a cursor has already passed the entry at this position.
fn Direction.has_passed(self, cursor: Size, at: Size) -> Bool {
  if self is :undo { cursor <= at } else { cursor > at }
}

// Returns where a cut leaves a document's cursor. It's inline since a call adds about 5% to the
// cost of refusing a stale plan.
inline fn History.cursor_after(self, cut: Map<Doc, Size>, document: Doc) -> Size {
  cut.get(document) else @done_count(document)
}

// Returns the steps of the plan that this request gives, in the order to carry them out.
fn History.steps_for(self, direction: Direction, document: Doc) -> List<Step<Doc>> {
  proved require @has_next(direction, document)
  claim @is_plan_for(direction, document, result)
  claim @skips_nothing(direction, result)
  claim every step in result { step.is_shared() == @links.has(step.action) }

  cut = @cut_for(direction, document)
  steps = @steps_in(direction, cut)
  proof steps_are_forced(self, direction, document, steps, cut)
  proof requested_is_last(self, direction, document, steps, cut)
  proof cut_moves_just(self, direction, steps, cut)
  proof cut_skips_nothing(self, direction, steps, cut)
  steps
}

// Returns the nearest cut that moves this document's next step and leaves no shared step half
// moved. It starts just past that step, and goes further only where a shared step needs it to.
fn History.cut_for(self, direction: Direction, document: Doc) -> Map<Doc, Size> {
  proved require @has_next(direction, document)
  claim terminates
  claim @is_inside(direction, result)
  claim @fulfills(direction, document, result)
  claim @is_forced(direction, document, result)
  claim every other, stop in result {
    @is_no_later(direction, document, other, furthest(direction, stop))
  }

  requested = direction.next_entry(@done_count(document))
  var cut = Map<Doc, Size>(), followed = Set<ActionId>()
  var pending: List<(Doc, Size)> = [(document, requested)]
  while pending.pop() is some((reached, position)) {
    decreases (
      @stacks.entry_list().sum(stack => @left_beyond(direction, cut, stack.key)),
      pending.size,
    )
    invariant @is_inside(direction, cut)
    invariant every place in pending { @can_move(direction, place.0, place.1) }
    invariant @is_forced(direction, document, cut)
    invariant every place in pending { @is_forced_at(direction, document, place.0, place.1) }
    invariant every other, stop in cut {
      @is_no_later(direction, document, other, furthest(direction, stop))
    }

    invariant every place in pending { @is_no_later(direction, document, place.0, place.1) }
    invariant @is_covered(cut, pending, document, requested)
    invariant every action, link in @links {
      if followed.has(action) {
        every other, at in link.positions { @is_covered(cut, pending, other, at) }
      }
    }

    invariant every action, link in @links {
      every other, at in link.positions {
        if @moves(cut, other, at) { followed.has(action) }
      }
    }

    cursor = @cursor_after(cut, reached)
    if direction.has_passed(cursor, position) { continue }
    stop = direction.cursor_past(position)
    cut[reached] = stop
    stack = @entries(reached)
    spec pending_before = pending
    spec followed_before = followed
    for at in min(stop, cursor)..max(stop, cursor) {
      invariant every place in pending_before { pending.has(place) }
      invariant every place in pending { @can_move(direction, place.0, place.1) }
      invariant every place in pending { @is_forced_at(direction, document, place.0, place.1) }
      invariant every place in pending { @is_no_later(direction, document, place.0, place.1) }
      invariant every action, link in @links {
        if followed.has(action) {
          every other, other_at in link.positions { @is_covered(cut, pending, other, other_at) }
        }
      }

      invariant every action in followed_before { followed.has(action) }
      invariant every seen in min(stop, cursor)..at {
        if @links.has(stack[seen].action) { followed.has(stack[seen].action) }
      }

      action = stack[at].action

      // Following each link only once keeps a step with n documents from costing n * n.
      if @links.get(action) is some(link) and followed.add(action) {
        add_places(edit pending, link)
      }
    }
  }

  cut
}

fn add_places<Doc: Key + Copy + Owned>(edit pending: List<(Doc, Size)>, link: Link<Doc>) {
  claim every place in old pending { pending.has(place) }
  claim every document, position in link.positions { pending.has((document, position)) }
  claim every place in pending {
    (old pending).has(place) or link.positions.get(place.0) == place.1
  }

  for document, position in link.positions { pending.push((document, position)) }
}

// Where one of a step's entries is, along with what decides the step's turn in a plan.
data Place<Doc: Key + Copy + Owned> { action: ActionId, piece: Size, document: Doc, at: Size }

// Ties are broken by what was recorded, and not by how the search went, since a plan whose order
// changed would be stale.
fn goes_first<Doc: Key + Copy + Owned>(
  direction: Direction,
  one: Place<Doc>,
  other: Place<Doc>,
) -> Bool {
  if one.action == other.action { return one.piece < other.piece }
  if direction is :undo { one.action > other.action } else { one.action < other.action }
}

// Returns the steps that a cut moves, newest first for an undo and oldest first for a redo.
fn History.steps_in(self, direction: Direction, cut: Map<Doc, Size>) -> List<Step<Doc>> {
  proved require @is_inside(direction, cut)
  claim every document, stop in cut { @lists_up_to(result, document, stop) }

  claim every step in result { @is_step_in(cut, step) }
  claim @is_in_plan_order(direction, result)
  claim has_no_repeats(result)

  var places = @places_in(direction, cut), steps = List<Step<Doc>>()
  places.sort_with((one, other) => goes_first(direction, one, other))
  prove @are_distinct(places)
  prove every later in 0..places.size {
    every earlier in 0..later { goes_first(direction, places[earlier], places[later]) }
  }

  steps.reserve(places.size)
  for done, place in places {
    invariant steps.size == done
    invariant every at, step in steps {
      @describes(step, places[at].document, @stack(places[at].document)[places[at].at])
    }

    steps.push(@step_of(place.document, @entries(place.document)[place.at]))
  }

  prove every at, step in steps {
    step.action == places[at].action
      and (@links.has(step.action) or step.documents[0] == places[at].document)
  }

  steps
}

// Returns one place for each step that a cut moves.
fn History.places_in(self, direction: Direction, cut: Map<Doc, Size>) -> List<Place<Doc>> {
  proved require @is_inside(direction, cut)
  claim every place in result { @is_place_in(cut, place) }
  claim @are_distinct(result)
  claim every document, stop in cut {
    @has_places(result, document, @low(document, stop), @high(document, stop))
  }

  var places = List<Place<Doc>>(), listed = Set<ActionId>()
  for document, stop in cut {
    invariant @are_distinct(places)
    invariant every place in places { not _rest.has(place.document) }
    invariant every place in places { listed.has(place.action) or not @links.has(place.action) }
    invariant every place in places { @is_place_in(cut, place) }
    invariant every action in listed {
      any place in places { place.action == action }
    }

    spec before = places
    stack = @entries(document)
    cursor = @done_count(document)
    for at in min(stop, cursor)..max(stop, cursor) {
      invariant every place in places { @is_place_in(cut, place) }
      invariant every action in listed {
        any place in places { place.action == action }
      }

      invariant before.is_prefix_of(places)
      invariant @are_distinct(places)
      invariant every place in places[before.size..] {
        place.document == document and place.at < at
      }

      invariant every place in places { listed.has(place.action) or not @links.has(place.action) }
      invariant @has_places(places, document, @low(document, stop), at)

      entry = stack[at]
      if not @links.has(entry.action) or listed.add(entry.action) {
        places.push(Place { action: entry.action, piece: entry.piece, document, at })
      }
    }
  }

  places
}
