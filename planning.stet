// Finds the steps that an undo forces.
//
// A document's steps are undone from the end, so any undo can be described by a cut, which says how
// many entries stay done in each document. A document that isn't in the cut stays as it is.

part of crossundo

// Returns the highest cut that undoes this document's latest step and leaves no shared step half
// undone. It starts just below that step, and goes lower only where a shared step needs it to.
fn History.cut_for(self, document: Doc) -> Map<Doc, Size> {
  proved require @cursor(document) > 0
  claim terminates
  claim @is_inside(result)
  claim @can_undo(document, result)
  claim @is_forced(document, result)
  claim every other, kept in result { @is_no_older(document, other, kept) }

  var cut = Map<Doc, Size>(), followed = Set<ActionId>()
  var pending: List<(Doc, Size)> = [(document, @done_count(document) - 1)]
  while pending.pop() is some((reached, position)) {
    decreases (
      @stacks.entry_list().sum(stack => cut.get(stack.key) else @cursor(stack.key)),
      pending.size,
    )
    invariant @is_inside(cut)
    invariant every place in pending { place.1 < @cursor(place.0) }
    invariant @is_forced(document, cut)
    invariant every place in pending { @is_forced_at(document, place.0, place.1) }
    invariant every other, kept in cut { @is_no_older(document, other, kept) }
    invariant every place in pending { @is_no_older(document, place.0, place.1) }
    invariant @is_covered(cut, pending, document, @cursor(document) - 1)
    invariant every action, link in @links {
      if followed.has(action) {
        every other, at in link.positions { @is_covered(cut, pending, other, at) }
      }
    }

    invariant every action, link in @links {
      every other, at in link.positions {
        if @moves(cut, other, at) { followed.has(action) }
      }
    }

    stack = @entries(reached)
    kept = cut.get(reached) else @done_count(reached)
    if position >= kept { continue }
    cut[reached] = position
    spec pending_before = pending
    spec followed_before = followed
    for at in position..kept {
      invariant every place in pending_before { pending.has(place) }
      invariant every place in pending { place.1 < @cursor(place.0) }
      invariant every place in pending { @is_forced_at(document, place.0, place.1) }
      invariant every place in pending { @is_no_older(document, place.0, place.1) }
      invariant every action, link in @links {
        if followed.has(action) {
          every other, other_at in link.positions { @is_covered(cut, pending, other, other_at) }
        }
      }

      invariant every action in followed_before { followed.has(action) }
      invariant every seen in position..at {
        if @links.has(stack[seen].action) { followed.has(stack[seen].action) }
      }

      action = stack[at].action

      // Following each link only once keeps a step with n documents from costing n * n.
      if @links.get(action) is some(link) and followed.add(action) {
        add_places(edit pending, link)
      }
    }
  }

  cut
}

fn add_places<Doc: Key + Copy + Owned>(edit pending: List<(Doc, Size)>, link: Link<Doc>) {
  claim every place in old pending { pending.has(place) }
  claim every document, position in link.positions { pending.has((document, position)) }
  claim every place in pending {
    (old pending).has(place) or link.positions.get(place.0) == place.1
  }

  for document, position in link.positions { pending.push((document, position)) }
}

// Where one of a step's entries is, along with what decides the step's turn in a plan.
data Place<Doc: Key + Copy + Owned> { action: ActionId, piece: Size, document: Doc, at: Size }

// Ties are broken by what was recorded, and not by how the search went, since a plan whose order
// changed would be stale.
fn goes_first<Doc: Key + Copy + Owned>(one: Place<Doc>, other: Place<Doc>) -> Bool {
  one.action > other.action or (one.action == other.action and one.piece < other.piece)
}

// Returns the steps that a cut undoes, newest first.
fn History.steps_above(self, cut: Map<Doc, Size>) -> List<Step<Doc>> {
  proved require @is_inside(cut)
  claim every document, kept in cut { @lists_range(result, document, kept, @cursor(document)) }
  claim every step in result { @is_above(cut, step) }
  claim is_newest_first(result) and @is_in_turn(result)
  claim has_no_repeats(result)

  var places = @places_above(cut), steps = List<Step<Doc>>()
  places.sort_with(goes_first)
  prove @are_distinct(places)
  prove every later in 0..places.size {
    every earlier in 0..later { goes_first(places[earlier], places[later]) }
  }

  steps.reserve(places.size)
  for done, place in places {
    invariant steps.size == done
    invariant every at, step in steps {
      @describes(step, places[at].document, @stack(places[at].document)[places[at].at])
    }

    steps.push(@step_of(place.document, @entries(place.document)[place.at]))
  }

  prove every at, step in steps {
    step.action == places[at].action
      and (@links.has(step.action) or step.documents[0] == places[at].document)
  }

  steps
}

// Returns one place for each step that a cut undoes.
fn History.places_above(self, cut: Map<Doc, Size>) -> List<Place<Doc>> {
  proved require @is_inside(cut)
  claim every place in result { @is_place_above(cut, place) }
  claim @are_distinct(result)
  claim every document, kept in cut { @has_places(result, document, kept, @cursor(document)) }

  var places = List<Place<Doc>>(), listed = Set<ActionId>()
  for document, kept in cut {
    invariant @are_distinct(places)
    invariant every place in places { not _rest.has(place.document) }
    invariant every place in places { listed.has(place.action) or not @links.has(place.action) }
    invariant every place in places { @is_place_above(cut, place) }
    invariant every action in listed {
      any place in places { place.action == action }
    }

    spec before = places
    stack = @entries(document)
    for at in kept..@done_count(document) {
      invariant every place in places { @is_place_above(cut, place) }
      invariant every action in listed {
        any place in places { place.action == action }
      }

      invariant before.is_prefix_of(places)
      invariant @are_distinct(places)
      invariant every place in places[before.size..] {
        place.document == document and place.at < at
      }

      invariant every place in places { listed.has(place.action) or not @links.has(place.action) }
      invariant @has_places(places, document, kept, at)

      entry = stack[at]
      if not @links.has(entry.action) or listed.add(entry.action) {
        places.push(Place { action: entry.action, piece: entry.piece, document, at })
      }
    }
  }

  places
}
