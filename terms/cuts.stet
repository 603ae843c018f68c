// Terms for what a request to undo or redo forces. planning.stet explains what a cut is.

part of crossundo

// The position of the entry that a request in this document asks for.
spec fn History.next(self, direction: Direction, document: Doc) -> Int {
  if direction is :undo { @cursor(document) - 1 } else { @cursor(document) }
}

spec fn History.has_next(self, direction: Direction, document: Doc) -> Bool {
  @can_move(direction, document, @next(direction, document))
}

// Whether there's an entry at this position that's done, for an undo, or undone, for a redo.
spec fn History.can_move(self, direction: Direction, document: Doc, at: Int) -> Bool {
  0 <= at < @stack(document).size and (at < @cursor(document)) == (direction is :undo)
}

// Whether a cut takes the cursor past the entry at this position.
spec fn History.moves(self, cut: Map<Doc, Size>, document: Doc, at: Int) -> Bool {
  cut.get(document) is some(stop) and (stop <= at) != (@cursor(document) <= at)
}

// The position of the last entry that a cursor passes on its way to `stop`.
spec fn furthest(direction: Direction, stop: Int) -> Int {
  if direction is :undo { stop } else { stop - 1 }
}

// The cut moves something, in this direction, in each document that it names.
spec fn History.is_inside(self, direction: Direction, cut: Map<Doc, Size>) -> Bool {
  every document, stop in cut { @can_move(direction, document, furthest(direction, stop)) }
}

// The cut moves each shared step in all of its documents or in none.
spec fn History.is_whole(self, cut: Map<Doc, Size>) -> Bool {
  every _, link in @links {
    every one, one_at in link.positions {
      every other, other_at in link.positions {
        @moves(cut, one, one_at) == @moves(cut, other, other_at)
      }
    }
  }
}

// The cut is a legal way to undo or redo this document's next step.
spec fn History.fulfills(self, direction: Direction, requested: Doc, cut: Map<Doc, Size>) -> Bool {
  @moves(cut, requested, @next(direction, requested)) and @is_whole(cut)
}

// There's no legal way to carry out the request that leaves this entry as it is.
spec fn History.is_forced_at(
  self,
  direction: Direction,
  requested: Doc,
  document: Doc,
  at: Int,
) -> Bool {
  every cut: Map<Doc, Size> {
    if @fulfills(direction, requested, cut) { @moves(cut, document, at) }
  }
}

// Every legal way to carry out the request moves all that this cut does.
spec fn History.is_forced(self, direction: Direction, requested: Doc, cut: Map<Doc, Size>) -> Bool {
  every document, stop in cut {
    @is_forced_at(direction, requested, document, furthest(direction, stop))
  }
}
