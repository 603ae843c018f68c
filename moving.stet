// Carries out a plan. That only moves cursors, so every entry stays where it is.

part of crossundo

// Moves the cursors to the cut, and returns where each one that moved was. The steps are the ones
// that were approved, which only the claims need.
fn History.carry_out(
  edit self,
  direction: Direction,
  cut: Map<Doc, Size>,
  steps: [Step<Doc>],
) -> Map<Doc, Size> {
  proved require @is_inside(direction, cut), @is_whole(cut)

  // As a `proved require`, this would come from `cut_to_run`'s claims, which no guard can rely on.
  spec is_approved = old (@moves_just(cut, steps) and @is_unblocked(steps))

  claim identical(self, History { ..old self, cursors: @cursors })
  claim if is_approved { (old self).carries_out(self, direction, steps) }
  claim every other: Doc {
    result.has(other) == (@cursor(other) != (old self).cursor(other))
  }

  claim every other, start in result { start == (old self).cursor(other) }

  proof if is_approved {
    cut_is_unblocked(self, direction, steps, cut)
    cut_is_touched(self, direction, steps, cut)
  }

  starts = @cursors_in(cut)
  @move_to(direction, cut)
  starts
}

// A claim can't name the calls of a function that's passed in, so it names this one's.
fn hand_over<Doc: Key + Copy + Owned, Change: Owned, Answer: Owned, E>(
  changes: Changes<Doc, Change>,
  receive: fn(Changes<Doc, Change>) -> Answer fails E,
) -> Answer fails E {
  receive(changes)
}

// Returns where the cursor is in each of a cut's documents.
fn History.cursors_in(self, cut: Map<Doc, Size>) -> Map<Doc, Size> {
  claim every document: Doc { result.has(document) == cut.has(document) }
  claim every document, at in result { at == @cursor(document) }

  var cursors = Map<Doc, Size>()
  cursors.reserve(cut.size)
  for document, _ in cut { cursors[document] = @done_count(document) }
  cursors
}

// Returns the changes that each of these documents' cursors has passed since it was at this
// position, in the order to revert or apply them.
fn History.changes_since(self, starts: Map<Doc, Size>) -> Changes<Doc, Change> {
  from self
  proved require every document, start in starts { start <= @stack(document).size }
  claim every document: Doc { result.has(document) == starts.has(document) }
  claim every document, start in starts {
    result.get(document) is some(passed)
      and identical(passed[..], changes_between(@stack(document), start, @cursor(document)))
  }

  var changes = Changes<Doc, Change>()
  changes.reserve(starts.size)
  for document, start in starts {
    invariant every other: Doc {
      changes.has(other) == (starts.has(other) and not _rest.has(other))
    }

    invariant every other, passed in changes {
      starts.get(other) is some(other_start)
        and identical(passed[..], changes_between(@stack(other), other_start, @cursor(other)))
    }

    cursor = @done_count(document)
    var passed = oldest_first(@entries(document)[min(start, cursor)..max(start, cursor)])
    if cursor < start { passed.reverse() }
    changes[document] = passed
  }

  changes
}

fn oldest_first<Change: Owned>(entries: [Entry<Change>]) -> List<read Change> {
  claim identical(result[..], changes_in(entries))

  var changes = List<read Change>()
  for entry in entries {
    for change in entry.changes { changes.push(change) }
  }

  changes
}

fn History.move_to(edit self, direction: Direction, cut: Map<Doc, Size>) {
  proved require @is_inside(direction, cut), @is_whole(cut)
  claim identical(self, History { ..old self, cursors: @cursors })
  claim every document: Doc {
    @cursor(document) == (cut.get(document) else (old self).cursor(document))
  }

  for document, stop in cut {
    invariant every other: Doc {
      @cursors.get(other)
        == if cut.has(other) and not _rest.has(other) {
          cut.get(other)
        } else {
          (old @cursors).get(other)
        }
    }

    @cursors[document] = stop
  }
}
