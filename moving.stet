// Carries out a plan. That only moves cursors, so every entry stays where it is.

part of crossundo

// The steps are the ones that were approved, which only the claims need.
fn History.carry_out(
  edit self,
  direction: Direction,
  document: Doc,
  steps: [Step<Doc>],
) -> Changes<Doc, Change> {
  proved require @has_next(direction, document)

  // As a `proved require`, this would come from `refusal`'s claims, which no guard can rely on.
  spec is_approved = old (@is_plan_for(direction, document, steps) and @is_unblocked(steps))

  claim identical(self, History { ..old self, cursors: @cursors })
  claim if is_approved { (old self).carries_out(self, direction, steps, result) }

  cut = @cut_for(direction, document)
  proof if is_approved { cut_is_approved(self, direction, document, steps, cut) }
  changes = @changes_for(direction, cut)
  @move_to(direction, cut)
  changes
}

// Returns the changes that a cut moves in each document, in the order to revert or apply them.
fn History.changes_for(self, direction: Direction, cut: Map<Doc, Size>) -> Changes<Doc, Change> {
  proved require @is_inside(direction, cut)
  claim every document: Doc { result.has(document) == cut.has(document) }
  claim every document, kept in cut {
    identical(list_at(result, document), @changes_to(document, kept))
  }

  var changes = Changes<Doc, Change>()
  changes.reserve(cut.size)
  for document, kept in cut {
    invariant every other: Doc {
      changes.has(other) == (cut.has(other) and not _rest.has(other))
    }

    invariant every other, other_kept in cut {
      _rest.has(other) or identical(list_at(changes, other), @changes_to(other, other_kept))
    }

    cursor = @done_count(document)
    var passed = oldest_first(@entries(document)[min(kept, cursor)..max(kept, cursor)])
    if direction is :undo { passed.reverse() }
    changes[document] = passed
  }

  changes
}

fn oldest_first<Change: Owned>(entries: [Entry<Change>]) -> List<Frozen<Change>> {
  claim identical(result, changes_in(entries))

  var changes = List<Frozen<Change>>()
  for entry in entries { changes.extend(entry.changes) }
  changes
}

fn History.move_to(edit self, direction: Direction, cut: Map<Doc, Size>) {
  proved require @is_inside(direction, cut), @is_whole(cut)
  claim identical(self, History { ..old self, cursors: @cursors })
  claim every document: Doc {
    @cursor(document) == (cut.get(document) else (old self).cursor(document))
  }

  for document, kept in cut {
    invariant every other: Doc {
      @cursors.get(other)
        == if cut.has(other) and not _rest.has(other) {
          cut.get(other)
        } else {
          (old @cursors).get(other)
        }
    }

    @cursors[document] = kept
  }
}
