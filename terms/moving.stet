// Terms for what an undo or a redo does, and which changes it hands back.

part of crossundo

// What holds once a plan has run.
spec fn History.carries_out(
  self,
  after: History<Doc, Change>,
  direction: Direction,
  steps: [Step<Doc>],
) -> Bool {
  // The entries that a cursor passes are exactly those of the approved steps.
  (every document, stack in @stacks {
    every at in 0..stack.size {
      ((at < @cursor(document)) != (at < after.cursor(document))) == @lists(steps, document, at)
    }
  })
    // No other document changes, and each cursor goes the way that was asked for.
    and (every document: Doc {
      if after.cursor(document) != @cursor(document) {
        touches(steps, document)
          and not @closed.has(document)
          and (after.cursor(document) < @cursor(document)) == (direction is :undo)
      }
    })
    // A step that has lost a document stays as it is.
    and every _, link in @links {
      link.lost.is_empty() or every document, at in link.positions {
        (at < @cursor(document)) == (at < after.cursor(document))
      }
    }
}

// The caller's function was called once, with the changes that the cursors passed.
spec fn History.hands_over(self, after: History<Doc, Change>) -> Bool {
  hand_over.calls.size == 1
    and (every hand_over<Doc, Change>(changes, _) returned _ { @are_passed(after, changes) })
    and every hand_over<Doc, Change>(changes, _) failed { @are_passed(after, changes) }
}

// The changes are just those that each cursor passed. No other document is named, since a caller
// may open or save each one that is.
spec fn History.are_passed(
  self,
  after: History<Doc, Change>,
  changes: Changes<Doc, Change>,
) -> Bool {
  (every document: Doc {
    changes.has(document) == (after.cursor(document) != @cursor(document))
  })
    and every document, passed in changes {
      identical(
        passed[..],
        changes_between(@stack(document), @cursor(document), after.cursor(document)),
      )
    }
}

// The changes that a cursor passes on its way from one position to the other, in that order.
spec fn changes_between<Change: Owned>(stack: [Entry<Change>], start: Int, end: Int) -> [Change] {
  if not (0 <= start <= stack.size and 0 <= end <= stack.size) { return [] }
  if start <= end {
    changes_in(stack[start..end])
  } else {
    changes_in(stack[end..start]).reversed()
  }
}

spec fn changes_in<Change: Owned>(entries: [Entry<Change>]) -> [Change] {
  entries.flat_map(entry => entry.changes)
}
