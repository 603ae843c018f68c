// Terms for what recording a step adds, and what it drops.

part of crossundo

// A document that's changed has the new entry in place of its undone ones, and any other is as it
// was.
spec fn History.records(
  self,
  after: History<Doc, Change>,
  action: ActionId,
  label: Str,
  document: Doc,
  changes: [(Doc, Change)],
) -> Bool {
  is_recorded(@kept_by(changes, document), after.stack(document), action, label, document, changes)
    and after.cursor(document)
      == @cursor(document) + if is_changed(changes, document) { 1 } else { 0 }
}

// The stack gained one entry, which has the label, and all the changes to this document in their
// order. If there are none, it stayed the same.
spec fn is_recorded<Doc: Key + Copy + Owned, Change: Owned>(
  before: [Entry<Change>],
  after: [Entry<Change>],
  action: ActionId,
  label: Str,
  document: Doc,
  changes: [(Doc, Change)],
) -> Bool {
  mine = changes.filter(made => made.0 == document)
  if mine.size == 0 { return identical(after, before) }
  after.size == before.size + 1
    and identical(after[..before.size], before)
    and after[before.size].action == action
    and after[before.size].label == label
    and after[before.size].changes.size == mine.size
    and every at, made in mine { identical(after[before.size].changes[at], made.1) }
}

// A document that's changed has lost its undone entries, and any other is as it was.
spec fn History.is_cleared(
  self,
  after: History<Doc, Change>,
  changes: [(Doc, Change)],
  document: Doc,
) -> Bool {
  identical(after.stack(document), @kept_by(changes, document))
    and after.cursors.get(document)
      == if is_changed(changes, document) { none } else { @cursors.get(document) }
}

// The entries that a document keeps when these changes are recorded.
spec fn History.kept_by(self, changes: [(Doc, Change)], document: Doc) -> [Entry<Change>] {
  if is_changed(changes, document) {
    @stack(document)[..@cursor(document)]
  } else {
    @stack(document)
  }
}

spec fn is_changed<Doc: Key + Copy + Owned, Change: Owned>(
  changes: [(Doc, Change)],
  document: Doc,
) -> Bool {
  any made in changes { made.0 == document }
}
