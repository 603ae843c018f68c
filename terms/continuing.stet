// Terms for when a change joins a step, and what that alters.

part of crossundo

// The document's next step to undo is local and has this label, and there's nothing to redo.
spec fn History.is_joinable(self, label: Str, document: Doc) -> Bool {
  entry = @stack(document).get(@next(:undo, document)) else return false
  not @links.has(entry.action) and entry.label == label and not @has_next(:redo, document)
}

// The stack's last entry, which is this action's, gained the change, and nothing else is altered.
spec fn is_extended<Change: Owned>(
  before: [Entry<Change>],
  after: [Entry<Change>],
  action: ActionId,
  change: Change,
) -> Bool {
  last = before.size - 1
  after.size == before.size
    and last >= 0
    and identical(after[..last], before[..last])
    and before[last].action == action
    and is_joined(before[last], after[last], change)
}

// It's the same entry, with this change after its others.
spec fn is_joined<Change: Owned>(was: Entry<Change>, now: Entry<Change>, change: Change) -> Bool {
  now.action == was.action
    and now.piece == was.piece
    and now.label == was.label
    and now.joined == was.joined + 1
    and now.changes.size == was.changes.size + 1
    and identical(now.changes[..was.changes.size], was.changes[..])
    and identical(now.changes[was.changes.size], change)
}
