// Decides which step a new change goes in: the document's latest, or one with a new id.

part of crossundo

fn History.can_join(self, label: Str, document: Doc) -> Bool {
  claim result == @is_joinable(label, document)

  stack = @entries(document)
  last = stack.last() else return false
  @done_count(document) == stack.size and not @links.has(last.action) and last.label.value == label
}

fn id_after(action: ActionId) -> ActionId {
  ActionId(Int(action).checked_add(1) else panic("no history records 2^63 actions"))
}
