// Reads a document's stack of entries.

part of crossundo

fn History.entries(self, document: Doc) -> [Entry<Change>] {
  from self
  claim identical(result, @stack(document))

  if @stacks.get(document) is some(stack) { stack } else { [] }
}

fn History.done_count(self, document: Doc) -> Size {
  claim result == @cursor(document) and result <= @stack(document).size

  @cursors.get(document) else @entries(document).size
}

fn History.step_of(self, document: Doc, entry: Entry<Change>) -> Step<Doc> {
  claim @describes(result, document, entry)

  action = entry.action
  label = entry.label
  link = @links.get(action)
    else return Step { action, label, documents: [document], joined: entry.joined }
  Step { action, label, documents: link.positions.keys(), forgotten: link.lost }
}
