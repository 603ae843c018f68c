// Terms for how the steps that a caller is shown match the entries in a History.

part of crossundo

// The step is the one that this entry belongs to, with its label, all of its documents and no
// others.
spec fn History.describes(self, step: Step<Doc>, document: Doc, entry: Entry<Change>) -> Bool {
  step.action == entry.action
    and step.label == entry.label
    and if @links.get(entry.action) is some(link) {
      step.documents == link.positions.keys() and step.forgotten == link.lost and step.joined == 0
    } else {
      step.documents == [document] and step.forgotten.is_empty() and step.joined == entry.joined
    }
}

// One of the steps is that of the entry at this position.
spec fn History.lists(self, steps: [Step<Doc>], document: Doc, at: Int) -> Bool {
  0 <= at < @stack(document).size
    and any step in steps { @describes(step, document, @stack(document)[at]) }
}

spec fn touches<Doc: Key + Copy + Owned>(steps: [Step<Doc>], document: Doc) -> Bool {
  any step in steps { step.documents.has(document) }
}

spec fn has_no_repeats<Item: Exact + Equal>(items: [Item]) -> Bool {
  every later in 0..items.size {
    every earlier in 0..later { items[earlier] != items[later] }
  }
}
