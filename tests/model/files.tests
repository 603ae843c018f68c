import ./model { Numbers }

// The documents themselves, as the lists of changes that are applied to them. They know nothing of
// steps or plans, and only notice if a change is handed back at a time when it would do damage.
pub data Files { applied: Map<Int, List<Int>> = Map(), made_on: Map<Int, List<Int>> = Map() }

pub fn Files.make(edit self, document: Int, change: Int) {
  edit applied = @applied.get_or_insert(document, [])
  @made_on[change] = applied
  applied.push(change)
}

pub fn Files.revert(edit self, undone: Numbers) {
  for document, changes in undone {
    for change in changes { expect @applied[document].pop() == change }
  }
}

pub fn Files.apply(edit self, redone: Numbers) {
  for document, changes in redone {
    for change in changes {
      expect @applied[document] == @made_on[change]
      @applied[document].push(change)
    }
  }
}
