// Finds the steps that an undo forces.
//
// A document's steps are undone from the end, so any undo can be described by a cut, which says how
// many entries each document keeps. A document that isn't in the cut keeps them all.

part of crossundo

// Returns the highest cut that undoes this document's latest step and leaves no shared step half
// undone. It starts just below that step, and goes lower only where a shared step needs it to.
fn History.cut_for(self, document: Doc) -> Map<Doc, Size> {
  require not @stack(document).is_empty()

  var cut = Map<Doc, Size>(), followed = Set<ActionId>()
  var pending: List<(Doc, Size)> = [(document, @stack(document).size - 1)]
  while pending.pop() is some((reached, position)) {
    stack = @stack(reached)
    kept = cut.get(reached) else stack.size
    if position >= kept { continue }
    cut[reached] = position
    for at in position..kept {
      action = stack[at].action

      // Following each link only once keeps a step with n documents from costing n * n.
      if @links.get(action) is some(link) and followed.add(action) {
        for other, other_position in link.positions { pending.push((other, other_position)) }
      }
    }
  }

  cut
}

// Returns the steps that a cut undoes, newest first.
fn History.steps_above(self, cut: Map<Doc, Size>) -> List<Step<Doc>> {
  var steps = List<Step<Doc>>(), listed = Set<ActionId>()
  for document, kept in cut {
    for entry in @stack(document)[kept..] {
      if not @links.has(entry.action) or listed.add(entry.action) {
        steps.push(@step_of(document, entry))
      }
    }
  }

  steps.sort_by_int(step => -Int(step.action))
  steps
}
