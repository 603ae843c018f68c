// The one rule for how a shared step loses a document, whether that's forgotten or is recorded in
// while the step is undone. Each call that can drop entries says which it drops, and claims this.

part of crossundo

// A shared step loses a document exactly when its entry there is dropped, and stays shared in the
// rest. No other step becomes shared, unless it's a new one.
spec fn History.loses_just_dropped(self, after: History<Doc, Change>) -> Bool {
  (every action, _ in after.links { @links.has(action) or action == @next_action })
    and (every action, was in @links {
      every document, at in was.positions {
        reaches(after.links.get(action), document) == after.has_entry(action, document, at)
      }
    })
    and every action, was in @links {
      if after.links.get(action) is some(now) { is_left_of(now, was) }
    }
}

spec fn History.has_entry(self, action: ActionId, document: Doc, at: Int) -> Bool {
  @stack(document).get(at) is some(entry) and entry.action == action
}

spec fn reaches<Doc: Key + Copy + Owned>(link: Link<Doc>?, document: Doc) -> Bool {
  link is some(found) and found.positions.has(document)
}

// The link is as it was, except that each document that has left it is added once to those that it
// has lost.
spec fn is_left_of<Doc: Key + Copy + Owned>(now: Link<Doc>, was: Link<Doc>) -> Bool {
  (identical(now, was) or any document, _ in was.positions { not now.positions.has(document) })
    and (every document, at in now.positions { was.positions.get(document) == at })
    and was.lost.is_prefix_of(now.lost)
    and has_no_repeats(now.lost[was.lost.size..])
    and every document: Doc {
      now.lost[was.lost.size..].has(document)
        == (was.positions.has(document) and not now.positions.has(document))
    }
}
