// A lemma for the proof that recording drops just what was undone in its documents.

part of crossundo

// What's left of a link is still right once one more document has dropped its undone entries.
proof fn loses_one_more<Doc: Key + Copy + Owned, Change: Owned>(
  history: History<Doc, Change>,
  was: Link<Doc>,
  so_far: Link<Doc>?,
  now: Link<Doc>?,
  changes: [(Doc, Change)],
  more: [(Doc, Change)],
  document: Doc,
) {
  require history.leaves(so_far, was, changes)
  require every other: Doc {
    is_changed(more, other) == (other == document or is_changed(changes, other))
  }

  require if so_far is some(link)
      and link.positions.get(document) is some(at)
      and at >= history.cursor(document) {
    remembers(now, link, document)
  } else {
    identical(now, so_far)
  }

  claim history.leaves(now, was, more)
}
