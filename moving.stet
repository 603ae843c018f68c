// Carries out a cut. That only moves cursors, so every entry stays where it is.

part of crossundo

// Returns the changes that a cut undoes in each document, newest first.
fn History.changes_for(self, cut: Map<Doc, Size>) -> Changes<Doc, Change> {
  proved require @is_inside(:undo, cut)
  claim every document: Doc { result.has(document) == cut.has(document) }
  claim every document, kept in cut {
    identical(list_at(result, document), @changes_to(document, kept))
  }

  var changes = Changes<Doc, Change>()
  changes.reserve(cut.size)
  for document, kept in cut {
    invariant every other: Doc {
      changes.has(other) == (cut.has(other) and not _rest.has(other))
    }

    invariant every other, other_kept in cut {
      _rest.has(other) or identical(list_at(changes, other), @changes_to(other, other_kept))
    }

    changes[document] = newest_first(@entries(document)[kept..@done_count(document)])
  }

  changes
}

fn newest_first<Change: Owned>(entries: [Entry<Change>]) -> List<Frozen<Change>> {
  claim identical(result, changes_in(entries).reversed())

  var changes = List<Frozen<Change>>()
  for entry in entries { changes.extend(entry.changes) }
  changes.reverse()
  changes
}

fn History.move_to(edit self, cut: Map<Doc, Size>) {
  proved require @is_inside(:undo, cut), @is_whole(cut)
  claim identical(self, History { ..old self, cursors: @cursors })
  claim every document: Doc {
    @cursor(document) == (cut.get(document) else (old self).cursor(document))
  }

  for document, kept in cut {
    invariant every other: Doc {
      @cursors.get(other)
        == if cut.has(other) and not _rest.has(other) {
          cut.get(other)
        } else {
          (old @cursors).get(other)
        }
    }

    @cursors[document] = kept
  }
}
