// Takes the entries that a cut undoes out of the history.

part of crossundo

// Returns the changes that were removed from each document, newest first.
fn History.remove_above(edit self, cut: Map<Doc, Size>) -> Changes<Doc, Change> {
  proved require @is_inside(cut), @is_whole(cut)

  spec before = old self

  claim identical(@closed, before.closed) and @next_action == before.next_action
  claim every document: Doc {
    @stack(document).size == (cut.get(document) else before.stack(document).size)
      and is_rolled_back(before.stack(document), @stack(document), list_at(result, document))
  }

  claim every document, _ in result { cut.has(document) }
  claim every action, link in @links { identical(before.links.get(action), some(link)) }
  claim every action, link in before.links { @links.has(action) or undoes_all(cut, link) }

  var undone = Changes<Doc, Change>()
  for document, kept in cut {
    invariant every other: Doc {
      list_at(@stacks, other).size
        == if cut.has(other) and not _rest.has(other) {
          cut[other]
        } else {
          before.stack(other).size
        }
    }

    invariant every other: Doc {
      is_rolled_back(before.stack(other), list_at(@stacks, other), list_at(undone, other))
    }

    invariant every action, link in @links {
      identical(before.links.get(action), some(link))
        and every other, at in link.positions { at < list_at(@stacks, other).size }
    }

    invariant every action, link in before.links { @links.has(action) or undoes_all(cut, link) }

    entries = @stacks[document].split_off(kept)
    prove every at, entry in entries {
      if before.links.get(entry.action) is some(link) {
        link.positions.get(document) == kept + at and undoes_all(cut, link)
      }
    }

    unlink(edit @links, entries)
    undone[document] = newest_first(entries)
  }

  undone
}

// Removes the links of these entries' steps.
fn unlink<Doc: Key + Copy + Owned, Change: Owned>(
  edit links: Map<ActionId, Link<Doc>>,
  entries: [Entry<Change>],
) {
  claim every action, link in links { identical((old links).get(action), some(link)) }
  claim every entry in entries { not links.has(entry.action) }
  claim every action, _ in old links {
    links.has(action) or any entry in entries { entry.action == action }
  }

  for entry in entries { links.swap_remove(entry.action) }
}

fn newest_first<Change: Owned>(take entries: List<Entry<Change>>) -> List<Frozen<Change>> {
  claim identical(result, changes_in(old entries).reversed())

  var changes = List<Frozen<Change>>()
  for entry in take entries { changes.append(take entry.changes) }
  changes.reverse()
  changes
}
