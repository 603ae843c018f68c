// Takes entries out of the history for good. Only recording and forgetting do that.

part of crossundo

// Drops what could be redone in each document that these changes are in.
fn History.drop_undone(edit self, changes: [(Doc, Change)]) {
  spec before = old self

  claim identical(@closed, before.closed) and @next_action == before.next_action
  claim every document: Doc { before.is_cleared(self, changes, document) }
  claim every action, _ in @links { before.links.has(action) }
  claim every action, was in before.links { before.leaves(@links.get(action), was, changes) }

  for done, made in changes {
    invariant identical(@closed, before.closed) and @next_action == before.next_action
    invariant every document: Doc { before.is_cleared(self, changes[..done], document) }
    invariant every action, _ in @links { before.links.has(action) }
    invariant every action, was in before.links {
      before.leaves(@links.get(action), was, changes[..done])
    }

    spec so_far = self
    if @cursors.get(made.0) is some(kept) { @truncate(made.0, kept) }
    prove every document: Doc {
      is_changed(changes[..done + 1], document)
        == (document == made.0 or is_changed(changes[..done], document))
    }

    prove every action, was in before.links {
      before.leaves(@links.get(action), was, changes[..done + 1])
    } by {
      loses_one_more(
        before,
        was,
        so_far.links.get(action),
        @links.get(action),
        changes[..done],
        changes[..done + 1],
        made.0,
      )
    }
  }
}

// Drops a document's entries from this position on. The steps that it shared there lose it.
fn History.truncate(edit self, document: Doc, kept: Size) {
  proved require kept <= @cursor(document)

  spec before = old self

  claim identical(@closed, before.closed) and @next_action == before.next_action
  claim identical(@stack(document), before.stack(document)[..kept]) and not @cursors.has(document)
  claim every other: Doc {
    other == document
      or (identical(@stack(other), before.stack(other))
        and @cursors.get(other) == before.cursors.get(other))
  }

  claim every action, _ in @links { before.links.has(action) }
  claim every action, was in before.links {
    if was.positions.get(document) is some(at) and at >= kept {
      remembers(@links.get(action), was, document)
    } else {
      identical(@links.get(action), some(was))
    }
  }

  @cursors.swap_remove(document)
  edit stack = @stacks.get(document) else return
  dropped = stack.split_off(kept)
  for done, entry in dropped {
    invariant every action, _ in @links { before.links.has(action) }
    invariant every action, was in before.links {
      if was.positions.get(document) is some(at) and kept <= at < kept + done {
        remembers(@links.get(action), was, document)
      } else {
        identical(@links.get(action), some(was))
      }
    }

    edit link = @links.get(entry.action) else continue
    link.positions.swap_remove(document)
    link.forgotten.push(document)
    if link.positions.is_empty() { @links.swap_remove(entry.action) }
  }

  // What's left of each shared step is done or undone as it was, and so is still whole. Without
  // this step, the prover only finds that for some types of document.
  prove every action, link in @links {
    every other, at in link.positions {
      before.links.get(action) is some(was)
        and was.positions.get(other) == at
        and is_undone(@cursors, other, at) == is_undone(before.cursors, other, at)
    }
  }
}
