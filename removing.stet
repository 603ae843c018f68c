// Takes entries out of the history for good. Only recording and forgetting do that.

part of crossundo

// Drops what could be redone in each document that these changes are in.
fn History.drop_undone(edit self, changes: [(Doc, Change)]) {
  spec before = old self

  claim identical(@closed, before.closed) and @next_action == before.next_action
  claim every document: Doc { before.is_cleared(self, changes, document) }
  claim before.loses_just_dropped(self)

  for done, made in changes {
    invariant identical(@closed, before.closed) and @next_action == before.next_action
    invariant every document: Doc { before.is_cleared(self, changes[..done], document) }
    invariant before.loses_just_dropped(self)

    spec so_far = self
    if @cursors.get(made.0) is some(kept) { @truncate(made.0, kept) }
    prove every document: Doc {
      is_changed(changes[..done + 1], document)
        == (document == made.0 or is_changed(changes[..done], document))
    }

    proof losses_add_up(before, so_far, self)
  }
}

// Drops a document's entries from this position on. The steps that it shared there lose it.
fn History.truncate(edit self, document: Doc, kept: Size) {
  proved require kept <= @cursor(document)

  spec before = old self

  claim identical(@closed, before.closed) and @next_action == before.next_action
  claim identical(@stack(document), before.stack(document)[..kept]) and not @cursors.has(document)
  claim every other: Doc {
    other == document
      or (identical(@stack(other), before.stack(other))
        and @cursors.get(other) == before.cursors.get(other))
  }

  claim before.loses_just_dropped(self)

  @cursors.swap_remove(document)
  edit stack = @stacks.get(document) else return
  dropped = stack.split_off(kept)
  for done, entry in dropped {
    invariant every action, _ in @links { before.links.has(action) }
    invariant every action, was in before.links {
      every other, at in was.positions {
        reaches(@links.get(action), other) != (other == document and kept <= at < kept + done)
      }
    }

    invariant every action, was in before.links {
      if @links.get(action) is some(now) { is_left_of(now, was) and not now.positions.is_empty() }
    }

    edit link = @links.get(entry.action) else continue
    link.positions.swap_remove(document)
    link.lost.push(document)
    if link.positions.is_empty() { @links.swap_remove(entry.action) }
  }

  // What's left of each shared step is done or undone as it was, and so is still whole. Without
  // this step, the prover only finds that for some types of document.
  prove every action, link in @links {
    every other, at in link.positions {
      before.links.get(action) is some(was)
        and was.positions.get(other) == at
        and is_undone(@cursors, other, at) == is_undone(before.cursors, other, at)
    }
  }
}
