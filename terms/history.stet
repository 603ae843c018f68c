// Terms for what a History holds, and for the claims below its type.
//
// The files in this folder define the terms that the claims are written in. None of them is
// compiled.

part of crossundo

// A document's entries, done or undone. Claims use this and not `entries`, because a guard's proof
// can't rely on a claim that assumes that ordinary code returns.
spec fn History.stack(self, document: Doc) -> [Entry<Change>] { list_at(@stacks, document) }

// How many of a document's entries are done. The rest are undone.
spec fn History.cursor(self, document: Doc) -> Int {
  @cursors.get(document) else @stack(document).size
}

spec fn list_at<Doc: Key + Copy + Owned, Item: Owned>(
  lists: Map<Doc, List<Item>>,
  document: Doc,
) -> [Item] {
  if lists.get(document) is some(list) { list } else { [] }
}

// Each stack is in the order that its steps were recorded in.
spec fn stacks_are_in_order<Doc: Key + Copy + Owned, Change: Owned>(
  stacks: Map<Doc, List<Entry<Change>>>,
  next_action: ActionId,
) -> Bool {
  every _, stack in stacks {
    every later, entry in stack {
      entry.action < next_action
        and every earlier in 0..later { stack[earlier].action < entry.action }
    }
  }
}

// Each position in a link has an entry of that link's step.
spec fn links_find_entries<Doc: Key + Copy + Owned, Change: Owned>(
  links: Map<ActionId, Link<Doc>>,
  stacks: Map<Doc, List<Entry<Change>>>,
) -> Bool {
  every action, link in links {
    every document, at in link.positions {
      stacks.get(document) is some(stack) and at < stack.size and stack[at].action == action
    }
  }
}

// Each entry of a shared step is in that step's link.
spec fn links_miss_nothing<Doc: Key + Copy + Owned, Change: Owned>(
  links: Map<ActionId, Link<Doc>>,
  stacks: Map<Doc, List<Entry<Change>>>,
) -> Bool {
  every document, stack in stacks {
    every at, entry in stack {
      if links.get(entry.action) is some(link) { link.positions.get(document) == at }
    }
  }
}

// An action's entries have the same label, and each has its own piece number.
spec fn entries_agree<Doc: Key + Copy + Owned, Change: Owned>(
  stacks: Map<Doc, List<Entry<Change>>>,
) -> Bool {
  every one_document, one_stack in stacks {
    every other_document, other_stack in stacks {
      every one in one_stack {
        every other in other_stack {
          if one.action == other.action {
            one.label == other.label
              and (one.piece != other.piece or one_document == other_document)
          }
        }
      }
    }
  }
}

// Each shared step is done in all of its documents, or undone in them all.
spec fn links_are_whole<Doc: Key + Copy + Owned>(
  links: Map<ActionId, Link<Doc>>,
  cursors: Map<Doc, Size>,
) -> Bool {
  every _, link in links {
    every one, one_at in link.positions {
      every other, other_at in link.positions {
        is_undone(cursors, one, one_at) == is_undone(cursors, other, other_at)
      }
    }
  }
}

spec fn is_undone<Doc: Key + Copy + Owned>(
  cursors: Map<Doc, Size>,
  document: Doc,
  at: Int,
) -> Bool {
  cursors.get(document) is some(cursor) and cursor <= at
}
