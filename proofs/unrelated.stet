// Terms and lemmas for the proof that unrelated work leaves a plan as it was.

part of crossundo

// These steps' links haven't changed, and nor have their documents' stacks.
spec fn is_kept<Doc: Key + Copy + Owned, Change: Owned>(
  before: History<Doc, Change>,
  after: History<Doc, Change>,
  steps: [Step<Doc>],
) -> Bool {
  every step in steps {
    identical(after.links.get(step.action), before.links.get(step.action))
      and every document in step.documents {
        identical(after.stack(document), before.stack(document))
          and after.cursor(document) == before.cursor(document)
      }
  }
}

// The two histories have the same stacks where the cut reaches, and the same links above it.
spec fn agree_above<Doc: Key + Copy + Owned, Change: Owned>(
  one: History<Doc, Change>,
  other: History<Doc, Change>,
  cut: Map<Doc, Size>,
) -> Bool {
  every document, kept in cut {
    identical(one.stack(document), other.stack(document))
      and one.cursor(document) == other.cursor(document)
      and every at in kept..one.cursor(document) {
        identical(
          one.links.get(one.stack(document)[at].action),
          other.links.get(one.stack(document)[at].action),
        )
      }
  }
}

spec fn is_within<Doc: Key + Copy + Owned>(inner: Map<Doc, Size>, outer: Map<Doc, Size>) -> Bool {
  every document, kept in inner { is_undone(outer, document, kept) }
}

// Each history's cut is legal in the other, so neither is lower. The two plans then have the same
// steps, and those have only one order.
proof fn plan_is_kept<Doc: Key + Copy + Owned, Change: Owned>(
  before: History<Doc, Change>,
  after: History<Doc, Change>,
  requested: Doc,
  steps: [Step<Doc>],
  steps_after: [Step<Doc>],
  cut: Map<Doc, Size>,
  cut_after: Map<Doc, Size>,
) {
  require before.is_plan_for(requested, steps), after.is_plan_for(requested, steps_after)
  require before.is_inside(cut), before.can_undo(requested, cut), before.is_forced(requested, cut)
  require after.can_undo(requested, cut_after), after.is_forced(requested, cut_after)
  require is_kept(before, after, steps)
  claim identical(steps, steps_after)

  cut_is_kept(before, after, requested, steps, cut)
  stays_whole(before, after, cut, cut)
  prove is_within(cut_after, cut)  // The old cut is still legal, so the new one is no lower.

  // The new cut reaches only what both histories agree on, so it was legal before too.
  stays_whole(after, before, cut, cut_after)
  prove is_within(cut, cut_after)
  prove after.is_forced(requested, cut)
  steps_are_above(before, requested, steps, cut)
  steps_are_above(after, requested, steps_after, cut)
  steps_carry_over(before, after, requested, steps, steps_after, cut)
  steps_carry_over(after, before, requested, steps_after, steps, cut)
  order_is_kept(before, after, requested, steps, steps_after)
}

proof fn cut_is_kept<Doc: Key + Copy + Owned, Change: Owned>(
  before: History<Doc, Change>,
  after: History<Doc, Change>,
  requested: Doc,
  steps: [Step<Doc>],
  cut: Map<Doc, Size>,
) {
  require before.is_plan_for(requested, steps), is_kept(before, after, steps)
  require before.is_inside(cut), before.can_undo(requested, cut), before.is_forced(requested, cut)
  claim agree_above(before, after, cut) and agree_above(after, before, cut)

  plan_matches_cut(before, requested, steps, cut)
  prove every document, kept in cut {
    before.lists_range(steps, document, kept, before.cursor(document))
  }

  cut_is_touched(before, steps, cut)
}

proof fn stays_whole<Doc: Key + Copy + Owned, Change: Owned>(
  one: History<Doc, Change>,
  other: History<Doc, Change>,
  outer: Map<Doc, Size>,
  cut: Map<Doc, Size>,
) {
  require agree_above(one, other, outer), is_within(cut, outer), one.is_whole(cut)
  claim other.is_whole(cut)

  prove every action, link in other.links {
    every document, at in link.positions {
      if other.moves(cut, document, at) { identical(one.links.get(action), some(link)) }
    }
  }
}

proof fn steps_are_above<Doc: Key + Copy + Owned, Change: Owned>(
  history: History<Doc, Change>,
  requested: Doc,
  steps: [Step<Doc>],
  cut: Map<Doc, Size>,
) {
  require history.can_undo(requested, cut),
    every step in steps { history.is_forced_step(requested, step) }
  claim every step in steps { history.is_above(cut, step) }

  prove every document, stack in history.stacks {
    every at in 0..stack.size {
      if history.is_forced_at(requested, document, at) { history.moves(cut, document, at) }
    }
  }
}

proof fn steps_carry_over<Doc: Key + Copy + Owned, Change: Owned>(
  one: History<Doc, Change>,
  other: History<Doc, Change>,
  requested: Doc,
  steps: [Step<Doc>],
  other_steps: [Step<Doc>],
  cut: Map<Doc, Size>,
) {
  require every step in steps { one.is_above(cut, step) }
  require other.is_plan_for(requested, other_steps), other.is_forced(requested, cut)
  require agree_above(one, other, cut)
  claim every step in steps {
    any same in other_steps { identical(step, same) }
  }

  prove every document, kept in cut {
    every at in kept..other.cursor(document) { other.is_forced_at(requested, document, at) }
  }

  prove every document, kept in cut {
    other.lists_range(other_steps, document, kept, other.cursor(document))
  }
}

proof fn order_is_kept<Doc: Key + Copy + Owned, Change: Owned>(
  before: History<Doc, Change>,
  after: History<Doc, Change>,
  requested: Doc,
  steps: [Step<Doc>],
  steps_after: [Step<Doc>],
) {
  require every step in steps { before.is_forced_step(requested, step) }
  require before.is_in_turn(steps), after.is_in_turn(steps_after), is_kept(before, after, steps)
  require every step in steps { steps_after.has(step) }
  require every step in steps_after { steps.has(step) }
  claim identical(steps, steps_after)

  steps_name_documents(before, steps)
  prove every step in steps {
    every document, stack in before.stacks {
      every entry in stack {
        if before.describes(step, document, entry) {
          after.stacks.get(document) is some(kept)
            and identical(kept, stack)
            and after.describes(step, document, entry)
        }
      }
    }
  }

  prove every one in steps {
    every other in steps {
      if after.comes_before(one, other) { before.comes_before(one, other) }
    }
  }

  prove every one in steps {
    every other in steps {
      not (before.comes_before(one, other) and before.comes_before(other, one))
    }
  }

  same_members_sorted(steps, steps_after, (one, other) => before.comes_before(one, other))
}
