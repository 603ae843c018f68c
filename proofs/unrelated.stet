// Terms and lemmas for the proof that unrelated work leaves a plan as it was.

part of crossundo

// These steps' links haven't changed, and nor have their documents' stacks.
spec fn is_kept<Doc: Key + Copy + Owned, Change: Owned>(
  before: History<Doc, Change>,
  after: History<Doc, Change>,
  steps: [Step<Doc>],
) -> Bool {
  every step in steps {
    identical(after.links.get(step.action), before.links.get(step.action))
      and every document in step.documents {
        identical(after.stack(document), before.stack(document))
          and after.cursor(document) == before.cursor(document)
      }
  }
}

// The two histories have the same stacks and cursors where the cut reaches, and the same links for
// what it moves.
spec fn agree_in<Doc: Key + Copy + Owned, Change: Owned>(
  one: History<Doc, Change>,
  other: History<Doc, Change>,
  cut: Map<Doc, Size>,
) -> Bool {
  every document, _ in cut {
    identical(one.stack(document), other.stack(document))
      and one.cursor(document) == other.cursor(document)
      and every at, entry in one.stack(document) {
        if one.moves(cut, document, at) {
          identical(one.links.get(entry.action), other.links.get(entry.action))
        }
      }
  }
}

// The inner cut names no other document, and goes no further.
spec fn is_within<Doc: Key + Copy + Owned>(
  direction: Direction,
  inner: Map<Doc, Size>,
  outer: Map<Doc, Size>,
) -> Bool {
  every document, stop in inner {
    outer.get(document) is some(limit)
      and if direction is :undo { limit <= stop } else { stop <= limit }
  }
}

// A step loses no document while all of its documents' stacks stay as they are.
proof fn links_are_kept<Doc: Key + Copy + Owned, Change: Owned>(
  before: History<Doc, Change>,
  after: History<Doc, Change>,
  steps: [Step<Doc>],
) {
  require before.loses_just_dropped(after)
  require every step in steps { step.action < before.next_action }
  require every step in steps {
    if before.links.get(step.action) is some(link) {
      every document, _ in link.positions {
        identical(after.stack(document), before.stack(document))
      }
    }
  }

  claim every step in steps {
    identical(after.links.get(step.action), before.links.get(step.action))
  }

  prove every step in steps {
    if before.links.get(step.action) is some(link) {
      reaches(after.links.get(step.action), link.positions.key_at(0))
    }
  }
}

proof fn request_is_touched<Doc: Key + Copy + Owned, Change: Owned>(
  history: History<Doc, Change>,
  direction: Direction,
  requested: Doc,
  steps: [Step<Doc>],
) {
  require history.has_next(direction, requested),
    history.ends_with_request(direction, requested, steps)
  claim touches(steps, requested)
}

// Each history's cut is legal in the other, so neither goes further. The two plans then have the
// same steps, and those have only one order.
proof fn plan_is_kept<Doc: Key + Copy + Owned, Change: Owned>(
  before: History<Doc, Change>,
  after: History<Doc, Change>,
  direction: Direction,
  requested: Doc,
  steps: [Step<Doc>],
  steps_after: [Step<Doc>],
  cut: Map<Doc, Size>,
  cut_after: Map<Doc, Size>,
) {
  require before.is_plan_for(direction, requested, steps),
    after.is_plan_for(direction, requested, steps_after)
  require before.is_inside(direction, cut),
    before.fulfills(direction, requested, cut),
    before.is_forced(direction, requested, cut)
  require after.fulfills(direction, requested, cut_after),
    after.is_forced(direction, requested, cut_after)
  require after.is_inside(direction, cut_after), is_kept(before, after, steps)
  claim identical(steps, steps_after)

  cut_is_kept(before, after, direction, requested, steps, cut)
  stays_whole(before, after, direction, cut, cut)

  // The old cut is still legal, so the new one goes no further.
  prove is_within(direction, cut_after, cut)

  // The new cut reaches only what both histories agree on, so it was legal before too.
  stays_whole(after, before, direction, cut, cut_after)
  prove is_within(direction, cut, cut_after)
  steps_are_in_cut(before, direction, requested, steps, cut)
  steps_are_in_cut(after, direction, requested, steps_after, cut)
  steps_carry_over(before, after, direction, requested, steps, steps_after, cut)
  steps_carry_over(after, before, direction, requested, steps_after, steps, cut)
  order_is_kept(before, after, direction, requested, steps, steps_after)
}

proof fn cut_is_kept<Doc: Key + Copy + Owned, Change: Owned>(
  before: History<Doc, Change>,
  after: History<Doc, Change>,
  direction: Direction,
  requested: Doc,
  steps: [Step<Doc>],
  cut: Map<Doc, Size>,
) {
  require before.is_plan_for(direction, requested, steps), is_kept(before, after, steps)
  require before.is_inside(direction, cut),
    before.fulfills(direction, requested, cut),
    before.is_forced(direction, requested, cut)
  claim agree_in(before, after, cut) and agree_in(after, before, cut)

  plan_matches_cut(before, direction, requested, steps, cut)
  prove every document, stop in cut { before.lists_up_to(steps, document, stop) }

  cut_is_touched(before, direction, steps, cut)
}

proof fn stays_whole<Doc: Key + Copy + Owned, Change: Owned>(
  one: History<Doc, Change>,
  other: History<Doc, Change>,
  direction: Direction,
  outer: Map<Doc, Size>,
  cut: Map<Doc, Size>,
) {
  require agree_in(one, other, outer), is_within(direction, cut, outer), one.is_whole(cut)
  require one.is_inside(direction, cut)
  claim other.is_whole(cut)

  prove every action, link in other.links {
    every document, at in link.positions {
      if other.moves(cut, document, at) { identical(one.links.get(action), some(link)) }
    }
  }
}

proof fn steps_are_in_cut<Doc: Key + Copy + Owned, Change: Owned>(
  history: History<Doc, Change>,
  direction: Direction,
  requested: Doc,
  steps: [Step<Doc>],
  cut: Map<Doc, Size>,
) {
  require history.fulfills(direction, requested, cut),
    every step in steps { history.is_forced_step(direction, requested, step) }
  claim every step in steps { history.is_step_in(cut, step) }

  prove every document, stack in history.stacks {
    every at in 0..stack.size {
      if history.is_forced_at(direction, requested, document, at) {
        history.moves(cut, document, at)
      }
    }
  }
}

proof fn steps_carry_over<Doc: Key + Copy + Owned, Change: Owned>(
  one: History<Doc, Change>,
  other: History<Doc, Change>,
  direction: Direction,
  requested: Doc,
  steps: [Step<Doc>],
  other_steps: [Step<Doc>],
  cut: Map<Doc, Size>,
) {
  require every step in steps { one.is_step_in(cut, step) }
  require other.is_plan_for(direction, requested, other_steps),
    other.is_forced(direction, requested, cut)
  require agree_in(one, other, cut), other.is_inside(direction, cut)
  claim every step in steps {
    any same in other_steps { identical(step, same) }
  }

  prove every document, stop in cut {
    every at in other.low(document, stop)..other.high(document, stop) {
      other.is_forced_at(direction, requested, document, at)
    }
  }

  prove every document, stop in cut { other.lists_up_to(other_steps, document, stop) }
}

proof fn order_is_kept<Doc: Key + Copy + Owned, Change: Owned>(
  before: History<Doc, Change>,
  after: History<Doc, Change>,
  direction: Direction,
  requested: Doc,
  steps: [Step<Doc>],
  steps_after: [Step<Doc>],
) {
  require every step in steps { before.is_forced_step(direction, requested, step) }
  require before.is_in_plan_order(direction, steps),
    after.is_in_plan_order(direction, steps_after),
    is_kept(before, after, steps)
  require every step in steps { steps_after.has(step) }
  require every step in steps_after { steps.has(step) }
  claim identical(steps, steps_after)

  steps_name_documents(before, steps)
  prove every step in steps {
    every document, stack in before.stacks {
      every entry in stack {
        if before.describes(step, document, entry) {
          after.stacks.get(document) is some(same)
            and identical(same, stack)
            and after.describes(step, document, entry)
        }
      }
    }
  }

  prove every one in steps {
    every other in steps {
      if after.comes_before(direction, one, other) { before.comes_before(direction, one, other) }
    }
  }

  prove every one in steps {
    every other in steps {
      not (before.comes_before(direction, one, other)
        and before.comes_before(direction, other, one))
    }
  }

  same_members_sorted(
    steps,
    steps_after,
    (one, other) => before.comes_before(direction, one, other),
  )
}
