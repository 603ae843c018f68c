// Terms for which steps a plan lists, and in what order.

part of crossundo

// These are the steps that the request forces, all of them and no others, each once and in order.
spec fn History.is_plan_for(
  self,
  direction: Direction,
  requested: Doc,
  steps: [Step<Doc>],
) -> Bool {
  @is_in_plan_order(direction, steps)
    and has_no_repeats(steps)
    and @ends_with_request(direction, requested, steps)
    and (every step in steps { @is_forced_step(direction, requested, step) })
    and every document, stack in @stacks {
      every at in 0..stack.size {
        if @is_forced_at(direction, requested, document, at) { @lists(steps, document, at) }
      }
    }
}

// The step is in the history, and there's no legal way to carry out the request without it.
spec fn History.is_forced_step(
  self,
  direction: Direction,
  requested: Doc,
  step: Step<Doc>,
) -> Bool {
  any document, stack in @stacks {
    any at, entry in stack {
      @describes(step, document, entry) and @is_forced_at(direction, requested, document, at)
    }
  }
}

// The last step is the one that was asked for.
spec fn History.ends_with_request(
  self,
  direction: Direction,
  requested: Doc,
  steps: [Step<Doc>],
) -> Bool {
  steps.last() is some(step)
    and @stack(requested).get(@next(direction, requested)) is some(entry)
    and @describes(step, requested, entry)
}

// The steps are newest first for an undo and oldest first for a redo, with no ties.
spec fn History.is_in_plan_order(self, direction: Direction, steps: [Step<Doc>]) -> Bool {
  every later in 0..steps.size {
    every earlier in 0..later { @comes_before(direction, steps[earlier], steps[later]) }
  }
}

// The first step's action is taken sooner, or else they're pieces of one action and its piece
// number is lower.
spec fn History.comes_before(self, direction: Direction, one: Step<Doc>, other: Step<Doc>) -> Bool {
  is_sooner(direction, one.action, other.action)
    or (one.action == other.action and every one_document, one_stack in @stacks {
      every other_document, other_stack in @stacks {
        every one_entry in one_stack {
          every other_entry in other_stack {
            if @describes(one, one_document, one_entry)
                and @describes(other, other_document, other_entry) {
              one_entry.piece < other_entry.piece
            }
          }
        }
      }
    })
}

// An undo takes newer actions first, and a redo takes older ones first.
spec fn is_sooner(direction: Direction, one: ActionId, other: ActionId) -> Bool {
  if direction is :undo { one > other } else { one < other }
}

// Each entry of these steps can move in this direction, and they leave out none on the way to it.
spec fn History.skips_nothing(self, direction: Direction, steps: [Step<Doc>]) -> Bool {
  every document, stack in @stacks {
    every at in 0..stack.size {
      if @lists(steps, document, at) {
        @can_move(direction, document, at) and @lists_up_to(steps, document, at)
      }
    }
  }
}

// The steps include every entry that a document's cursor passes on its way to this position.
spec fn History.lists_up_to(self, steps: [Step<Doc>], document: Doc, position: Int) -> Bool {
  every at in min(position, @cursor(document))..max(position, @cursor(document)) {
    @lists(steps, document, at)
  }
}
