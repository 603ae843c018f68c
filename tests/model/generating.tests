// Compares the package with the model, on generated sessions.
import random
import ../helpers/backups { FakeStore, Store }
import ./session { Call, Doc, check_session, document_count }

with Store = FakeStore.new()

// A kind of call, whose arguments are drawn at random.
type Kind =
  | record
  | record_pair
  | record_wide
  | continue_latest
  | continue_as
  | propose_undo
  | approve_undo
  | undo
  | propose_redo
  | approve_redo
  | redo
  | split
  | close
  | reopen
  | forget

// What a long session is made of.
data Mix {
  call_count: Int,
  documents: Int = document_count,  // How many of the documents it uses.
  splittable: Int,                  // How many of the latest actions a split picks from.
  weights: List<(Kind, Int)>,       // How often each kind of call is made. Any other never is.
}

fn Mix.calls(self, edit rng: random.Rng) -> List<Call> {
  kinds = @weights.flat_map(((kind, weight)) => List.filled(weight, kind))
  List.filled_by(@call_count, _ => {
    document = Doc(rng.below(@documents))
    match kinds[rng.below(kinds.size)] {
      :record => Call.record(document)
      :record_pair => :record_shared([document, Doc(rng.below(@documents))])
      :record_wide => @shared_step(rng.below(7), edit rng)
      :continue_latest => :continue_latest(document)
      :continue_as => :continue_as(document, u8(rng.below(4)))
      :propose_undo => :propose_undo(document)
      :approve_undo => :approve_undo(u8(rng.below(3)))
      :undo => :undo(document)
      :propose_redo => :propose_redo(document)
      :approve_redo => :approve_redo(u8(rng.below(3)))
      :redo => :redo(document)
      :split => :split(u8(rng.below(@splittable)))
      :close => :close(document)
      :reopen => :reopen(document)
      :forget => :forget(document)
    }
  })
}

fn Mix.shared_step(self, change_count: Int, edit rng: random.Rng) -> Call {
  :record_shared(List.filled_by(change_count, _ => Doc(rng.below(@documents))))
}

test "it agrees with the model on any calls" (calls: List<Call>) { check_session(calls) }

// Generated lists are short, and forget too often for a long chain of shared steps to build up.
test "it agrees with the model in long sessions that mostly record" {
  var rng = random.new(each(0..40))
  mix = Mix {
    call_count: 150,
    splittable: 10,
    weights: [
      (:record, 8),
      (:record_pair, 12),
      (:propose_undo, 3),
      (:approve_undo, 3),
      (:undo, 4),
      (:split, 4),
      (:close, 1),
      (:reopen, 4),
      (:forget, 1),
    ],
  }

  check_session(mix.calls(edit rng))
}

// A step has to be wide to lose several documents, or to leave several pieces in one plan.
test "it agrees with the model in long sessions of wide steps" {
  var rng = random.new(each(0..40))
  mix = Mix {
    call_count: 80,
    splittable: 4,
    weights: [
      (:record, 2),
      (:record_wide, 6),
      (:propose_undo, 2),
      (:approve_undo, 1),
      (:undo, 2),
      (:split, 3),
      (:close, 1),
      (:reopen, 1),
      (:forget, 2),
    ],
  }

  check_session(mix.calls(edit rng))
}

// Recording drops what could be redone, so long plans to redo only come up where it's rare.
test "it agrees with the model in long sessions that mostly undo and redo" {
  var rng = random.new(each(0..40))
  mix = Mix {
    call_count: 100,
    splittable: 14,
    weights: [
      (:record, 1),
      (:record_pair, 1),
      (:propose_undo, 3),
      (:approve_undo, 3),
      (:undo, 15),
      (:propose_redo, 4),
      (:approve_redo, 4),
      (:redo, 9),
      (:split, 4),
      (:close, 1),
      (:reopen, 4),
      (:forget, 1),
    ],
  }

  opening = List.filled_by(12, _ => mix.shared_step(1 + rng.below(3), edit rng))
  check_session(opening + mix.calls(edit rng))
}

// There are just three documents here, so that a change often joins a step that a plan is waiting
// on.
test "it agrees with the model in long sessions that mostly continue" {
  var rng = random.new(each(0..40))
  mix = Mix {
    call_count: 120,
    documents: 3,
    splittable: 4,
    weights: [
      (:record, 1),
      (:record_pair, 3),
      (:continue_latest, 10),
      (:continue_as, 3),
      (:propose_undo, 2),
      (:approve_undo, 2),
      (:undo, 5),
      (:propose_redo, 3),
      (:approve_redo, 1),
      (:redo, 4),
      (:split, 2),
      (:close, 1),
      (:reopen, 2),
      (:forget, 1),
    ],
  }

  check_session(mix.calls(edit rng))
}
