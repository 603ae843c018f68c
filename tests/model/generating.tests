// Compares the package with the model, on generated sessions.
import random
import ../helpers/backups { FakeStore, Store }
import ./session { Call, Doc, Session, document_count }

with Store = FakeStore.new()

test "it agrees with the model on any calls" (calls: List<Call>) {
  var session = Session.new()
  for call in calls { session.run(call) }
  made = session.all_changes()
  _ = take session
  expect Store.all_freed() == made
}

// Generated lists are short, and forget too often for a long chain of shared steps to build up.
test "it agrees with the model in long sessions that mostly record" {
  var rng = random.new(each(0..40)), session = Session.new()
  for _ in 0..150 {
    document = Doc(rng.below(document_count))
    session.run(match rng.below(40) {
      0..=7 => :record(document)
      8..=19 => :record_shared([document, Doc(rng.below(document_count))])
      20..=22 => :propose_undo(document)
      23..=25 => :approve_undo(u8(rng.below(3)))
      26..=29 => :undo(document)
      30..=33 => :split(u8(rng.below(10)))
      34 => :close(document)
      35..=38 => :reopen(document)
      else => :forget(document)
    })
  }
}

// A step has to be wide to lose several documents, or to leave several pieces in one plan.
test "it agrees with the model in long sessions of wide steps" {
  var rng = random.new(each(0..40)), session = Session.new()
  for _ in 0..80 {
    document = Doc(rng.below(document_count))
    session.run(match rng.below(20) {
      0..=1 => :record(document)
      2..=7 => :record_shared(List.filled_by(rng.below(7), _ => Doc(rng.below(document_count))))
      8..=9 => :propose_undo(document)
      10 => :approve_undo(u8(rng.below(3)))
      11..=12 => :undo(document)
      13..=15 => :split(u8(rng.below(4)))
      16 => :close(document)
      17 => :reopen(document)
      else => :forget(document)
    })
  }
}

// Recording drops what could be redone, so long plans to redo only come up where it's rare.
test "it agrees with the model in long sessions that mostly undo and redo" {
  var rng = random.new(each(0..40)), session = Session.new()
  for _ in 0..12 {
    session.run(
      :record_shared(List.filled_by(1 + rng.below(3), _ => Doc(rng.below(document_count))))
    )
  }

  for _ in 0..100 {
    document = Doc(rng.below(document_count))
    session.run(match rng.below(50) {
      0 => :record(document)
      1 => :record_shared([document, Doc(rng.below(document_count))])
      2..=4 => :propose_undo(document)
      5..=7 => :approve_undo(u8(rng.below(3)))
      8..=22 => :undo(document)
      23..=26 => :propose_redo(document)
      27..=30 => :approve_redo(u8(rng.below(3)))
      31..=39 => :redo(document)
      40..=43 => :split(u8(rng.below(14)))
      44 => :close(document)
      45..=48 => :reopen(document)
      else => :forget(document)
    })
  }
}

// There are just three documents here, so that a change often joins a step that a plan is waiting
// on.
test "it agrees with the model in long sessions that mostly continue" {
  var rng = random.new(each(0..40)), session = Session.new()
  for _ in 0..120 {
    document = Doc(rng.below(3))
    session.run(match rng.below(40) {
      0 => :record(document)
      1..=3 => :record_shared([document, Doc(rng.below(3))])
      4..=13 => :continue_latest(document)
      14..=16 => :continue_as(document, u8(rng.below(4)))
      17..=18 => :propose_undo(document)
      19..=20 => :approve_undo(u8(rng.below(3)))
      21..=25 => :undo(document)
      26..=28 => :propose_redo(document)
      29 => :approve_redo(u8(rng.below(3)))
      30..=33 => :redo(document)
      34..=35 => :split(u8(rng.below(4)))
      36 => :close(document)
      37..=38 => :reopen(document)
      else => :forget(document)
    })
  }
}
