#!/bin/sh
# A change is never cleaned up while it's being read: a program that could do that doesn't compile.
set -eu
. test/helpers/compiling.sh

# Prints a program whose history has a backup in document 1, and that goes on with standard input.
with_backup() {
  cat <<END
import crossundo { History }

unique type Backup { slot: Int } cleanup free(slot)

fn free(slot: Int) { Console.print("free {slot}") }

fn main() {
  var history = History<Int, Backup>.new()
  history.record("Blur", 1, Backup { slot: 1 })
$(cat)
}
END
}

for call in undo redo; do
  # What's copied out of a lent change can outlive it.
  with_backup <<END | expect_compiles
  var kept = List<Int>()
  plan = history.plan_$call(1) else return
  history.$call(plan, lent => kept.push(lent[1][0].slot))
  history.forget(1)
  for slot in kept { Console.print("{slot}") }
END

  # The change itself can't be stored.
  with_backup <<END | expect_error borrow-escapes
  var kept = List<read Backup>()
  plan = history.plan_$call(1) else return
  history.$call(plan, lent => kept.push(lent[1][0]))
  history.forget(1)
  for backup in kept { Console.print("{backup.slot}") }
END

  # Nor can it be returned.
  with_backup <<END | expect_error unmet-trait
  var kept = List<read Backup>()
  plan = history.plan_$call(1) else return
  kept.push(history.$call(plan, lent => lent[1][0]))
  history.forget(1)
  for backup in kept { Console.print("{backup.slot}") }
END

  # The history can't be changed while it's lent.
  with_backup <<END | expect_error edit-overlap
  plan = history.plan_$call(1) else return
  history.$call(plan, _ => history.forget(1))
END
done
