#!/bin/sh
# A change is never cleaned up while it's being read: a program that could do that doesn't compile.
set -eu

mkdir -p tmp
work=$(mktemp -d tmp/lent_changes.edit-overlapXXXX)
trap 'rm -rf "$work"' EXIT

# Checks a program that makes this call, and may read `kept` once the document is forgotten.
compiles() {
  cat > "$work/main.stet" <<END
import crossundo { History }

unique type Backup { slot: Int } cleanup free(slot)

fn free(slot: Int) { Console.print("free {slot}") }

fn main() {
  var history = History<Int, Backup>.new(), kept = List<$3>()
  history.record("Blur", 1, Backup { slot: 1 })
  plan = history.plan_$1(1) else return
  $2
  history.forget(1)
  for item in kept { Console.print("{item$4}") }
}
END
  stet check "$work/main.stet" > "$work/printed" 2>&1
}

# Takes the error to expect, and then what `compiles` does.
is_refused() {
  error=$1
  shift
  if compiles "$@"; then
    echo "this compiled: $2"
    exit 1
  fi

  grep "error: $error" "$work/printed"
}

for call in undo redo; do
  compiles $call "history.$call(plan, lent => kept.push(lent[1][0].slot))" Int ""
  is_refused borrow-escapes $call "history.$call(plan, lent => kept.push(lent[1][0]))" "read Backup" .slot
  is_refused unmet-trait $call "kept.push(history.$call(plan, lent => lent[1][0]))" "read Backup" .slot
  is_refused edit-overlap $call "history.$call(plan, _ => history.forget(1))" Int ""
done
