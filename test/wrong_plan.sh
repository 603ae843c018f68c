#!/bin/sh
# A plan for an undo never runs as a redo, nor the other way round: such a program doesn't compile.
set -eu

mkdir -p tmp
work=$(mktemp -d tmp/wrong_plan.XXXXXX)
trap 'rm -rf "$work"' EXIT

# Checks a program that makes a plan with one call, and gives it to another.
compiles() {
  cat > "$work/main.stet" <<END
import crossundo { History }

fn main() {
  var history = History<Int, Int>.new()
  history.record("type", 1, 1)
  plan = history.$1(1) else return
  history.$2(plan, _ => {})
}
END
  stet check "$work/main.stet" > "$work/printed" 2>&1
}

is_refused() {
  if compiles "$1" "$2"; then
    echo "$2 accepted the result of $1"
    exit 1
  fi

  grep 'error: .*RedoPlan' "$work/printed"
}

compiles plan_undo undo
compiles plan_redo redo
is_refused plan_undo redo
is_refused plan_redo undo
