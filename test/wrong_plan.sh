#!/bin/sh
# A plan for an undo never runs as a redo, nor the other way round: such a program doesn't compile.
set -eu
. test/helpers/compiling.sh

for planned in undo redo; do
  for run in undo redo; do
    program="import crossundo { History }

fn main() {
  var history = History<Int, Int>.new()
  history.record(\"type\", 1, 1)
  plan = history.plan_$planned(1) else return
  history.$run(plan, _ => {})
}"
    if [ $planned = $run ]; then
      echo "$program" | expect_compiles
    else
      echo "$program" | expect_error '.*RedoPlan'
    fi
  done
done
