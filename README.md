# crossundo
Separate undo histories for many documents, joined by shared steps.

Renaming something across five files is one action, yet each file has its own undo history. You record each step with the documents that it touched. Asked to undo in one document, the package finds the later steps elsewhere that stand in the way, and returns a plan for your user to approve. It then hands back the changes for you to revert. It never touches a document itself.

## Using it
Add it to a Stet project with `stet add PATH/TO/THIS/FOLDER me/crossundo`.

```stet
import me/crossundo { History }

fn main() {
  // The first type names a document, and the second is whatever you need to revert an edit.
  var history = History<Text, Text>.new()
  history.record_shared("Rename", [("a.py", "rename in a"), ("b.py", "rename in b")])
  history.record("Type", "b.py", "typing in b")
  history.record("Paste", "c.py", "paste in c")

  plan = history.plan_undo("a.py") else return  // It's none if there's nothing to undo.
  for step in plan.steps { Console.print("{step.label} in {step.documents.join(", ")}") }

  // Once the user has approved:
  undone = history.undo(plan) catch refusal {
    Console.print("Nothing was undone: {refusal}")
    return
  }

  for document, changes in undone {
    for change in changes { Console.print("{document}: revert {change}") }
  }
}
```
```text
Type in b.py
Rename in a.py, b.py
a.py: revert rename in a
b.py: revert typing in b
b.py: revert rename in b
```
The typing is in the rename's way, so it's undone first, and the paste is left alone. [demo/main.stet](demo/main.stet) is a small editor that also closes a file and splits a step.

| Call | What it does |
|-|-|
| `record(label, document, change)` | Records a local step, and returns its action's id. |
| `record_shared(label, changes)` | Records one step from a list of `(document, change)`. A document may have several. |
| `latest(document)`, `steps(document)` | Returns a document's newest step, or all its steps, newest first. |
| `plan_undo(document)` | Returns the steps to undo, newest first. The last is the one that was asked for. |
| `refusal(plan)` | Says why `undo` would refuse the plan now, so that you can offer a way out before you ask. |
| `undo(plan)` | Removes the plan's steps, and returns each document's changes, newest first. |
| `split(action)` | Turns a shared step into a local one in each of its documents. It fails if there's no such shared step. |
| `close(document)`, `reopen(document)`, `is_closed(document)` | A closed document keeps its history, but nothing is undone in it. |
| `forget(document)` | Drops a document's history, for when it's gone for good or has changed behind your back. |

| If `undo` fails with | Then |
|-|-|
| `:stale` | The same request would now give another plan. Plan again, and ask again. Work in unrelated documents doesn't cause this. |
| `:must_split(actions)` | Those steps are shared with a forgotten document. Split them, and plan again. |
| `:closed(documents)` | Reopen them, and the same plan will run. Or split the steps that lead to them, and plan again, though that can't get past the plan's own document. |

- `undo` removes the steps as it hands their changes back, so revert them all. If a document might be unwritable, keep it closed until it's ready.
- Name documents by something that survives a move or a new file name, or their histories won't follow them.
- Use a plan or an action's id only with the history that it came from. Another history would take it for one of its own that looks the same.
- A step's `label` is a `Frozen<Text>`, so that it's never copied. Print it as it is, and compare it as `step.label.value`.
- There's no redo. A history is kept only in memory, and old steps are never dropped to make room.
- Planning and undoing take time that depends on the size of the plan, and not of the history. Recording and undoing a chain of 500,000 shared steps takes about two seconds. Each step that you're given has its own list of all its documents, so call `latest` for the document on screen, and not for every one.

## What's proved
- **All or none.** After an undo, each shared step is either gone from every document that it touched, or still in all of those that weren't forgotten. One that has lost a document isn't undone. A step stays shared until it's undone, it's split, or all its documents are forgotten.
- **Only what's forced.** A plan lists a step exactly when there's no way to undo the requested step and keep that one, without breaking the rules above and below.
- **A plan shows what will happen.** It lists each step once, newest first, and the last is the one that was asked for. Each has the label that it was recorded with, even after a split or a `forget`, and names just its own documents. `latest` and `steps` show a document's steps in the same way, and `is_shared` is true exactly when `split` would accept the step.
- **Exact reverse order.** Recording puts a step's changes at the end of each of its documents' histories. An undo takes steps only from the end, and returns exactly their changes, in reverse. It names no other document.
- **Only what was approved.** An undo removes the plan's steps and no others. It runs exactly when the plan is the one that the same request would give now, and has no closed or forgotten document. A refused undo changes nothing.
- **A refusal gives the right reason.** It's the first of `:stale`, `:must_split` and `:closed` that applies, and lists all the plan's steps or documents that it applies to, once each, and no others. `:must_split` lists them newest first. `undo` fails with the reason that `refusal` gives.
- **Unrelated work doesn't make a plan stale.** The same request gives the very same plan, down to the order of each step's documents and of a split step's pieces. That holds after recording, undoing or forgetting in documents that the plan's steps don't touch, splitting an action that isn't in the plan, and closing or reopening anything.
- **Nothing else is lost.** Splitting, closing and reopening change no document's steps, and forgetting drops only its own document's.
- No index is out of range, and the search for a plan always ends.

### Where the proofs stop
- They're checked with Int for both documents and changes, and all but the one about unrelated work with a pair of record types too. For your own types, your program's release proves again that no index is out of range, which adds about half a minute to the first one.
- They're about calls that return. A call can still run out of memory, and recording panics after 2^63 actions, which is the only rule that's checked at run time.
- They end where `undo` hands the changes back. Showing the plan and reverting the changes are up to your program.
- The proof about unrelated work covers the calls that [laws.stet](laws.stet) lists, which today are all that change a history.

## What's only tested
- That the fixed order of a split step's pieces is the one in which the action first changed their documents. It's compared with a slow model on generated sessions, as are the rules above.
- The words of a refusal, and the demo.
- That a program which imports the package can be released. [slow/importing.sh](slow/importing.sh) releases the example above, and one that makes every call. It takes over a minute, so the gate doesn't run it. Run it after you change a claim or add a call.
- That the memory of a history, and of a plan, is in proportion to what was recorded.
- The speed. [test/large.stet](test/large.stet) runs six shapes of history with 500,000 steps or documents. It sets no time limit of its own, so it would catch quadratic time, but not a small slowdown.
