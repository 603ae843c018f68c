# crossundo
Separate undo histories for many documents, joined by shared steps.

Renaming something across five files is one action, yet each file has its own undo history. You record each step with the documents that it touched. Asked to undo in one document, the package finds the later steps elsewhere that stand in the way, and returns a plan for your user to approve. It then lends you the changes to revert. What was undone can be redone in the same way. It never touches a document itself.

## Using it
Add it to a Stet project with `stet add PATH/TO/THIS/FOLDER me/crossundo`.

```stet
import me/crossundo { History }

fn main() {
  // The first type names a document, and the second is whatever you need to revert or apply an edit.
  var history = History<Text, Text>.new()
  history.record_shared("Rename", [("a.py", "rename in a"), ("b.py", "rename in b")])
  history.record("Type", "b.py", "typing in b")
  history.record("Paste", "c.py", "paste in c")

  plan = history.plan_undo("a.py") else return  // It's none if there's nothing to undo.
  for step in plan.steps { Console.print("{step.label} in {step.documents.join(", ")}") }

  // Once the user has approved:
  history.undo(plan, undone => {
    for document, changes in undone {
      for change in changes { Console.print("{document}: revert {change}") }
    }
  }) catch refusal { Console.print("Nothing was undone: {refusal}") }

  // A redo is planned and approved in the same way.
  again = history.plan_redo("a.py") else return
  history.redo(again, redone => {
    for document, changes in redone {
      for change in changes { Console.print("{document}: apply {change}") }
    }
  }) catch refusal { Console.print("Nothing was redone: {refusal}") }
}
```
```text
Type in b.py
Rename in a.py, b.py
a.py: revert rename in a
b.py: revert typing in b
b.py: revert rename in b
a.py: apply rename in a
b.py: apply rename in b
```
The typing is in the rename's way, so it's undone first, and the paste is left alone. The rename doesn't need the typing, so that waits for a redo in b.py. [demo/main.stet](demo/main.stet) is a small editor that also makes each run of typing one step, closes a file and splits a step.

| Call | What it does |
|-|-|
| `record(label, document, change)` | Records a local step, and returns its action's id. It drops all that could be redone in that document. |
| `record_shared(label, changes)` | Records one step from a list of `(document, change)`. A document may have several. It drops all that could be redone in those documents. |
| `continue_step(label, document, change)` | Adds the change to the document's next step to undo, and returns that step's id, if the step is local, has exactly this label, and there's nothing to redo there. Otherwise it does what `record` does. |
| `latest(document)`, `steps(document)` | Returns a document's next step to undo, or all of them, newest first. |
| `plan_undo(document)` | Returns the steps to undo, newest first. The last is the one that was asked for. |
| `refusal(plan)` | Says why `undo` would refuse the plan now, so that you can offer a way out before you ask. |
| `undo(plan, revert)` | Marks the plan's steps as undone, and calls `revert` once with each document's changes, newest first. It returns what `revert` does. |
| `next_redo(document)`, `redo_steps(document)` | Returns a document's next step to redo, or all of them, next first. |
| `plan_redo(document)` | Returns the steps to redo, oldest first. The last is the one that was asked for. |
| `redo_refusal(plan)` | Says why `redo` would refuse the plan now. |
| `redo(plan, apply)` | Marks the plan's steps as done again, and calls `apply` once with each document's changes, oldest first. It returns what `apply` does. |
| `split(action)` | Turns a shared step, done or undone, into a local one in each of its documents. It fails if there's no such shared step. |
| `close(document)`, `reopen(document)`, `is_closed(document)` | A closed document keeps its history, but nothing is undone or redone in it. |
| `forget(document)` | Drops a document's history, done and undone, for when it's gone for good or has changed behind your back. |

| If `undo` or `redo` fails with | Then |
|-|-|
| `:stale` | The same request would now give another plan. Plan again, and ask again. A change that joins one of its steps causes this, and work in unrelated documents doesn't. |
| `:must_split(actions)` | Those steps have lost a document, which their `forgotten` lists. It was forgotten, or it was recorded in while the step was undone. Split them, and plan again. |
| `:closed(documents)` | Reopen them, and the same plan will run. Or split the steps that lead to them, and plan again, though that can't get past the plan's own document. |

- `undo` and `redo` mark the steps before they call your function, so revert or apply all the changes. If it fails, the failure is passed on to you, and the steps stay marked. If a document might be unwritable, keep it closed until it's ready. Your function isn't called for a plan that's refused.
- To make a run of typing one step, give each keystroke to `continue_step`. To start a new run, as after a pause, give its first keystroke to `record`. A step's `joined` counts the changes that have joined it.
- Name documents by something that survives a move or a new file name, or their histories won't follow them.
- Use a plan or an action's id only with the history that it came from. Another history would take it for one of its own that looks the same.
- A step's `label` is a `Frozen<Text>`, so that it's never copied. Print it as it is, and compare it as `step.label.value`.
- The history owns each change, and lends it to your function, which can't use that history meanwhile. Copy out whatever you need afterwards. A change needn't be something that can be copied or compared, and may have a `cleanup` or hold an open file. Copying a history copies its changes.
- A change is cleaned up once, when it leaves the history: its document is forgotten, new work drops it while it's undone, or the history is dropped. Changes that leave together go in no promised order.
- An undo takes a `Plan` and a redo takes a `RedoPlan`, so a program that mixes them up doesn't compile.
- A history is kept only in memory, and old steps are never dropped to make room.
- Planning, undoing and redoing take time that depends on the size of the plan, and not of the history. Asking for a plan's refusal, or having it refused, depends on the plan that you hold, however large a new one would be. Recording also pays for what it drops. Continuing is no slower for a step that's already long. Recording, undoing and redoing a chain of 500,000 shared steps takes about three seconds. Each step that you're given has its own list of all its documents, so call `latest` for the document on screen, and not for every one.

## What's proved
- **All or none.** Each shared step is always done in all the documents that it still has, or undone in them all. One that has lost a document can't be undone or redone until it's split. A step stays shared until it's split or has lost all its documents.
- **Only what's forced.** A plan lists the step that you asked for, and another step exactly when leaving it out would half undo or half redo a shared step, or take a document's steps out of order.
- **A plan shows what will happen.** It lists each step once, newest first for an undo and oldest first for a redo, and the last is the one that was asked for. A step's age is from when it began, so continuing doesn't move it. Each has the label that it was recorded with, even after a split or a `forget`, and names just its own documents. `latest`, `steps`, `next_redo` and `redo_steps` show a document's steps in the same way, and `is_shared` is true exactly when `split` would accept the step.
- **Exact order.** Recording puts a step's changes right after what's done in each of its documents. An undo takes the last steps that are done, and hands back exactly their changes, in reverse. A redo takes the first steps that are undone, and hands back exactly their changes, in order. Neither names any other document, or alters a step.
- **A change joins only the right step.** Continuing joins a step exactly when that's the document's next to undo, is local, has the same label, and there's nothing to redo there. The change goes after the step's others, so undo and redo hand it back with them. You get the step's id, none is used up, and nothing else changes. Otherwise continuing records. No call adds a change to a shared step, a step with another label, or a step in another document.
- **A change is redone on top of what it was made on.** No call alters the changes that come before one in its document, and it's only redone once they're all done.
- **Only what was approved.** An undo or a redo takes the plan's steps and no others. It runs exactly when the plan is the one that the same request would give now, has no closed document, and has no step that has lost one. If it runs, your function is called once, and the steps are marked whether or not it fails. If it's refused, nothing changes, and your function isn't called. A change that joins a step makes the plans that list it stale, so none slips into a plan that was approved.
- **A refusal gives the right reason.** It's the first of `:stale`, `:must_split` and `:closed` that applies, and lists all the plan's steps or documents that it applies to, once each, and no others. `:must_split` lists them in the plan's order. `undo` fails with the reason that `refusal` gives, and `redo` with the one that `redo_refusal` gives.
- **Unrelated work doesn't make either kind of plan stale.** The same request gives the very same plan, down to the order of each step's documents and of a split step's pieces. Work is unrelated if it records, continues or forgets only in documents that the plan doesn't touch, splits an action that isn't in the plan, or closes or reopens anything. An undo or a redo is unrelated if its own plan shares no document with this one. It isn't enough that it was asked for in another document, since a shared step may lead back here.
- **No change is lost, or undone or redone twice in a row.** It leaves the history only when its document is forgotten, or when it's undone and that document is recorded or continued in. A shared step then loses just that document. Only an undo or a redo changes whether a change is done.
- No index is out of range, and the search for a plan always ends.

### Where the proofs stop
- They're checked with Int for both documents and changes, and all but those in [laws.stet](laws.stet) with a pair of record types, and with `List<Text>` and `Text`, too. Those about `undo` and `redo` are checked with the functions that this project passes them, some of which fail. They aren't proved for every type or function.
- Your program's release proves none of them again, so it doesn't depend on the prover, whatever your types are. Each index is still tested as the program runs, which is why `stet add` reports guards that could panic. If you write a claim of your own that relies on the package's, your release proves those for your types, and fails if the prover gives up, so try it early.
- They're about calls that return. A call can still run out of memory, and recording panics after 2^63 actions, which is the only check that isn't proved to pass.
- They end where `undo` and `redo` hand the changes back. Showing the plan, and reverting or applying the changes, are up to your program.
- laws.stet proves the rules about what no call may do: lose a change, alter what it was made on, add it to the wrong step, slip it into an approved plan, or make an unrelated plan stale. It covers the calls that it lists, which today are all that change a history.

## What's only tested
- That the fixed order of a split step's pieces is the one in which the action first changed their documents. It's compared with a slow model on generated sessions, as are the rules above.
- That a change is cleaned up exactly once, and just when it leaves. When it leaves is proved, and the compiler runs the cleanup. The model compares what's been freed after every call.
- That a program which keeps a lent change, or changes the history while it reads one, doesn't compile.
- The words of a refusal, and the demo.
- That a program which gives either plan to the other's call doesn't compile.
- That a program which imports the package can be released. [test/importing.sh](test/importing.sh) releases the example above, and programs that make every call. It checks their answers, and that no release depended on the package's claims. No type is known to fail.
  - Their documents are named by `Text`, `Text?`, `Int`, a `distinct u64`, `List<Text>`, `List<u8>`, `[u8; 16]`, a tuple, a variant and two records.
  - Their changes are `Text`, `Frozen<Text>`, `Int`, `Int?`, `List<Text>`, `List<u8>`, `Map<Text, F64>`, a tuple, a recursive variant, a `unique` record, two with a `cleanup`, and a record that holds an open `io.File`.
- That the memory of a history, and of a plan, is in proportion to what was recorded.
- The speed. [test/large.stet](test/large.stet) runs twelve shapes of history with 500,000 steps, documents or changes, or more. One is a run of 1,000,000 changes. Two more refuse a stale plan after each of 200,000 steps. It would catch quadratic time, but not a small slowdown. [tests/refusing.tests](tests/refusing.tests) limits the memory that a refusal takes, for each way that a new plan can be large.
