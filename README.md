# crossundo
This package keeps a separate undo history for each document, and joins them where one action changed several.

Renaming something across five files is one action, yet each file has its own undo history. When your user asks to undo in one file, the package finds the later steps elsewhere that stand in the way, and returns a plan for the user to approve. It then lends you the changes to revert. Redo works in the same way. The package never touches a document itself.

## A first program
Add the package to a Stet project with `stet add PATH/TO/THIS/FOLDER me/crossundo`. Then there are three things to do.

1. **Record** each action as a step. A step is *local* if it changed one document, and *shared* if it changed several.
2. **Plan** an undo, and show the plan to your user.
3. **Undo** the plan, with a function that reverts each change.

```stet
import me/crossundo { History }

fn main() {
  // The first type names a document, and the second is whatever you need to revert or apply an edit.
  var history = History<Text, Text>.new()
  history.record_shared("Rename", [("a.py", "rename in a"), ("b.py", "rename in b")])
  history.record("Type", "b.py", "typing in b")
  history.record("Paste", "c.py", "paste in c")

  plan = history.plan_undo("a.py") else return  // It's none if there's nothing to undo.
  for step in plan.steps { Console.print("{step.label} in {step.documents.join(", ")}") }

  // Once the user has approved:
  history.undo(plan, undone => {
    for document, changes in undone {
      for change in changes { Console.print("{document}: revert {change}") }
    }
  }) catch refusal { Console.print("Nothing was undone: {refusal}") }

  // A redo is planned and approved in the same way.
  again = history.plan_redo("a.py") else return
  history.redo(again, redone => {
    for document, changes in redone {
      for change in changes { Console.print("{document}: apply {change}") }
    }
  }) catch refusal { Console.print("Nothing was redone: {refusal}") }
}
```
```text
Type in b.py
Rename in a.py, b.py
a.py: revert rename in a
b.py: revert typing in b
b.py: revert rename in b
a.py: apply rename in a
b.py: apply rename in b
```
The typing is in the rename's way, so it's undone first, and the paste is left alone. The rename doesn't need the typing, so the typing waits for a redo in b.py.

[demo/main.stet](demo/main.stet) is a small editor that also groups typing, closes a file and splits a step.

### What every program has to get right
- **Revert or apply all the changes that you're given.** The steps are marked before your function is called. If it fails, you get its failure, and they stay marked. If a document might be unwritable, keep it closed until it's ready.
- **Copy out whatever you need afterwards.** The changes are only lent, and your function can't use the history while it has them.
- **Name documents by something that survives a move or a new file name,** or their histories won't follow them.
- **Use a plan or an action's id only with the history that it came from.** Another history would take it for one of its own that looks the same.

### When a plan is refused
The history may change while your user decides, so `undo` and `redo` can fail with one of three reasons. Nothing changes then, and your function isn't called.

| Reason | What it means | What to do |
|-|-|-|
| `:stale` | The same request would now give another plan. | Plan again, and ask again. |
| `:must_split(actions)` | Those steps have lost a document. | Split them, and plan again. |
| `:closed(documents)` | The plan would change those closed documents. | Reopen them, and the same plan will run. |

A shared step *loses* a document when you forget that document, or record in it while the step is undone. The step's `forgotten` lists the documents that it has lost in either way.

You can also get past a closed document by splitting the steps that lead to it and planning again, unless it's the plan's own document.

## The calls
| Call | What it does |
|-|-|
| `record(label, document, change)` | Records a local step, and returns its action's id. |
| `record_shared(label, changes)` | Records one step from a list of `(document, change)`. A document may have several. |
| `continue_step(label, document, change)` | Adds a change to the document's latest step if it can, and otherwise records it. |
| `plan_undo(document)`, `plan_redo(document)` | Returns the steps to undo, newest first, or to redo, oldest first. The last is the one that was asked for. |
| `undo(plan, revert)`, `redo(plan, apply)` | Calls your function once with each document's changes, in the order to revert or apply them, and returns its result. |
| `refusal(plan)`, `redo_refusal(plan)` | Says why the plan would be refused now, so that you can offer a way out before you ask. |
| `latest(document)`, `steps(document)` | Returns the next step to undo, or all of them, newest first. |
| `next_redo(document)`, `redo_steps(document)` | Returns the next step to redo, or all of them, next first. |
| `split(action)` | Turns a shared step, done or undone, into a local one in each of its documents. It fails if there's no such shared step. |
| `close(document)`, `reopen(document)`, `is_closed(document)` | A closed document keeps its history, but nothing is undone or redone in it. |
| `forget(document)` | Drops a document's whole history, for when it's gone for good or has changed behind your back. |

Recording in a document drops all that could be redone there.

A step's `label` is a `Frozen<Text>`, so that it's never copied. Print it as it is, and compare it as `step.label.value`.

## Finer points
### Making a run of typing one step
Give each keystroke to `continue_step`. To start a new run, as after a pause, give its first keystroke to `record`.

A change joins the document's next step to undo if that step is local, has exactly the same label, and there's nothing to redo there. The step keeps its id and its place in a plan, and no id is used up. Its `joined` counts the changes that have joined it, and any earlier plan that lists it becomes stale.

### Changes that own something
A change needn't be something that can be copied or compared, and it may have a `cleanup` or hold an open file. The history owns its changes, so copying a history copies them.

A change is cleaned up once: when its document is forgotten, when new work drops it while it's undone, or when the history is dropped. Changes that leave together go in no promised order.

### Memory and time
A history is kept only in memory, and old steps are never dropped to make room.

Planning, undoing and redoing take time that depends on the size of the plan, and not of the history. A refusal depends on the plan that you hold, however large a new one would be. Recording also pays for what it drops, and continuing is no slower for a long step. In native code, recording, undoing and redoing a chain of 500,000 shared steps takes two or three seconds.

Each step that you're given has its own list of all its documents. So call `latest` for the document on screen, and not for every one.

## What's proved
- **A shared step is done in all the documents that it still has, or in none.** It stays shared until it's split or has lost them all. Once it has lost one, it can't be undone or redone until it's split.
- **A plan has only what's forced.** Besides the step that you asked for, it has just those that are needed to keep shared steps whole and each document's steps in order.
- **A plan shows what will happen.** It lists each step once and in order, and ends with the one that you asked for. Each names just its own documents, and has the label that it was recorded with, even after a split. The calls that list a document's steps show them in the same way, and `is_shared` is true exactly when `split` would accept the step.
- **Changes come back in exact order.** Recording puts a step right after what's done in each of its documents. An undo hands back just its steps' changes, newest first in each document, and a redo hands them back oldest first. Neither names another document or alters a step.
- **Only what was approved runs.** A plan runs exactly when none of the three reasons applies. It then takes just its own steps and calls your function once. Otherwise nothing changes.
- **A refusal gives the first reason in the table that applies,** and lists just what's in the way, once each. `:must_split` lists its steps in the plan's order. `undo` and `redo` fail with the reason that `refusal` and `redo_refusal` give.
- **Unrelated work leaves a plan exactly as it was.** That means recording, continuing or forgetting in documents that the plan doesn't touch, splitting an action that isn't in it, or closing or reopening anything. Another undo or redo is unrelated if the two plans share no document. It isn't enough that it was asked for in another document, since a shared step may lead back.
- **A change joins a step exactly when the rule above says so,** and goes after the step's other changes. None slips into a plan that was approved.
- **A change is only redone on top of the changes that it was made on.**
- **No change is lost, or undone or redone twice in a row.** It leaves the history only when its document is forgotten, or is recorded in while the change is undone. A shared step then loses just that document.
- **No index is out of range, and the search for a plan always ends.**

### Where the proofs stop
- **They aren't proved for every type.** They're checked with Int for both documents and changes. All but those in [laws.stet](laws.stet) are also checked with a pair of record types, and with `List<Text>` and `Text`. Those about `undo` and `redo` are checked with the functions that this project passes them, some of which fail.
- **Your release doesn't prove them, or the package's guards, for your own types.** So it doesn't depend on the prover. Each index is still tested as your program runs, which is why `stet add` reports guards that could panic.
- **A claim of your own may bring the prover back.** If it relies on the package's claims, your release proves those for your types, and fails if the prover gives up. Try it early.
- **They're about calls that return.** A call can still run out of memory. Recording panics after 2^63 actions, which is the only check that isn't proved to pass.
- **They end where the changes are handed back.** Showing the plan, and reverting or applying the changes, are up to your program.
- **The rules about what no call may do cover the calls that laws.stet lists.** Today those are all the calls that change a history.

## What's only tested
The package is compared with a slow model on generated sessions. That checks the rules above again. These are tested and not proved:

- A split step's pieces come in either kind of plan in the order that the action first changed their documents.
- A change is cleaned up exactly once, just when it leaves the history.
- A program doesn't compile if it keeps a lent change, changes the history while it reads one, or mixes up a `Plan` and a `RedoPlan`.
- A refusal has the right words, and the demo prints what it should.
- A history and a plan take memory in proportion to what was recorded, and [refusing a small plan takes little](tests/refusing.tests).
- The times grow as described above. [test/large.stet](test/large.stet) runs fourteen shapes of history, with 200,000 to 1,000,000 steps, documents or changes. It would catch quadratic time, but not a small slowdown.
- A program that imports the package can be released without the prover. [test/importing.sh](test/importing.sh) releases and runs the example above, and programs that make every call with the types below. No type is known to fail.
  - Documents are named by `Text`, `Text?`, `Int`, a `distinct u64`, `List<Text>`, `List<u8>`, `[u8; 16]`, a tuple, a variant and two records.
  - Changes are `Text`, `Frozen<Text>`, `Int`, `Int?`, `List<Text>`, `List<u8>`, `Map<Text, F64>`, a tuple, a recursive variant, a `unique` record, two with a `cleanup`, and a record that holds an open `io.File`.
