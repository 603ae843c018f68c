# Reviews
Both bugs below have since been fixed, and so has the cost of asking about a stale plan. The owner wants no change for the other questions.

## 2027-01-07, of 00dd449

### Bug: a program that names its documents by `List<Text>` can't be released
Run `stet new app tool empty`, add the package with `stet add` as README.md says, and put this in src/main.stet. It names a file by the parts of its path.

```stet
import me/crossundo { History }

fn main() {
  var history = History<List<Text>, Text>.new()
  history.record("Type", ["src", "a.py"], "x")
  Console.print("{history.steps(["src", "a.py"]).size}")
}
```
**The right answer.** `stet release` passes, and the program prints 1. SPEC.md asks for a package that other programs import, README.md lets the importer choose what names a document, and `List<Text>` meets the package's bounds. The same program does release against 419ce5b, before continuing was added. So an importer who upgrades can no longer ship, though it never continues a step.

**What it did.** `stet check`, `stet build`, `stet prove --thorough` and `stet prove deps` all pass in the importer, and the built program prints 1. But `stet release` exits with 1, and builds nothing:
```text
deps/me.crossundo/crossundo.stet:93: not proved: `History.truncate` couldn't be proved to preserve it. The search reached its limit where the function ends at removing.stet:71.
  It couldn't prove `links_are_whole(@links, @cursors)`.
  This is for `History.truncate<List<Text>, Text>`.
```
It failed each time, in three projects, and with `Map<Text, F64>` for changes too. slow/importing.sh passes, so it doesn't catch this. The other types of document below all released, and so did a record that holds the `List<Text>`.

### For the owner to decide
README.md or NOTES.md names each of these, and each did what it says.
- **A plan runs in a history that it didn't come from.** Record Type in a, in each of two histories, and give the first one's plan to the second's `undo`. It hands back the second one's change, which nobody approved, and gives no refusal. An editor that starts a new history while a question is on screen could meet this. Should it be `:stale`?
- **Losing one document costs a shared step its tie to all the others.** Record Rename in a, b and c, undo it, and type one letter in c. The only way to redo it is to split it, and then a redo in a leaves b behind. Forgetting c does the same to an undo. Should a step be able to give up just the document that it lost?
- **Calling `latest` for every document of one wide step takes quadratic time.** That's 0.3 s for 5,000 files, and 4 s for 20,000. Does an editor need a cheap way to get just the label?

### What else I tried, and found nothing wrong with
- 6,000 random sessions, about a million calls in all, against a model of my own that was written from the spec, the notes and the ticket. They mixed every call that changes a history, on up to six documents, with labels that often match, steps with no changes, and plans that were kept and run later. Every id, plan, refusal and list of changes agreed.
- Eleven more shapes of history, each at several sizes up to 160,000 or 400,000. They include a plan that's deep in one document, runs of typing in five documents by turns, a run that goes on after an undo and a redo, and a very long label on a split step. None took more than about 2 s, or was quadratic. A run of 1,000,000 changes takes 0.1 s.
- Releasing importers whose documents are `Text`, `Bool`, `Int?`, `Frozen<Text>`, `List<Int>`, `List<u8>`, `[u8; 16]`, tuples, a variant, a record and a `distinct u64`. Their changes included `none`, NaN, an empty record and a Map.
- The demo, and README.md's example.

## 2027-01-07, of 7d56bce
This is a second look at the same code. The `List<Text>` bug above is still open, and fails just as it says.

### Bug: a change that has a cleanup, or holds an open file, can't be recorded
Set up an importer as above, with this in src/main.stet. Each change owns a backup, which is freed when the change is dropped.

```stet
import me/crossundo { History }

unique type Backup { slot: Int } cleanup free(slot)

fn free(slot: Int) { Console.print("free {slot}") }

fn main() {
  var history = History<Text, Backup>.new()
  history.record("Blur", "a.png", Backup { slot: 1 })
  plan = history.plan_undo("a.png") else return
  for change in history.undo(plan)["a.png"] { Console.print("restore {change.slot}") }
}
```
**The right answer.** It prints `restore 1` and then `free 1`, as it does against 0ae41a7, before redo was added. The redo ticket (e5874d5) says that "changes that can't be copied or compared must still work", TICKET.md asks the same of continuing, and README.md says that a change "needn't be something that can be copied or compared". Owning a backup or a file is a usual reason why a change can't be copied, and neither README.md nor NOTES.md makes an exception for it.

**What it did.** It doesn't compile:
```text
src/main.stet:11:7: error: unmet-trait: `Backup` has a `cleanup`, so it needs a single owner and can't go in a Frozen.
```
The redo ticket lets undo hand changes back in another form, but it's not just `undo`: `record` and `continue_step` are refused too, in a program that never undoes. A change of `type Backup { file: io.File }` doesn't compile either, and it also worked at 0ae41a7. Without its `cleanup`, the program above runs. No `unique` type in the tests or in slow/every_call.stet has a cleanup or a file.

### For the owner to decide
- **Asking about a stale plan costs as much as making the new one.** Plan to undo a Rename in a and b, record 20,000 steps in b, and call `refusal` on that one-step plan after each. That's quadratic, and took 15 s in all on a busy machine, though a call averages under a millisecond. README.md says that the time depends on the size of the plan, and not which plan. Does an editor need to check a waiting plan on every keystroke?

### What else I tried, and found nothing wrong with
- Releasing 17 importers that make every call, with types that the first review didn't list. Their changes included a recursive variant, a stored function, a `Frozen`, a record with a field named `value`, and another History. Their documents included `Text?`, refined and distinct types, a recursive variant and `(Int, List<Text>)`.
- Releasing the package itself, the demo as an importer, a program with two kinds of History under `must only panic explicitly`, and a library for Python that wraps it.
- That library built for JavaScript and for WebAssembly, with 900,000 random calls in each. Every change was checked against the state of its document, and every refusal against its plan. Names and labels included the empty text, a NUL, `__proto__` and both spellings of é. About 55,000 plans were put through an edit first, such as dropping, repeating or reordering steps, and none ran unless it was still the right plan.
- Four cores that recorded, continued and undid in one locked History, with plans passed out of the lock. As many changes came back as went in.
- Ten more shapes of history at 100,000 and 400,000, such as keys that differ only in their high bits, documents that come and go, and a plan whose shared steps must nearly all be split. None was quadratic. README.md's three seconds for a chain of 500,000 is for native code: from JavaScript, with Text for names, it took 25 s.
