# Reviews

## 2027-01-07, of 00dd449

### Bug: a program that names its documents by `List<Text>` can't be released
Run `stet new app tool empty`, add the package with `stet add` as README.md says, and put this in src/main.stet. It names a file by the parts of its path.

```stet
import me/crossundo { History }

fn main() {
  var history = History<List<Text>, Text>.new()
  history.record("Type", ["src", "a.py"], "x")
  Console.print("{history.steps(["src", "a.py"]).size}")
}
```
**The right answer.** `stet release` passes, and the program prints 1. SPEC.md asks for a package that other programs import, README.md lets the importer choose what names a document, and `List<Text>` meets the package's bounds. The same program does release against 419ce5b, before continuing was added. So an importer who upgrades can no longer ship, though it never continues a step.

**What it did.** `stet check`, `stet build`, `stet prove --thorough` and `stet prove deps` all pass in the importer, and the built program prints 1. But `stet release` exits with 1, and builds nothing:
```text
deps/me.crossundo/crossundo.stet:93: not proved: `History.truncate` couldn't be proved to preserve it. The search reached its limit where the function ends at removing.stet:71.
  It couldn't prove `links_are_whole(@links, @cursors)`.
  This is for `History.truncate<List<Text>, Text>`.
```
It failed each time, in three projects, and with `Map<Text, F64>` for changes too. slow/importing.sh passes, so it doesn't catch this. The other types of document below all released, and so did a record that holds the `List<Text>`.

### For the owner to decide
README.md or NOTES.md names each of these, and each did what it says.
- **A plan runs in a history that it didn't come from.** Record Type in a, in each of two histories, and give the first one's plan to the second's `undo`. It hands back the second one's change, which nobody approved, and gives no refusal. An editor that starts a new history while a question is on screen could meet this. Should it be `:stale`?
- **Losing one document costs a shared step its tie to all the others.** Record Rename in a, b and c, undo it, and type one letter in c. The only way to redo it is to split it, and then a redo in a leaves b behind. Forgetting c does the same to an undo. Should a step be able to give up just the document that it lost?
- **Calling `latest` for every document of one wide step takes quadratic time.** That's 0.3 s for 5,000 files, and 4 s for 20,000. Does an editor need a cheap way to get just the label?

### What else I tried, and found nothing wrong with
- 6,000 random sessions, about a million calls in all, against a model of my own that was written from the spec, the notes and the ticket. They mixed every call that changes a history, on up to six documents, with labels that often match, steps with no changes, and plans that were kept and run later. Every id, plan, refusal and list of changes agreed.
- Eleven more shapes of history, each at several sizes up to 160,000 or 400,000. They include a plan that's deep in one document, runs of typing in five documents by turns, a run that goes on after an undo and a redo, and a very long label on a split step. None took more than about 2 s, or was quadratic. A run of 1,000,000 changes takes 0.1 s.
- Releasing importers whose documents are `Text`, `Bool`, `Int?`, `Frozen<Text>`, `List<Int>`, `List<u8>`, `[u8; 16]`, tuples, a variant, a record and a `distinct u64`. Their changes included `none`, NaN, an empty record and a Map.
- The demo, and README.md's example.
