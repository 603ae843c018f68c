# Notes

## Open questions
- **What should undo do about a closed document?** SPEC.md only says that they're handled. Here a closed document keeps its history, and a plan that reaches it waits until it's reopened. The other choice, to undo in it later when it's reopened, would leave a shared step half undone in the meantime.
- **What about a document that will never be reopened?** `forget` drops its history. A step that it shared can then never be undone everywhere, so that step is refused until it's split. So if one of five renamed files is deleted, the other four have to be undone one at a time, and nothing warns that some still have the rename. `:must_split` also lists a step that would be out of the way once an older one was split. The other choice is a call that lets the remaining documents stay joined.
- **Is redo wanted?** SPEC.md doesn't mention it, so there's none. An undone step leaves the history for good, even if the program then fails to revert it.
- **Should a history have a limit?** Nothing drops old steps, so memory grows for as long as a document is edited. The other choice is a call that drops the oldest, with a rule for a shared step that's then too old in only some of its documents.
- **Should a history refuse another's plans and action ids?** Each numbers its actions from 1, so a plan from another runs if its ids, labels and documents match, and `split` takes any id that matches. The other choice is for `new` to take something that tells histories apart.

## Rules that must always hold
1. A shared step is undone in all of its documents or in none, unless I split it.
2. A plan has only the step that I asked to undo, and the steps that this forces.
3. Each document's steps are undone in the exact reverse of the order that I made them in.
4. What's undone is exactly what I approved. If that's no longer the right plan, nothing is undone.
5. Nothing is undone in a closed document.
6. No change of mine is lost or undone twice. It stays in the history until undo hands it back, or I have its document forgotten.
7. A plan shows each step once, under the label that I gave it, and ends with the step that I asked to undo.
8. Work in documents that a plan doesn't touch never makes me approve it again.

## Other rules
- An action that changed nothing records no step, and one whose changes are all in one document is local.
- A step can be recorded in a closed document, which stays closed.
- A document is open until it's closed, and closes aren't counted: one `reopen` undoes any number.
- A forgotten document's name starts again, open and empty, and isn't tied to the steps that it used to share.
- The pieces of a split step keep its action id and label, and can't be joined again. If a plan has several, they're in the order that the action first changed their documents.
- A step's documents are in no promised order, but it only changes when one of them is forgotten.
