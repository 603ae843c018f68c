# Notes

## Open questions
- **What should undo do about a closed document?** SPEC.md only says that they're handled. Here a closed document keeps its history, and a plan that reaches it waits until it's reopened. The other choice, to undo in it later when it's reopened, would leave a shared step half undone in the meantime.
- **What about a document that will never be reopened?** `forget` drops its history. A step that it shared can then never be undone everywhere, so that step is refused until it's split.
- **Is redo wanted?** SPEC.md doesn't mention it, so there's none. An undone step leaves the history for good.

## Rules that must always hold
1. A shared step is undone in all of its documents or in none, unless I split it.
2. A plan has only the step that I asked to undo, and the steps that this forces.
3. Each document's steps are undone in the exact reverse of the order that I made them in.
4. What's undone is exactly what I approved. If that's no longer the right plan, nothing is undone.
5. Nothing is undone in a closed document.
6. No change of mine is lost or undone twice. It stays in the history until undo hands it back, or I have its document forgotten.
7. A plan shows each step once, under the label that I gave it, and ends with the step that I asked to undo.
8. Work in documents that a plan doesn't touch never makes me approve it again.

## Other rules
- An action that changed nothing records no step, and one whose changes are all in one document is local.
- A step can be recorded in a closed document, which stays closed.
- A document is open until it's closed, and closes aren't counted: one `reopen` undoes any number.
- A forgotten document's name starts again, open and empty, and isn't tied to the steps that it used to share.
- The pieces of a split step keep its action id and label, and can't be joined again. If a plan has several, they're in the order that the action first changed their documents.
- A step's documents are in no promised order, but it only changes when one of them is forgotten.
