# Notes

## Open questions
None.

## Rules that must always hold
1. A shared step is undone or redone in all of its documents or in none, unless I split it.
2. A plan has only the step that I asked to undo or redo, which comes last, and the steps that this forces. It shows each once, under the label that I gave it.
3. Each document's steps are undone in the exact reverse of the order that I made them in. An undo hands back every change of a step, those that joined it included, once each and newest first. A redo hands back the same ones, oldest first.
4. What's undone or redone is exactly what I approved. If that's no longer the right plan, nothing changes, and once a change joins one of its steps, it's never the right plan again. A plan for an undo never runs as a redo, nor the other way round.
5. Nothing is undone or redone in a closed document.
6. No change of mine is lost, or undone or redone twice in a row. It leaves the history only when I have its document forgotten, or when it's undone and I then record in that same document. It's cleaned up exactly once, when it leaves or the history is dropped, and never while I'm reading it.
7. Work in documents that a plan doesn't touch, redo included, never makes me approve it again.
8. A change is only ever redone on top of exactly the changes that its document had when I first made it.
9. A change never joins a shared step, a step with another label, or a step in another document.

## Other rules
- An action that changed nothing records no step and drops none, but it uses an id.
- A step can be recorded or continued in a closed document, which stays closed. Recording there still drops what could be redone.
- For continuing, it doesn't matter how a local step began, or what has happened in other documents since. So a piece of a split step can be continued, and that leaves the other pieces alone.
- A document is open until it's closed, and closes aren't counted: one `reopen` undoes any number.
- A forgotten document's name starts again, open and empty, and isn't tied to the steps that it used to share.
- A step loses a document for good. Only a full split gets past that, even if just one document is left.
- The pieces of a split step keep its action id, and can't be made one step again.
- A step's documents are in no promised order, but it only changes when the step loses one.
- A plan that went stale runs again once it's what its request would give, as after an undo and a redo.
