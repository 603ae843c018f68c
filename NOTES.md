# Notes

## Open questions
None.

## Rules that must always hold
1. A shared step is undone or redone in all of its documents or in none, unless I split it.
2. A plan has only the step that I asked to undo or redo, and the steps that this forces.
3. Each document's steps are undone in the exact reverse of the order that I made them in.
4. What's undone or redone is exactly what I approved. If that's no longer the right plan, nothing changes. A plan for an undo never runs as a redo, nor the other way round.
5. Nothing is undone or redone in a closed document.
6. No change of mine is lost, or undone or redone twice in a row. It leaves the history only when I have its document forgotten, or when it's undone and I then record in that same document.
7. A plan shows each step once, under the label that I gave it, and ends with the step that I asked for.
8. Work in documents that a plan doesn't touch, redo included, never makes me approve it again.
9. A change is only ever redone on top of exactly the changes that its document had when I first made it.
10. A change never joins a shared step, a step with another label, or a step in another document.
11. Undoing a step hands back every change that joined it, once each, newest first. Redoing it hands back the same ones, oldest first.
12. A change is never cleaned up while it can still be undone or redone, or while I'm reading it. It's cleaned up exactly once when it leaves the history, or the history is dropped.

## Other rules
- An action that changed nothing records no step and drops none, and one whose changes are all in one document is local.
- A step can be recorded in a closed document, which stays closed. That drops what could be redone there, as it does in an open one.
- Continuing joins a document's next step to undo if that step is local, has exactly my label, and there's nothing to redo there. Otherwise it records. It doesn't matter how the step began, or what has happened in other documents since.
- A change that joins a step goes after its other changes, even in a closed document. The step keeps its id, and so its place in a plan's order, and no id is used up.
- A piece of a split step can be continued, and that leaves the other pieces alone. A shared step that has lost its other documents can't be until it's split.
- Once a change joins a step, any earlier plan that lists the step is stale for good, since I never approved that change (rule 4).
- A document is open until it's closed, and closes aren't counted: one `reopen` undoes any number.
- A forgotten document's name starts again, open and empty, and isn't tied to the steps that it used to share.
- A step has lost a document for good once that document is forgotten, or is recorded in while the step is undone. Both look the same, and only a full split gets past either, even if just one document is left.
- The pieces of a split step keep its action id and label, and can't be made one step again. If a plan has several, they're in the order that the action first changed their documents, for a redo as for an undo.
- A step's documents are in no promised order, but it only changes when the step loses one.
- A plan that went stale runs again once it's what its request would give, as after an undo and a redo.
