# crossundo
Separate undo histories for many documents, joined by shared steps.
