// A program may show these to its user as they are, as README.md's example does. They have to be
// true of an undo and of a redo.
import crossundo { NotShared, Refusal }
import ./helpers/edits { Edits, record }

fn message(refusal: Refusal<Text>) -> Text { "{refusal}" }

test message {
  :stale          => "the history has changed since this plan was made"
  :must_split([]) => "this plan has a shared step that has lost a document"
  :closed(["a"])  => "this plan would change a document that's closed"
}

test "a split that fails names its action" {
  var history = Edits.new()
  action = record(edit history, "type:a")
  expect "{NotShared { action }}" == "action {Int(action)} has no shared step to split"
}
