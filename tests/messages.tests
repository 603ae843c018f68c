// A program may show these to its user as they are, as README.md's example does.
import crossundo { NotShared, Refusal }
import ./helpers { Edits, act }

fn message(refusal: Refusal<Text>) -> Text { "{refusal}" }

test message {
  :stale          => "the history has changed since this undo was planned"
  :must_split([]) => "this undo has a step that's shared with a forgotten document"
  :closed(["a"])  => "this undo would change a document that's closed"
}

test "a split that fails names its action" {
  var history = Edits.new()
  action = act(edit history, "type", "a")
  expect "{NotShared { action }}" == "action {Int(action)} has no shared step to split"
}
