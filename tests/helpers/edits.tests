// Helpers that write a history's steps, and what it hands back, as short texts.
//
// A document is one letter, and a step is its label and then a letter for each change, so
// "rename:ab" changes a and b. A change is its step's label, unless it's numbered to tell it apart,
// so "rename:a1b1a2" has the changes a1 and a2 in a, and b1 in b.
import crossundo { ActionId, Changes, History, Plan, RedoPlan, Step }

pub type Edits = History<Text, Text>

// Returns a step's label, and its changes with their documents.
fn parse(step: Str) -> (Text, List<(Text, Text)>) {
  (label, rest) = step.cut(':')
  var written = List<Text>()
  for char in (rest else panic("a step has a colon after its label")).chars {
    if char.is_digit() { written[written.size - 1].push_char(char) } else { written.push("{char}") }
  }

  (
    label,
    written.map(change => ("{change[..1]}", if change.size > 1 { change } else { "{label}" })),
  )
}

pub fn record(edit history: Edits, step: Str) -> ignorable ActionId {
  (label, changes) = parse(step)
  history.record_shared(label, changes)
}

pub fn continue_step(edit history: Edits, step: Str) -> ignorable ActionId {
  (label, changes) = parse(step)
  [(document, change)] = changes else panic("continuing takes one change")
  history.continue_step(label, document, change)
}

// Records each of these steps, oldest first, in a new history.
pub fn history_of(steps: Str) -> Edits {
  var history = Edits.new()
  for step in steps.words() { record(edit history, step) }
  history
}

// Writes steps as "type:b rename:ab", with each of their documents once.
pub fn outline(steps: [Step<Text>]) -> Text {
  steps.map(step => "{step.label}:{step.documents.join("")}").join(" ")
}

pub fn plan(history: Edits, document: Str) -> Plan<Text> {
  history.plan_undo(document) else panic("{document} has nothing to undo")
}

pub fn planned(history: Edits, document: Str) -> Text { outline(plan(history, document).steps) }

pub fn redo_plan(history: Edits, document: Str) -> RedoPlan<Text> {
  history.plan_redo(document) else panic("{document} has nothing to redo")
}

pub fn redo_planned(history: Edits, document: Str) -> Text {
  outline(redo_plan(history, document).steps)
}

// Writes what an undo or a redo handed back as "a=rename b=type,rename".
pub fn handed_back<Change: Owned + Shown>(changes: Changes<Text, Change>) -> Text {
  changes
    .map((document, passed) => "{document}={passed.map(change => "{change}").join(",")}")
    .sorted()
    .join(" ")
}

// For a plan that should be refused.
pub fn unreached<Change: Owned>(_changes: Changes<Text, Change>) {
  panic("a refused plan hands back nothing")
}

// Approves whatever is planned.
pub fn undo_in(edit history: Edits, document: Str) -> Text {
  history.undo(plan(history, document), handed_back)
}

pub fn redo_in(edit history: Edits, document: Str) -> Text {
  history.redo(redo_plan(history, document), handed_back)
}
