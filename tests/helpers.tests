import crossundo { ActionId, Changes, History, Plan, RedoPlan, Step }

// In these tests, a change is its step's label, and a document is one letter.
pub type Edits = History<Text, Text>

// Records a step in each of the documents, so "ab" makes one that's shared by a and b.
pub fn act(edit history: Edits, label: Str, documents: Str) -> ignorable ActionId {
  history.record_shared(label, documents.char_list().map(letter => ("{letter}", "{label}")))
}

// Records a step from its changes, each of which starts with its document's letter.
pub fn make(edit history: Edits, label: Str, changes: Str) -> ignorable ActionId {
  history.record_shared(label, changes.words().map(change => ("{change[..1]}", "{change}")))
}

// Writes steps as "type:b rename:ab".
pub fn outline(steps: [Step<Text>]) -> Text {
  steps.map(step => "{step.label}:{step.documents.join("")}").join(" ")
}

// Builds a history from steps that are written as `outline` writes them, oldest first.
pub fn history_of(steps: Str) -> Edits {
  var history = Edits.new()
  for step in steps.words() {
    (label, documents) = step.cut(':')
    act(edit history, label, documents else panic("a step names its documents"))
  }

  history
}

pub fn plan(history: Edits, document: Str) -> Plan<Text> {
  history.plan_undo(document) else panic("{document} has nothing to undo")
}

pub fn planned(history: Edits, document: Str) -> Text { outline(plan(history, document).steps) }

pub fn redo_plan(history: Edits, document: Str) -> RedoPlan<Text> {
  history.plan_redo(document) else panic("{document} has nothing to redo")
}

pub fn redo_planned(history: Edits, document: Str) -> Text {
  outline(redo_plan(history, document).steps)
}

// Writes what an undo or a redo handed back as "a=rename b=type,rename".
pub fn reverted(undone: Changes<Text, Text>) -> Text {
  undone
    .map((document, changes) => "{document}={changes.map(change => "{change}").join(",")}")
    .sorted()
    .join(" ")
}

// For a plan that should be refused.
pub fn unreached(_changes: Changes<Text, Text>) { panic("a refused plan hands back nothing") }

// Approves whatever is planned.
pub fn undo_in(edit history: Edits, document: Str) -> Text {
  history.undo(plan(history, document), reverted)
}

pub fn redo_in(edit history: Edits, document: Str) -> Text {
  history.redo(redo_plan(history, document), reverted)
}
