import crossundo { ActionId, History, Step }

// In these tests, a change is its step's label, and a document is one letter.
pub type Edits = History<Text, Text>

// Records a step in each of the documents, so "ab" makes one that's shared by a and b.
pub fn act(edit history: Edits, label: Str, documents: Str) -> ignorable ActionId {
  history.record_shared(label, documents.char_list().map(letter => ("{letter}", "{label}")))
}

// Writes steps as "type:b rename:ab".
pub fn outline(steps: [Step<Text>]) -> Text {
  steps.map(step => "{step.label}:{step.documents.join("")}").join(" ")
}
