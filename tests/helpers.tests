import schemafit { Schema, Target }

import ./samples { matches }

pub fn passes(schema: Schema, value: Str) -> Bool { schema.validator_with(matches).accepts(value) }

// Returns the target schema, the residual schema and the notes, as text.
pub fn translated(source: Str, target: Target) -> (Text, Text, List<Text>) {
  translation = Schema.parse(source).translate(target)
  (translation.target.json(), translation.residual.json(), translation.notes.map(note => "{note}"))
}

// Returns the target schema of a translation that has to be exact.
pub fn exactly(source: Str, target: Target) -> Text {
  translation = Schema.parse(source).translate(target)
  expect translation.residual.json() == "true"
  expect translation.is_exact() and translation.notes.is_empty()
  translation.target.json()
}
