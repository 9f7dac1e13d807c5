import schemafit { Schema, TextCheck }

// Stands in for a regular expression engine. A pattern matches any text that contains it.
pub fn matches(check: TextCheck, text: Str) -> Bool {
  match check {
    :pattern(pattern) => text.contains(pattern)
    :format(format) => format == "email" and text.contains("@")
  }
}

pub fn passes(schema: Schema, value: Str) -> Bool { schema.validator_with(matches).accepts(value) }
