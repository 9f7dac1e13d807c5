// Fits one schema for orders to a database, a form and a partner.

import schemafit { Schema, Target, TextCheck }

const order_schema = `
  {
    "type": "object",
    "required": ["email", "priority", "payment"],
    "properties": {
      "email": {"type": "string", "maxLength": 80, "format": "email"},
      "priority": {"type": "integer", "exclusiveMinimum": 0, "maximum": 3},
      "payment": {"oneOf": [{"$ref": "#/$defs/card"}, {"$ref": "#/$defs/cash"}]},
      "replaces": {"$ref": "#"}
    },
    "$defs": {
      "card": {
        "type": "object",
        "required": ["kind", "token"],
        "properties": {"kind": {"const": "card"}}
      },
      "cash": {"type": "object", "required": ["kind"], "properties": {"kind": {"const": "cash"}}}
    }
  }
  `

// It's paid by card, but has no token.
const bad_order = `{"email": "ann@example.com", "priority": 2, "payment": {"kind": "card"}}`

// A real program would ask its own library of regular expressions and formats.
fn matches(check: TextCheck, text: Str) -> Bool { check == :format("email") and text.contains("@") }

fn show(name: Str, schema: Schema, target: Target) {
  translation = schema.translate(target)
  Console.print("{name} ({if translation.is_exact() { "exact" } else { "weakened" }})")
  Console.print("  target:   {translation.target.json()}")
  Console.print("  residual: {translation.residual.json()}")
  for note in translation.notes { Console.print("  note:     {note}") }

  in_target = translation.target.validator_with(matches).accepts(bad_order)
  in_residual = translation.residual.validator_with(matches).accepts(bad_order)
  Console.print("  a bad order passes the target: {in_target}, and the residual: {in_residual}\n")
}

fn main() {
  schema = Schema.parse(order_schema)

  database = Target {
    features: [:types, :enums, :ranges, :lengths, :properties, :required],
    max_unrolling: 1,
  }

  show("Database", schema, database)
  show("Form", schema, Target.without([:formats, :ranges, :exclusive_ranges]))
  show("Partner", schema, Target.without([:exclusive_alternatives, :exclusive_ranges]))
}
