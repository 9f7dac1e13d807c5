import schemafit { Schema, Target }

import ./helpers { exactly, passes, translated }

const no_conjunctions = Target.without([:conjunctions])

const two_patterns = `{"type":"string","allOf":[{"pattern":"a"},{"pattern":"b"}]}`

test "a target that has conjunctions keeps them" {
  source = `{"type":"integer","allOf":[{"multipleOf":4},{"multipleOf":6}]}`
  expect exactly(source, Target.without([]))
    == `{"type":"integer","multipleOf":4,"allOf":[{"multipleOf":6}]}`
}

test "the first of two patterns stays, and the other is left over" {
  expect translated(two_patterns, Target { features: [:types, :patterns] })
    == (
      `{"type":"string","pattern":"a"}`,
      `{"pattern":"b"}`,
      [`$: {"pattern":"b"} needs conjunctions`],
    )
}

test "leaving one of them out of a negation doesn't reject more" {
  schema = Schema.parse(`{"not":BOTH}`.replace("BOTH", two_patterns))
  translation = schema.translate(Target { features: [:types, :patterns, :negation] })
  good = each(`"a"`, `"b"`, "1")
  expect passes(translation.target, good) and passes(translation.residual, good)
  expect not (passes(translation.target, `"ab"`) and passes(translation.residual, `"ab"`))
}

test "checks that the target couldn't take anyway keep their notes" {
  expect translated(two_patterns, Target { features: [:types] }).2
    == [`$: {"pattern":"a"} needs patterns`, `$: {"pattern":"b"} needs patterns`]
}

test "a second check that adds nothing isn't left over" {
  expect exactly(`{"allOf":[{"pattern":"a"},{"pattern":"a"}]}`, no_conjunctions)
    == `{"pattern":"a"}`
  expect exactly(
    `{"type":"integer","format":"uint8","allOf":[{"format":"int64"}]}`,
    no_conjunctions,
  ) == `{"type":"integer","format":"uint8","minimum":0,"maximum":255}`
}

test "a property that may or may not match a pattern can't join a closed object" {
  closed = `{"patternProperties":{"x":true},"additionalProperties":false}`
  other = `{"properties":{"a":{"minimum":1}}}`
  (first, second) = each((closed, other), (other, closed))
  (kept, residual, notes) = translated("\{\"allOf\":[{first},{second}]}", no_conjunctions)
  expect kept == first and residual == second and notes == ["$: {second} needs conjunctions"]
}

test "a bound whose substitute has no room is loosened as usual" {
  source = `{"type":"number","exclusiveMinimum":0,"exclusiveMaximum":1}`
  expect translated(source, Target { features: [:types, :ranges, :negation] })
    == (
      `{"type":"number","not":{"type":"number","maximum":0},"maximum":1}`,
      `{"exclusiveMaximum":1}`,
      [`$: {"exclusiveMaximum":1} needs conjunctions`],
    )
}
