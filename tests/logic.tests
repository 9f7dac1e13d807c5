import schemafit { Schema, Target }

import ./helpers { exactly, translated }

test "a negation moves inward until it's gone" {
  target = Target.without([:negation, :conditionals, :exclusive_alternatives])
  (source, expected) = each(
    (`{"not":{"type":["null","number","boolean"]}}`, `{"type":["string","array","object"]}`),
    (`{"not":{"minimum":3}}`, `{"type":"number","exclusiveMaximum":3}`),
    (`{"not":{"maxLength":3}}`, `{"type":"string","minLength":4}`),
    (`{"not":{"required":["a"]}}`, `{"type":"object","properties":{"a":false}}`),
    (
      `{"not":{"minItems":1,"maxItems":2}}`,
      `{"anyOf":[{"type":"array","maxItems":0},{"type":"array","minItems":3}]}`,
    ),
  )
  expect exactly(source, target) == expected
}

test "the part of a negation that can be checked is kept" {
  source = `{"not":{"anyOf":[{"const":"root"},{"type":"string","pattern":"x"}]}}`
  (kept, _, notes) = translated(source, Target.without([:patterns]))
  expect kept == `{"not":{"enum":["root"]}}`
  expect notes == [`$: {"pattern":"x"} needs patterns`, `$: {"not":{"pattern":"x"}} needs patterns`]
}

test "a conditional becomes a choice" {
  source = `{"if":{"type":"number"},"then":{"minimum":1},"else":{"type":"null"}}`
  expect exactly(source, Target.without([:conditionals]))
    == `{"anyOf":[{"type":"number","minimum":1},{"not":{"type":"number"},"type":"null"}]}`
}

test "only the loosened branch of a conditional is left over" {
  source = `{"if":{"minLength":5},"then":{"pattern":"a"},"else":{"minLength":2}}`
  (kept, residual, _) = translated(source, Target.without([:patterns]))
  expect kept == `{"if":{"minLength":5},"else":{"minLength":2}}`
  expect residual == `{"if":{"minLength":5},"then":{"pattern":"a"}}`
}

test "a note names what was written, and not its substitute" {
  source = `{"if":{"required":["a"]},"then":{"required":["b"]}}`
  (_, residual, notes) = translated(source, Target { features: [:required] })
  expect residual == source and notes == ["$: {source} needs conditionals"]
}

test "one keyword stands in for another" {
  expect exactly(`{"anyOf":[{"minimum":3},{"maximum":1}]}`, Target {
    features: [:ranges, :negation, :conjunctions],
  }) == `{"not":{"not":{"minimum":3},"allOf":[{"not":{"maximum":1}}]}}`

  expect exactly(`{"not":{"const":0}}`, Target {
    features: [:enums, :conditionals, :boolean_schemas],
  }) == `{"if":{"enum":[0]},"then":false}`

  expect exactly(`{"not":{"const":0}}`, Target {
    features: [:enums, :exclusive_alternatives, :boolean_schemas],
  }) == `{"oneOf":[{"enum":[0]},true]}`

  expect exactly(`{"type":["null","string"]}`, Target.without([:type_lists]))
    == `{"anyOf":[{"type":"null"},{"type":"string"}]}`
  expect exactly(`{"exclusiveMinimum":0}`, Target.without([:exclusive_ranges]))
    == `{"not":{"type":"number","maximum":0}}`
}

// Each `if` asks more of the zip code for one country.
fn countries(count: Size) -> List<Text> {
  rule = `{"if":{"properties":{"country":{"const":"cTHIS"}}},"then":{"properties":{"zip":{"minLength":NEXT}}}}`
  List.filled_by(count, at => rule.replace("THIS", "{at}").replace("NEXT", "{at + 1}"))
}

test "a loosened choice that asks no more than its object does is left out" {
  rules = countries(each(10, 30))
  source = `{"type":"object","required":["country"],"allOf":[ALL]}`.replace("ALL", rules.join(","))
  target = Target { features: [:types, :enums, :properties, :required, :alternatives, :lengths] }
  (kept, residual, notes) = translated(source, target)
  expect kept.first_bytes(100) == `{"type":"object","required":["country"]}`
  expect residual == Schema.parse(`{"allOf":[ALL]}`.replace("ALL", rules.join(","))).json()
  expect notes == rules.map(rule => "$: {Schema.parse(rule).json()} needs conditionals")
}
