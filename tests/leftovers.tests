import schemafit { Schema, Target }

import ./helpers { exactly, translated }

test "a schema that the target supports is unchanged" {
  source = `{"type":"object","required":["a"],"properties":{"a":{"not":{"pattern":"x"}}}}`
  expect exactly(source, Target.without([:ranges])) == source
}

test "only the unsupported constraints are left over, each with a note" {
  source = `{"properties":{"tags":{"items":{"maxLength":5,"pattern":"a"}},"a b":{"minimum":1}}}`
  (target, residual, notes) =
    translated(source, Target { features: [:properties, :items, :lengths] })
  expect target == `{"properties":{"tags":{"items":{"maxLength":5}},"a b":{}}}`
  expect residual == `{"properties":{"tags":{"items":{"pattern":"a"}},"a b":{"minimum":1}}}`
  expect notes
    == [`$.tags[*]: {"pattern":"a"} needs patterns`, `$["a b"]: {"minimum":1} needs ranges`]
}

test "a choice with a loosened branch is checked again in full" {
  source = `{"anyOf":[{"maxLength":2},{"minLength":5,"pattern":"a"}]}`
  (target, residual, notes) = translated(source, Target.without([:patterns]))
  expect target == `{"anyOf":[{"maxLength":2},{"minLength":5}]}`
  expect residual == source
  expect notes == [`$: {"pattern":"a"} needs patterns`]
}

test "loosening inside a negation doesn't reject more" {
  source = `{"not":{"pattern":"a"}}`
  (target, residual, _) = translated(source, Target { features: [:negation, :boolean_schemas] })
  expect target == "true" and residual == source
}

test "a target with no features checks nothing" {
  translation = Schema.parse(`{"type":"string"}`).translate(Target { features: [] })
  expect translation.target.json() == `{}` and not translation.is_exact()
}
