import schemafit { Schema, Target }

import ./helpers { exactly, passes, translated }
import ./keywords { features_in }
import ./plain { Plain, tree_of }
import ./samples { Sampler }

const no_conjunctions = Target.without([:conjunctions])

const two_patterns = `{"type":"string","allOf":[{"pattern":"a"},{"pattern":"b"}]}`

test "a target that has conjunctions keeps them" {
  source = `{"type":"integer","allOf":[{"multipleOf":4},{"multipleOf":6}]}`
  expect exactly(source, Target.without([]))
    == `{"type":"integer","multipleOf":4,"allOf":[{"multipleOf":6}]}`
}

test "the first of two patterns stays, and the other is left over" {
  expect translated(two_patterns, Target { features: [:types, :patterns] })
    == (
      `{"type":"string","pattern":"a"}`,
      `{"pattern":"b"}`,
      [`$: {"pattern":"b"} needs conjunctions`],
    )
}

test "leaving one of them out of a negation doesn't reject more" {
  schema = Schema.parse(`{"not":BOTH}`.replace("BOTH", two_patterns))
  translation = schema.translate(Target { features: [:types, :patterns, :negation] })
  good = each(`"a"`, `"b"`, "1")
  expect passes(translation.target, good) and passes(translation.residual, good)
  expect not (passes(translation.target, `"ab"`) and passes(translation.residual, `"ab"`))
}

test "checks that the target couldn't take anyway keep their notes" {
  expect translated(two_patterns, Target { features: [:types] }).2
    == [`$: {"pattern":"a"} needs patterns`, `$: {"pattern":"b"} needs patterns`]
}

test "a second check that adds nothing isn't left over" {
  expect exactly(`{"allOf":[{"pattern":"a"},{"pattern":"a"}]}`, no_conjunctions)
    == `{"pattern":"a"}`
  expect exactly(
    `{"type":"integer","format":"uint8","allOf":[{"format":"int64"}]}`,
    no_conjunctions,
  ) == `{"type":"integer","format":"uint8","minimum":0,"maximum":255}`
}

test "a property that may or may not match a pattern can't join a closed object" {
  closed = `{"patternProperties":{"x":true},"additionalProperties":false}`
  other = `{"properties":{"a":{"minimum":1}}}`
  (first, second) = each((closed, other), (other, closed))
  (kept, residual, notes) = translated(both(first, second), no_conjunctions)
  expect kept == first and residual == second and notes == ["$: {second} needs conjunctions"]
}

test "a bound whose substitute has no room is loosened as usual" {
  source = `{"type":"number","exclusiveMinimum":0,"exclusiveMaximum":1}`
  expect translated(source, Target { features: [:types, :ranges, :negation] })
    == (
      `{"type":"number","not":{"type":"number","maximum":0},"maximum":1}`,
      `{"exclusiveMaximum":1}`,
      [`$: {"exclusiveMaximum":1} needs conjunctions`],
    )
}

fn both(one: Str, other: Str) -> Text { "\{\"allOf\":[{one},{other}]}" }

test "numbers are merged" {
  source = both(
    `{"type":["number","string"],"multipleOf":0.4,"minimum":0}`,
    `{"type":["null","number"],"multipleOf":0.06,"minimum":2}`,
  )
  expect exactly(source, Target { features: [:types, :ranges, :multiples] })
    == `{"type":"number","multipleOf":1.2,"minimum":2}`
}

test "what two rules share is kept" {
  (one, other, expected) = each(
    (`{"type":["null","number"]}`, `{"type":["null","integer"]}`, `{"type":["null","integer"]}`),
    (`{"type":"null"}`, `{"type":"string"}`, "false"),
    (`{"enum":[1,"a",[2]]}`, `{"enum":[1.0,[2],null]}`, `{"enum":[1,[2]]}`),
    (`{"const":1}`, `{"const":2}`, "false"),
    (`{"minimum":1}`, `{"exclusiveMinimum":1}`, `{"exclusiveMinimum":1}`),
    (`{"maximum":1}`, `{"exclusiveMaximum":2}`, `{"maximum":1}`),
    (
      `{"minLength":1,"maxItems":2}`,
      `{"minLength":3,"maxItems":4}`,
      `{"minLength":3,"maxItems":2}`,
    ),
    (`{"multipleOf":4}`, both(`{"multipleOf":6}`, `{"multipleOf":0.5}`), `{"multipleOf":12}`),
  )
  expect exactly(each(both(one, other), both(other, one)), no_conjunctions) == expected
}

test "the merged rule gets the usual substitutes" {
  expect exactly(both(`{"enum":[1,2,"a"]}`, `{"enum":[1,2,"b"]}`), Target {
    features: [:types, :ranges],
  }) == `{"type":"integer","minimum":1,"maximum":2}`
}

test "a substitute is merged with what's beside it" {
  source = `{"type":["null","string"],"not":{"maxLength":3},"minLength":2}`
  expect exactly(source, Target { features: [:types, :type_lists, :lengths] })
    == `{"type":"string","minLength":4}`
}

test "steps whose common multiple couldn't be read back aren't merged" {
  expect translated(both(`{"multipleOf":7e2147483647}`, `{"multipleOf":3}`), no_conjunctions).2
    == [`$: {"multipleOf":3} needs conjunctions`]
}

test "rules that the target couldn't take anyway keep their notes" {
  expect translated(both(`{"multipleOf":4}`, `{"multipleOf":6}`), Target { features: [] }).2
    == [`$: {"multipleOf":4} needs multiples`, `$: {"multipleOf":6} needs multiples`]
}

const lacks_both = Target.without([:conjunctions, :boolean_schemas])

test "additionalProperties applies to what only another part names" {
  source = both(
    `{"properties":{"a":{"type":"string"},"b":{"minimum":0}},"additionalProperties":false}`,
    `{"properties":{"b":{"type":"integer"},"c":{"type":"integer"}}}`,
  )
  expect exactly(source, lacks_both)
    == `{"properties":{"a":{"type":"string"},"b":{"minimum":0,"type":"integer"}},"additionalProperties":false}`
  expect exactly(source.replace("false", `{"maximum":9}`), lacks_both)
    == `{"properties":{"a":{"type":"string"},"b":{"minimum":0,"type":"integer"},"c":{"maximum":9,"type":"integer"}},"additionalProperties":{"maximum":9}}`
}

test "places are merged one by one" {
  (one, other, expected) = each(
    (
      `{"prefixItems":[{"minimum":1}],"items":{"minimum":2}}`,
      `{"prefixItems":[true,{"maximum":3}],"items":{"maximum":4}}`,
      `{"prefixItems":[{"minimum":1},{"minimum":2,"maximum":3}],"items":{"minimum":2,"maximum":4}}`,
    ),
    (
      `{"prefixItems":[{"type":"null"}],"items":false}`,
      `{"prefixItems":[true,{"type":"null"}],"maxItems":7}`,
      `{"maxItems":1,"prefixItems":[{"type":"null"}]}`,
    ),
    (
      `{"properties":{"a":true,"b":true},"additionalProperties":false}`,
      `{"properties":{"c":true,"b":true},"additionalProperties":false}`,
      `{"properties":{"b":{}},"additionalProperties":false}`,
    ),
    (
      `{"additionalProperties":{"minimum":1}}`,
      `{"patternProperties":{"x":{"maximum":2}}}`,
      `{"patternProperties":{"x":{"minimum":1,"maximum":2}},"additionalProperties":{"minimum":1}}`,
    ),
    (
      `{"patternProperties":{"x":{"minimum":1},"y":true},"additionalProperties":{"minimum":2}}`,
      `{"patternProperties":{"y":true,"x":{"minimum":3}},"additionalProperties":false}`,
      `{"patternProperties":{"x":{"minimum":3},"y":{}},"additionalProperties":false}`,
    ),
    (
      `{"propertyNames":{"minLength":1}}`,
      `{"propertyNames":{"minLength":2}}`,
      `{"propertyNames":{"minLength":2}}`,
    ),
  )
  expect exactly(both(one, other), lacks_both) == expected
}

test "names are in order of first appearance" {
  source = both(
    `{"required":["d","b"],"properties":{"d":{"minimum":1}}}`,
    `{"required":["a","d"],"properties":{"c":true,"b":{"minimum":2}},"additionalProperties":{"minimum":0}}`,
  )
  expect exactly(source, lacks_both)
    == `{"required":["d","b","a"],"properties":{"d":{"minimum":1},"c":{},"b":{"minimum":2}},"additionalProperties":{"minimum":0}}`
}

test "merged places get the usual substitutes, at any depth" {
  frame = `{"properties":{"a":{"items":INNER}}}`
  source = both(
    frame.replace("INNER", `{"type":"integer","minimum":1}`),
    frame.replace("INNER", `{"maximum":2}`),
  )
  expect exactly(source, Target { features: [:enums, :properties, :items] })
    == frame.replace("INNER", `{"enum":[1,2]}`)
}

test "copies of an additionalProperties count toward max_growth" {
  rest = `{"additionalProperties":{"minimum":1}}`
  named = `{"properties":{"a":{"maximum":2}}}`
  expect translated(both(rest, named), Target { ..lacks_both, max_growth: 0 })
    == (named, rest, ["$: {rest} needs a larger max_growth"])
}

test "a target that can't close an object isn't given that in pieces" {
  source = both(`{"additionalProperties":false}`, `{"properties":{"a":{"type":"null"}}}`)
  expect translated(source, Target { features: [:types, :properties] }).2
    == [`$: {"additionalProperties":false} needs additional_properties`]
}

// With one part at the root, as in the other random tests, constraints seldom meet at one place.
test "a plain validator finds that merged schemas keep the rules" (seed: Int) {
  var sampler = Sampler(seed)
  source = sampler.schema(each(2, 4))
  original = Plain.of(source)
  sampled = sampler.target()
  features = sampled.features.filter(feature => feature != :conjunctions)
  for abilities in [lacks_both, Target { ..sampled, features }] {
    (kept, rest, notes) = translated(source, abilities)
    expect Set.of(abilities.features).has_all(features_in(tree_of(kept)))
    expect notes.is_empty() == (rest == "true")

    target = Plain.of(kept)
    residual = Plain.of(rest)
    for _ in 0..30 {
      value = sampler.value()
      expect original.accepts(value) == (target.accepts(value) and residual.accepts(value))
    }
  }
}

test "what a substitute leaves over is merged with what the other parts do" {
  target = Target { features: [:types, :type_lists, :enums] }
  nullable = `{"anyOf":[{"type":"integer","minimum":1},{"type":"null"}]}`
  expect exactly(both(nullable, `{"maximum":3}`), target)
    == `{"type":["null","integer"],"enum":[null,1,2,3]}`
  expect exactly(`{"type":"integer","minimum":1,"not":{"minimum":3}}`, target)
    == `{"type":"integer","enum":[1,2]}`
}
