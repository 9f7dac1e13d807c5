import schemafit { Schema, Target }

import ./helpers { exactly, translated }
import ./samples { Sampler }

const no_booleans = Target.without([:boolean_schemas])
const nor_negation = Target.without([:boolean_schemas, :negation])

test "true becomes an empty object, and false its negation" {
  source = `{"properties":{"a":true,"z":false},"additionalProperties":{"type":"string"}}`
  expect exactly(source, Target {
    features: [:types, :properties, :additional_properties, :negation],
  }) == `{"properties":{"a":{},"z":{"not":{}}},"additionalProperties":{"type":"string"}}`
}

test "they're replaced wherever they stand" {
  frame = each(
    "HERE",
    `{"prefixItems":[HERE,{"minimum":1}]}`,
    `{"patternProperties":{"a":HERE},"additionalProperties":false}`,
    `{"oneOf":[HERE,{"minimum":1}]}`,
    `{"if":HERE,"then":{"minimum":1}}`,
    `{"$ref":"#/$defs/a","$defs":{"a":HERE}}`,
  )
  (boolean, spelled) = each(("true", `{}`), ("false", `{"not":{}}`))
  target = Target.without([:boolean_schemas, :item_counts])
  expect exactly(frame.replace("HERE", boolean), target) == frame.replace("HERE", spelled)
}

test "booleans that are values stay" {
  source = `{"enum":[true,false,[true]],"uniqueItems":true}`
  expect exactly(source, Target { features: [:enums, :unique_items] }) == source
}

test "a forbidden item becomes maxItems" {
  source = `{"prefixItems":[{"type":"number"},{"type":"number"}],"items":false}`
  expect exactly(source, Target { features: [:types, :tuples, :items, :item_counts] })
    == `{"maxItems":2,"prefixItems":[{"type":"number"},{"type":"number"}]}`
  expect exactly(`{"maxItems":5,"prefixItems":[{"minimum":1},false]}`, no_booleans)
    == `{"maxItems":1,"prefixItems":[{"minimum":1}]}`
  expect exactly(`{"items":false}`, Target { features: [:item_counts] }) == `{"maxItems":0}`
}

test "a closed object doesn't name a forbidden property" {
  source = `{"properties":{"a":true,"z":false},"additionalProperties":false}`
  expect exactly(source, each(no_booleans, nor_negation))
    == `{"properties":{"a":{}},"additionalProperties":false}`
}

test "it's still named if it could match a pattern, or the target can't close the object" {
  source = `{"properties":{"z":false},"patternProperties":{"z":true},"additionalProperties":false}`
  expect exactly(source, no_booleans)
    == `{"properties":{"z":{"not":{}}},"patternProperties":{"z":{}},"additionalProperties":false}`

  closed = `{"properties":{"z":false},"additionalProperties":false}`
  expect translated(closed, Target { features: [:properties, :negation] }).0
    == `{"properties":{"z":{"not":{}}}}`
}

test "a false that has no substitute is left over" {
  source = `{"properties":{"z":false}}`
  expect translated(source, Target { features: [:properties] })
    == (`{}`, source, ["$.z: false needs boolean_schemas"])
  expect translated("false", nor_negation) == (`{}`, "false", ["$: false needs boolean_schemas"])
}

test "only the false branch of a conditional is left over" {
  source = `{"if":{"pattern":"a"},"then":false,"else":{"minLength":2}}`
  expect translated(source, Target { features: [:patterns, :lengths, :conditionals] })
    == (
      `{"if":{"pattern":"a"},"else":{"minLength":2}}`,
      `{"if":{"pattern":"a"},"then":false}`,
      ["$: false needs boolean_schemas"],
    )
}

test "a false that can be reasoned away isn't left over" {
  (source, expected) = each(
    (`{"oneOf":[false,{"minimum":1},{"maximum":5}]}`, `{"oneOf":[{"minimum":1},{"maximum":5}]}`),
    (`{"if":{"minimum":1},"then":false}`, `{"type":"number","exclusiveMaximum":1}`),
    (`{"type":"string","properties":{"z":false}}`, `{"type":"string"}`),
  )
  expect exactly(source, nor_negation) == expected
}

test "a substitute has no false either" {
  expect exactly(`{"required":["a"]}`, Target { features: [:types, :properties, :negation] })
    == `{"not":{"type":"object","properties":{"a":{"not":{}}}}}`
  expect exactly(`{"not":{"const":0}}`, nor_negation) == `{"oneOf":[{"enum":[0]},{}]}`
}

test "a target that lacks only boolean_schemas gets an exact schema" (seed: Int) {
  var sampler = Sampler(seed)
  expect Schema.parse(sampler.schema()).translate(no_booleans).is_exact()
}
