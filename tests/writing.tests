import schemafit { Schema }

fn rewritten(source: Str) -> Text { Schema.parse(source).json() }

test "a schema in the usual form is written as it was read" {
  source = each(
    "true",
    "false",
    `{"type":["integer","null"],"minimum":0.5,"exclusiveMaximum":1e300,"multipleOf":2}`,
    `{"minLength":1,"maxLength":9,"pattern":"^a\\.","format":"email"}`,
    `{"uniqueItems":true,"prefixItems":[true,{"enum":[1]}],"items":false}`,
    `{"required":["a"],"properties":{"a":true,"b":false},"additionalProperties":false}`,
    `{"anyOf":[{"minItems":1},{"maxProperties":1}],"oneOf":[true,false],"not":{"enum":[{}]}}`,
    `{"patternProperties":{"^x":true},"additionalProperties":false,"propertyNames":{"minLength":1}}`,
    `{"if":{"minimum":1},"else":false}`,
    `{"$ref":"#/$defs/a~1b%20c","$defs":{"a/b c":{"items":{"$ref":"#/$defs/a~1b%20c"}}}}`,
  )
  expect rewritten(source) == source
}

test "constraints share an object unless they would clash" {
  expect rewritten(
    `{"allOf":[{"pattern":"a"},{"required":["x"]},{"pattern":"b","required":["y"]}]}`
  ) == `{"pattern":"a","required":["x","y"],"allOf":[{"pattern":"b"}]}`
  expect rewritten(
    `{"allOf":[{"properties":{"a":{"minimum":1}}},{"properties":{"a":{"maximum":2}}}]}`
  ) == `{"properties":{"a":{"minimum":1,"maximum":2}}}`
}

test "a property isn't moved beside an additionalProperties that forbids it" {
  expect rewritten(`{"additionalProperties":false,"allOf":[{"properties":{"a":{"minimum":1}}}]}`)
    == `{"additionalProperties":false,"allOf":[{"properties":{"a":{"minimum":1}}}]}`
  expect rewritten(`{"items":{"minimum":1},"allOf":[{"prefixItems":[{"maximum":2}]}]}`)
    == `{"items":{"minimum":1},"allOf":[{"prefixItems":[{"maximum":2}]}]}`
}

test "a reference stands alone, and definitions with one name are told apart" {
  source = `{"$ref":"#/$defs/a","not":{"$ref":"#/definitions/a"},"$defs":{"a":true},"definitions":{"a":false}}`
  expect rewritten(source)
    == `{"not":{"$ref":"#/$defs/a_1"},"allOf":[{"$ref":"#/$defs/a"}],"$defs":{"a":true,"a_1":false}}`
}
