import json
import schemafit { InvalidSchema, NeedsMatcher, Schema, Target }

import ./helpers { exactly, passes }

test "each keyword accepts and rejects what JSON Schema says" {
  (source, good, bad) = each(
    (`{"type": ["integer", "null"]}`, "null", "1.5"),
    (`{"const": {"a": 1, "b": 2}}`, `{"b": 2.0, "a": 1}`, `{"a": 1}`),
    (`{"enum": [0, "a"]}`, "0.0", "false"),
    (`{"minimum": 1.5}`, "1.5", "1.49"),
    (`{"maximum": 1.5}`, "1.5", "1.51"),
    (`{"exclusiveMinimum": 0}`, "1e-400", "0"),
    (`{"exclusiveMaximum": 0}`, "-1e400", "0"),
    (`{"multipleOf": 0.01}`, "0.07", "0.075"),
    (`{"minLength": 2}`, `"ab"`, `"é"`),
    (`{"maxLength": 1}`, `"é"`, `"ab"`),
    (`{"pattern": "b"}`, `"abc"`, `"ac"`),
    (`{"format": "email"}`, `"a@b"`, `"ab"`),
    (`{"minItems": 1}`, "[0]", "[]"),
    (`{"maxItems": 1}`, "[0]", "[0, 1]"),
    (`{"uniqueItems": true}`, "[0, 1]", "[1, 1]"),
    (`{"items": {"const": 0}, "prefixItems": [{"const": 1}]}`, "[1, 0]", "[1, 1]"),
    (`{"contains": {"const": 1}}`, "[0, 1]", "[]"),
    (`{"minProperties": 1}`, `{"a": 0}`, `{}`),
    (`{"maxProperties": 0}`, `{}`, `{"a": 0}`),
    (`{"required": ["a", "b"]}`, `{"a": 0, "b": 0}`, `{"a": 0}`),
    (`{"properties": {"a": false}}`, `{"b": 0}`, `{"a": 0}`),
    (`{"additionalProperties": false, "properties": {"a": true}}`, `{"a": 0}`, `{"b": 0}`),
    (`{"patternProperties": {"a": {"const": 1}}}`, `{"ab": 1, "b": 0}`, `{"ab": 0}`),
    (`{"patternProperties": {"a": true}, "additionalProperties": false}`, `{"ab": 0}`, `{"b": 0}`),
    (`{"propertyNames": {"maxLength": 1}}`, `{"a": "long"}`, `{"ab": 0}`),
    (`{"dependentRequired": {"a": ["b"]}}`, `{"c": 0}`, `{"a": 0}`),
    (`{"dependentSchemas": {"a": false}}`, "1", `{"a": 0}`),
    (`{"allOf": [{"minimum": 1}, {"maximum": 2}]}`, "2", "3"),
    (`{"anyOf": [{"minimum": 3}, {"maximum": 1}]}`, "3", "2"),
    (`{"oneOf": [{"minimum": 1}, {"maximum": 2}]}`, "3", "2"),
    (`{"not": {"type": "null"}}`, "0", "null"),
    (`{"if": {"minimum": 5}, "then": {"const": 7}}`, "4", "6"),
    (`{"else": {"const": 1}, "if": {"minimum": 5}}`, "6", "4"),
  )
  schema = Schema.parse(source)
  expect passes(schema, good) and not passes(schema, bad)
}

test "a reference may point anywhere in the schema" {
  schema = Schema.parse(`
    {
      "anyOf": [{"type": "integer"}, {"type": "array"}],
      "prefixItems": [{"$ref": "#/anyOf/0"}, {"$ref": "#/$defs/a~1b%20c"}, {"$ref": "#"}],
      "$defs": {"a/b c": {"type": "null"}}
    }
    `)
  expect passes(schema, "[1, null, [2, null, 3]]")
  expect not passes(schema, each("[null]", "[1, 1]", "[1, null, [2, null, null]]"))
}

test "definitions may refer to each other in any order" {
  schema = Schema.parse(`
    {
      "$ref": "#/$defs/list",
      "$defs": {
        "list": {"type": "array", "items": {"$ref": "#/$defs/entry"}},
        "entry": {"anyOf": [{"$ref": "#/$defs/leaf"}, {"$ref": "#/$defs/list"}]},
        "leaf": {"type": "integer"}
      }
    }
    `)
  expect passes(schema, "[1, [2, []]]") and not passes(schema, "[1, [null]]")
}

test "annotations change nothing" {
  expect passes(Schema.parse(`{"$id": "a", "title": "A", "x-form": 1, "then": false}`), "0")
}

test "a then with no if isn't read" {
  source = `{"type":"string","then":{"bogus":1},"else":false}`
  expect exactly(source, Target { features: [:types] }) == `{"type":"string"}`
  expect Schema.parse(source.replace(`"then"`, `"if":true,"then"`)) fails InvalidSchema {
    pointer: "#/then/bogus",
    ..,
  }
}

test "what isn't understood is refused, with its place" {
  (source, place) = each(
    ("3", "#"),
    (`{"properties": {"a/b": {"minimun": 1}}}`, "#/properties/a~1b/minimun"),
    (`{"unevaluatedProperties": false}`, "#/unevaluatedProperties"),
    (`{"anyOf": [true, {"type": "int"}]}`, "#/anyOf/1/type"),
    (`{"pattern": "[\ud800-\udbff]"}`, "#"),
    (`{"$ref": "#/$defs/a/items", "$defs": {"a": {"$id": "a", "items": {"$ref": "#"}}}}`, "#/$ref"),
    (`{"anyOf": []}`, "#/anyOf"),
    (`{"exclusiveMinimum": true}`, "#/exclusiveMinimum"),
    (`{"multipleOf": 0}`, "#/multipleOf"),
    (`{"maxLength": -1}`, "#/maxLength"),
    (`{"maxLength": 1e19}`, "#/maxLength"),
    (`{"minimum": 1e2147483648}`, "#/minimum"),
    (`{"minimum": 10e2147483647}`, "#/minimum"),
    (`{"items": [true]}`, "#/items"),
    (`{"items": {"$id": "a"}}`, "#/items/$id"),
    (`{"$ref": "other.json"}`, "#/$ref"),
    (`{"$ref": "#/$defs/missing"}`, "#/$ref"),
    (`{"$ref": "#/$defs/a", "$defs": {"a": {"type": 1}}}`, "#/$defs/a/type"),
    (`{"anyOf": [{"type": "null"}, {"$ref": "#"}]}`, "#"),
    (
      `{"$schema": "http://json-schema.org/draft-07/schema#", "items": {"$ref": "#", "minimum": 1}}`,
      "#/items/$ref",
    ),
    (`{"$schema": "http://json-schema.org/draft-04/schema#"}`, "#/$schema"),
  )
  _ = Schema.parse(source) catch InvalidSchema(problem) {
    expect problem.pointer == place
    return
  }

  expect false
}

test "an unknown keyword is refused wherever a schema is read" {
  (frame, place) = each(
    (`{"properties": {"a": HERE}}`, "properties/a"),
    (`{"patternProperties": {"a": HERE}}`, "patternProperties/a"),
    (`{"additionalProperties": HERE}`, "additionalProperties"),
    (`{"propertyNames": HERE}`, "propertyNames"),
    (`{"dependentSchemas": {"a": HERE}}`, "dependentSchemas/a"),
    (`{"prefixItems": [true, HERE]}`, "prefixItems/1"),
    (`{"items": HERE}`, "items"),
    (`{"contains": HERE}`, "contains"),
    (`{"allOf": [false, HERE]}`, "allOf/1"),
    (`{"anyOf": [true, HERE]}`, "anyOf/1"),
    (`{"oneOf": [HERE]}`, "oneOf/0"),
    (`{"not": HERE}`, "not"),
    (`{"if": HERE}`, "if"),
    (`{"if": true, "then": HERE}`, "then"),
    (`{"if": true, "else": HERE}`, "else"),
    (`{"$ref": "#/definitions/a", "definitions": {"a": HERE}}`, "definitions/a"),
  )
  keywords: List<Text> = [
    "minContains", "maxContains", "unevaluatedItems", "unevaluatedProperties", "dependencies",
    "additionalItems", "$anchor", "$dynamicRef", "$schema", "nullable", "Type", "x",
  ]
  for keyword in keywords {
    source = frame.replace("HERE", `{"KEYWORD": false}`.replace("KEYWORD", keyword))
    pointer = "#/{place}/{keyword}"
    expect Schema.parse(source) fails InvalidSchema {
      pointer,
      reason: "isn't a keyword that this package understands",
    }
  }
}

// By draft 7, the first of these accepts [0] and rejects ["a"], and the others accept everything.
test "a keyword that draft 7 doesn't have is refused there, and not given its later meaning" {
  (keywords, place) = each(
    (`"prefixItems": [{"type": "string"}], "items": {"type": "integer"}`, "#/prefixItems"),
    (`"dependentRequired": {"a": ["b"]}`, "#/dependentRequired"),
    (`"items": {"dependentSchemas": {"a": false}}`, "#/items/dependentSchemas"),
  )
  source = `{"$schema": "http://json-schema.org/draft-07/schema#", ` + keywords + "}"
  expect Schema.parse(source) fails InvalidSchema { pointer: place, .. }
}

expect Schema.parse("\{") fails json.Error { .. }

test "a pattern is never skipped for want of a matcher" {
  expect Schema.parse(`{"items": {"pattern": "a"}}`).validator() fails NeedsMatcher { .. }
  expect Schema.parse(`{"patternProperties": {"a": false}}`).validator() fails NeedsMatcher { .. }
  expect Schema.parse(`{"minimum": 1}`).validator().accepts("1")
}

test "a matcher is needed for the definitions that are used, and only for those" {
  schema = Schema.parse(`{"maxLength": 1, "$ref": "#/$defs/a", "$defs": {"a": {"pattern": "a"}}}`)
  translation = schema.translate(Target.without([:lengths]))
  expect translation.target.validator() fails NeedsMatcher { check: :pattern("a") }
  expect translation.residual.json() == `{"maxLength":1}`

  residual = translation.residual.validator()
  expect residual.accepts(`"b"`) and not residual.accepts(`"ab"`)
}

test "a value that can't be read gets no verdict" {
  source = each("", "[1", "1 2", `{"a": 1, "a": 2}`, "1e99999999999")
  expect Schema.parse("true").validator().accepts(source) fails json.Error { .. }
}

test "JSON may be 1,000 levels deep, unless the caller says otherwise" {
  validator = Schema.parse("true").validator()
  value = "[".repeat(1000) + "]".repeat(1000)
  expect validator.accepts(value) and validator.accepts("[{value}]", max_depth: 1001)
  expect validator.accepts("[{value}]") fails json.Error { .. }

  source = `{"not":`.repeat(1001) + "true" + "}".repeat(1001)
  expect Schema.parse(source) fails json.Error { .. }
  expect Schema.parse(source, max_depth: 1001).json() == "false"
}

// To read each half as U+FFFD would accept the first of these values, and reject the second.
test "a value with half a surrogate pair gets no verdict" {
  (source, value) =
    each((`{"const": "\ufffd"}`, `"\ud800"`), (`{"uniqueItems": true}`, `["\ud800", "\ud801"]`))
  expect Schema.parse(source).validator().accepts(value) fails json.Error { .. }
}

expect Schema.parse(`{"const": "😀"}`).validator().accepts(`"\ud83d\ude00"`)

// Merging properties relies on this.
test "an object that repeats a name is refused, in a schema or as a value" {
  repeated = each(`{"a":1,"a":2}`, `[{"a":1,"b":1,"\u0061":1}]`)
  expect Schema.parse(`{"const":VALUE}`.replace("VALUE", repeated)) fails json.Error { .. }
  expect Schema.parse("true").validator().accepts(repeated) fails json.Error { .. }
}
