// Checks deep values against schemas that apply a definition more than once to the same part of a
// value, each within a limit on processor time.

import schemafit { Schema, Target }

import /tests/samples { matches }
import /tests/templates { with_list, wrapped }
import /tests/timing { give_up, shown, within }

const time_limit = 1s

fn check(schema: Schema, good: Str, bad: Str) {
  validator = schema.validator_with(matches)
  for value in [good, bad] {
    input = "the schema {shown(schema.json())} and the value {shown(value)}"
    if within(time_limit, input, () => validator.accepts(value)) != (value == good) {
      give_up("the verdict is wrong", input)
    }
  }
}

fn check_expressions() {
  operation = `{"type":"object","properties":{"args":{"type":"array","items":{"$ref":"#"}},"op":{"const":"OP"}},"required":["op","args"]}`
  operations = ["add", "sub", "mul", "div"].map(name => operation.replace("OP", name))
  check(
    Schema.parse(`{"oneOf":[{"type":"number"},ALL]}`.replace("ALL", operations.join(","))),
    good: wrapped(200, `{"op":"add","args":[`, "1", ",2]}"),
    bad: wrapped(200, `{"op":"add","args":[`, `"x"`, ",2]}"),
  )
}

fn check_substitute_for_if() {
  source = `{"if":{"properties":{"next":{"$ref":"#"}}},"then":{"required":["a"]},"else":{"required":["b"]}}`
  check(
    Schema.parse(source).translate(Target.without([:conditionals])).target,
    good: wrapped(200, `{"a":1,"b":1,"next":`, `{}`, "}"),
    bad: wrapped(200, `{"next":`, `{}`, "}"),
  )
}

// Each of these applies both ONE and TWO, and gives their verdict if they agree.
const pairings: List<Text> = [
  `{"allOf":[ONE,TWO]}`,
  `{"anyOf":[ONE,TWO]}`,
  `{"oneOf":[ONE,{"allOf":[TWO,{"const":"never"}]}]}`,
  `{"not":{"anyOf":[{"not":ONE},{"not":TWO}]}}`,
  `{"if":ONE,"then":TWO,"else":TWO}`,
]

// The JSON around a value, and the ways for a schema to apply HERE to what's inside it.
data Nesting { opening: Text, closing: Text, ways: List<Text> }

const nestings: List<Nesting> = [
  Nesting {
    opening: "[0,",
    closing: "]",
    ways: [
      `{"items":HERE}`,
      `{"prefixItems":[true,HERE]}`,
      `{"prefixItems":[true],"items":HERE}`,
      `{"not":{"contains":{"not":HERE}}}`,
    ],
  },
  Nesting {
    opening: `{"a":0,"b":`,
    closing: "}",
    ways: [
      `{"properties":{"b":HERE}}`,
      `{"patternProperties":{"b":HERE}}`,
      `{"additionalProperties":HERE}`,
      `{"dependentSchemas":{"a":{"properties":{"b":HERE}}}}`,
    ],
  },
]

fn check_levels_of_a_value(pairing: Str, nesting: Nesting) {
  for one in nesting.ways {
    for two in nesting.ways {
      level = pairing.replace("ONE", one).replace("TWO", two).replace("HERE", `{"$ref":"#"}`)
      source = `{"maximum":1,"if":{"type":"number"},"else":LEVEL}`.replace("LEVEL", level)
      check(
        Schema.parse(source),
        good: wrapped(200, nesting.opening, "1", nesting.closing),
        bad: wrapped(200, nesting.opening, "2", nesting.closing),
      )
    }
  }
}

// The root applies the first definition. In each, NEXT is a reference to the one after it.
fn linked(root: Str, count: Size, body: Str, last: Str) -> Schema {
  reference = `{"$ref":"#/$defs/N"}`
  bodies = List.filled_by(count, at => body.replace("NEXT", reference.replace("N", "{at + 1}")))
  named = List.filled_by(count + 1, at => "\"{at}\":{bodies.get(at) else last}")
  source = `{"allOf":[ROOT],"$defs":{ALL}}`.replace("ROOT", root).replace("ALL", named.join(","))
  Schema.parse(source.replace("FIRST", reference.replace("N", "0")))
}

fn check_levels_of_definitions(pairing: Str) {
  body = pairing.replace("ONE", "NEXT").replace("TWO", "NEXT")
  last = `{"maxLength":1}`
  check(linked("FIRST", 200, body, last), good: `"a"`, bad: `"ab"`)
  check(linked(`{"items":FIRST}`, 200, body, last), good: `["a","b"]`, bad: `["a","ab"]`)
  check(linked(`{"propertyNames":FIRST}`, 200, body, last), good: `{"a":"ab"}`, bad: `{"ab":"a"}`)
}

// A keyword that went over all of a value at each level would take its size times its depth.
fn check_large_and_deep() {
  core = with_list("[LIST]", 200_000, "THIS")
  for keyword in [`"uniqueItems":true`, `"not":{"enum":[[[0],0]]}`, `"maxItems":200000`] {
    check(
      Schema.parse(`{KEYWORD,"items":{"$ref":"#"},"minimum":0}`.replace("KEYWORD", keyword)),
      good: wrapped(990, "[", core, ",0]"),
      bad: wrapped(990, "[", core, ",-1]"),
    )
  }
}

// This is over a million references deep, which is more than would fit on the stack.
fn check_long_loop() {
  check(
    linked("FIRST", 1100, "NEXT", `{"items":FIRST,"minimum":0}`),
    good: wrapped(1000, "[", "0", "]"),
    bad: wrapped(1000, "[", "-1", "]"),
  )
}

fn main() {
  check_expressions()
  check_substitute_for_if()
  for pairing in pairings {
    for nesting in nestings { check_levels_of_a_value(pairing, nesting) }
    check_levels_of_definitions(pairing)
  }

  check_large_and_deep()
  check_long_loop()
}
