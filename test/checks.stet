// Checks deep values against schemas that apply a definition more than once to the same part of a
// value, each within a limit on processor time.

import schemafit { Schema, Target }
import tasks

import /tests/samples { matches }

const time_limit = 1s

fn wrapped(depth: Size, opening: Str, core: Str, closing: Str) -> Text {
  opening.repeat(depth) + core + closing.repeat(depth)
}

fn timed_verdict(schema: Schema, value: Str) -> Bool {
  validator = schema.validator_with(matches)
  tasks.isolated(limits: tasks.Limits { cpu: :total(time_limit) }, () => {
    validator.accepts(value)
  }) catch tasks.StopReport(report) {
    panic("{report}, with the schema {schema.json()} and the value {value.first_bytes(200)}")
  }
}

fn check(schema: Schema, good: Str, bad: Str) {
  if not timed_verdict(schema, good) { panic("{schema.json()} rejects a good value") }
  if timed_verdict(schema, bad) { panic("{schema.json()} accepts a bad value") }
}

fn check_expressions() {
  operation = `{"type":"object","properties":{"args":{"type":"array","items":{"$ref":"#"}},"op":{"const":"OP"}},"required":["op","args"]}`
  operations = ["add", "sub", "mul", "div"].map(name => operation.replace("OP", name))
  check(
    Schema.parse(`{"oneOf":[{"type":"number"},ALL]}`.replace("ALL", operations.join(","))),
    good: wrapped(200, `{"op":"add","args":[`, "1", ",2]}"),
    bad: wrapped(200, `{"op":"add","args":[`, `"x"`, ",2]}"),
  )
}

fn check_substitute_for_if() {
  source = `{"if":{"properties":{"next":{"$ref":"#"}}},"then":{"required":["a"]},"else":{"required":["b"]}}`
  check(
    Schema.parse(source).translate(Target.without([:conditionals])).target,
    good: wrapped(200, `{"a":1,"b":1,"next":`, `{}`, "}"),
    bad: wrapped(200, `{"next":`, `{}`, "}"),
  )
}

fn main() {
  check_expressions()
  check_substitute_for_if()
}
