import json

import ../json_schema/reader

// Reads two schemas as one document, so that they can refer to its definitions.
fn settled(given: Str, goal: Str, verdict: Bool) -> Bool {
  definitions =
    `{"small": {"maximum": 5}, "list": {"items": {"$ref": "#/$defs/list"}, "maxItems": 2}}`
  source = "\{\"oneOf\": [{given}, {goal}], \"$defs\": {definitions}}"
  document = reader.read(json.parse(source).tree())
  :one_of([left, right]) = document.root else panic("the root has two branches")
  reasoner = Reasoner { definitions: document.definitions, max_scanned: 10 }
  if verdict { reasoner.implies(left, right) } else { reasoner.excludes(left, right) }
}

test "the first implies the second, and not the other way around" {
  (given, goal) = each(
    (`{"type": "integer"}`, `{"type": ["null", "number"]}`),
    (`{"type": "string"}`, `{"minimum": 3}`),
    (`{"enum": [1, 2]}`, `{"type": "integer", "maximum": 2}`),
    (`{"anyOf": [{"maximum": 1}, {"maximum": 2}]}`, `{"$ref": "#/$defs/small"}`),
    (`{"items": {"minLength": 2, "pattern": "a"}}`, `{"items": {"minLength": 1}}`),
    (`{"$ref": "#/$defs/list"}`, `{"items": {"maxItems": 3}}`),
    (`{"type": "integer"}`, `{"oneOf": [{"type": "null"}, {"type": "number"}]}`),
    (`{"type": "boolean"}`, `{"enum": [true, false, 0]}`),
    (
      `{"type": "integer", "minimum": 0.5, "$ref": "#/$defs/small", "multipleOf": 2}`,
      `{"enum": [2, 4, 7]}`,
    ),
    (`{"type": "null"}`, `{"if": {"type": "string"}, "then": false}`),
  )
  expect settled(given, goal, true) and not settled(goal, given, true)
}

test "a tag tells objects apart only if it's required, and they have to be objects" {
  dog = `{"properties": {"kind": {"const": "dog"}}}`
  tag = `"properties": {"kind": {"const": "cat"}}`
  expect settled(`{"type": "object", "required": ["kind"], TAG}`.replace("TAG", tag), dog, false)
  expect not settled(`{"type": "object", TAG}`.replace("TAG", tag), dog, false)
  expect not settled(`{"required": ["kind"], TAG}`.replace("TAG", tag), dog, false)
}

test "a range is only tried if it's short" {
  source = `{"type": "integer", "minimum": 1, "maximum": 4, "not": {"const": 3}}`
  root = reader.read(json.parse(source).tree()).root
  listed: List<Value> = [:number(:int(1)), :number(:int(2)), :number(:int(4))]
  expect Reasoner { definitions: [], max_scanned: 4 }.passing_values(root, 3) == listed
  expect Reasoner { definitions: [], max_scanned: 3 }.passing_values(root, 3) is none
}
