// Random schemas, targets and values. They draw on few numbers and names, so that they often meet.

import json
import random { Rng }
import schemafit { Feature, Target, TextCheck }

const numbers: List<Text> = ["-1", "0", "0.5", "1", "1.5", "2", "3", "4", "6"]
const strings: List<Text> = [`""`, `"a"`, `"b"`, `"ab"`, `"a@b"`]
const names: List<Text> = [`"a"`, `"b"`, `"c"`]

const types: List<Text> = [
  `"integer"`,
  `"number"`,
  `"string"`,
  `"object"`,
  `"array"`,
  `"null"`,
  `"boolean"`,
]

const definition_count = 3

// Stands in for a regular expression engine. A pattern matches any text that contains it.
pub fn matches(check: TextCheck, text: Str) -> Bool {
  match check {
    :pattern(pattern) => text.contains(pattern)
    :format(format) => format == "email" and text.contains("@")
  }
}

pub fn target(edit rng: Rng) -> Target {
  share = [0.3, 0.6, 0.8, 0.9][rng.below(4)]
  Target {
    features: Feature.all.filter(_ => rng.chance(share)),
    max_listed: [0, 3, 32][rng.below(3)],
    max_unrolling: [0, 1, 2][rng.below(3)],
    max_growth: [0, 30, 1000, 1000][rng.below(4)],
  }
}

// allow(may-not-terminate): the depth falls.
pub fn value(edit rng: Rng, depth: Int = 3) -> Text {
  match rng.below(if depth > 0 { 9 } else { 5 }) {
    0 => pick(edit rng, ["null", "true", "false"])
    1..=3 => pick(edit rng, numbers)
    4 => pick(edit rng, strings)
    5 => array(List.filled_by(rng.below(4), _ => value(edit rng, depth - 1)))
    else => object(some_of(edit rng, names).map(name => "{name}:{value(edit rng, depth - 1)}"))
  }
}

pub fn schema(edit rng: Rng) -> Text {
  definitions = List.filled_by(definition_count, index => "\"d{index}\":{part(edit rng, 2, index)}")
  object([
    `"allOf":` + array([part(edit rng, 3, definition_count)]),
    `"$defs":` + object(definitions),
  ])
}

// It applies only the first `reachable` definitions to the value itself, so no cycle is empty.
// allow(may-not-terminate): the depth falls.
fn part(edit rng: Rng, depth: Int, reachable: Int) -> Text {
  if rng.chance(0.04) { return pick(edit rng, ["true", "false"]) }

  var members = Map<Text, Text>()
  for _ in 0..rng.between(1, 2) {
    if depth > 0 and rng.chance(0.65) {
      add_nested(edit members, edit rng, depth - 1, reachable)
    } else if reachable > 0 and rng.chance(0.25) {
      members["$ref"] = json.quote("#/$defs/d{rng.below(reachable)}")
    } else {
      add_plain(edit members, edit rng)
    }
  }

  object(members.map((keyword, argument) => "{json.quote(keyword)}:{argument}"))
}

fn add_plain(edit members: Map<Text, Text>, edit rng: Rng) {
  match rng.below(12) {
    0 | 1 => members["type"] = pick(edit rng, types)
    2 => members["type"] = array(some_of(edit rng, types[1..]) + [types[0]])
    3 => members["enum"] =
      array(List.filled_by(rng.between(1, 4), _ => value(edit rng, rng.below(2))))
    4 => members["const"] = value(edit rng, 0)
    5 => members[pick(edit rng, ["minimum", "maximum", "exclusiveMinimum", "exclusiveMaximum"])] =
      pick(edit rng, numbers)
    6 => {
      members["type"] = types[0]
      members[pick(edit rng, ["minimum", "exclusiveMinimum"])] = pick(edit rng, numbers[..5])
      members[pick(edit rng, ["maximum", "exclusiveMaximum"])] = pick(edit rng, numbers[4..])
    }
    7 => members["multipleOf"] = pick(edit rng, ["0.5", "1.5", "2"])
    8 => {
      keyword = pick(edit rng, ["min", "max"]) + pick(edit rng, ["Length", "Items", "Properties"])
      members[keyword] = "{rng.below(3)}"
    }
    9 => members["pattern"] = pick(edit rng, strings[1..3])
    10 => members["required"] = array(some_of(edit rng, names))
    else => if rng.chance(0.5) {
      members["format"] = `"email"`
    } else {
      members["uniqueItems"] = "true"
    }
  }
}

fn add_nested(edit members: Map<Text, Text>, edit rng: Rng, depth: Int, reachable: Int) {
  match rng.below(11) {
    0..=3 => {
      keyword = pick(edit rng, ["allOf", "anyOf", "anyOf", "oneOf"])
      members[keyword] =
        array(List.filled_by(rng.between(1, 3), _ => part(edit rng, depth, reachable)))
    }
    4 => members["not"] = part(edit rng, depth, reachable)
    5 => for keyword in ["if", "then", "else"] {
      if rng.chance(0.8) { members[keyword] = part(edit rng, depth, reachable) }
    }
    6 | 7 => {
      members["properties"] = object(
        some_of(edit rng, names).map(name => "{name}:{part(edit rng, depth, definition_count)}")
      )
      if rng.chance(0.4) {
        members["type"] = types[3]
        members["required"] = array([names[0]])
      }
    }
    8 => members["prefixItems"] = array([part(edit rng, depth, definition_count)])
    9 => {
      members["patternProperties"] =
        object(["{pick(edit rng, names)}:{part(edit rng, depth, definition_count)}"])
      if rng.chance(0.5) { members["additionalProperties"] = "false" }
    }
    else => {
      keyword =
        pick(edit rng, ["items", "items", "additionalProperties", "contains", "propertyNames"])
      members[keyword] = part(edit rng, depth, definition_count)
    }
  }
}

fn pick(edit rng: Rng, choices: [Text]) -> Text { choices[rng.below(choices.size)] }

fn some_of(edit rng: Rng, choices: [Text]) -> List<Text> { choices.filter(_ => rng.chance(0.5)) }

fn array(items: [Text]) -> Text { "[{items.join(",")}]" }

fn object(members: [Text]) -> Text { "\{{members.join(",")}}" }
