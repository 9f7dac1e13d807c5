// Random schemas, targets and values. Those of one Sampler draw on few numbers and names, so that
// they often meet.

import json
import random { Rng }
import schemafit { Feature, Target, TextCheck }

// Nine numbers in rising order, some steps that divide a few of them, and the integer formats that
// end among them.
data Numbers { values: List<Text>, steps: List<Text>, formats: List<Text> }

const number_sets: List<Numbers> = [
  Numbers {
    values: ["-1", "0", "0.5", "1", "1.5", "2", "3", "4", "6"],
    steps: ["0.5", "1.5", "2"],
    formats: ["uint8", "uint32"],
  },
  Numbers {
    values: ["-129", "-128", "-1", "0", "126.5", "127", "128", "255", "256"],
    steps: ["0.5", "2", "127"],
    formats: ["int8", "uint8"],
  },
  // These two straddle the ends of a 64-bit integer.
  Numbers {
    values: [
      "9223372036854775804", "9223372036854775805.0", "9223372036854775806",
      "9223372036854775806.5", "9223372036854775807", "9223372036854775807.5",
      "9223372036854775808", "9.223372036854775809e18", "1e19",
    ],
    steps: ["0.5", "3", "9223372036854775807", "4611686018427387904"],
    formats: ["int64"],
  },
  Numbers {
    values: [
      "-1E+19", "-9223372036854775810", "-9223372036854775809", "-9223372036854775808.5",
      "-9223372036854775808", "-9223372036854775807.5", "-9223372036854775807",
      "-9223372036854775806", "-92233720368547758050e-1",
    ],
    steps: ["0.5", "2", "9223372036854775808"],
    formats: ["int64"],
  },
  // A float would round several of these, and of the next, to one number.
  Numbers {
    values: [
      "-1e-400", "-0.0", "1e-400", "1.5E-400", "0.3", "0.30000000000000000001",
      "0.99999999999999999999", "1.0", "1.00000000000000000001",
    ],
    steps: ["1e-400", "0.1", "1e-20", "3e-20"],
    formats: ["uint16"],
  },
  Numbers {
    values: [
      "-1e400", "0", "9007199254740992", "9007199254740993", "1e20", "100000000000000000000.5",
      "1.5e21", "1e400", "3e400",
    ],
    steps: ["3", "1e20", "1.5e400", "0.5"],
    formats: ["int32", "uint64"],
  },
]

// Each is in JSON. A pattern has to mean the same as a regular expression as it does to `matches`.
data Words { strings: List<Text>, names: List<Text>, patterns: List<Text> }

const word_sets: List<Words> = [
  Words {
    strings: [`""`, `"a"`, `"b"`, `"ab"`, `"a@b"`],
    names: [`"a"`, `"b"`, `"c"`],
    patterns: [`"a"`, `"b"`, `"c"`],
  },
  Words {
    strings: [`"é"`, `"\u00e9"`, `"e\u0301"`, `"😀"`, `"\ud83d\ude00é"`, `"日@本"`],
    names: [`"é"`, `"😀"`, `"日本"`],
    patterns: [`"\u00e9"`, `"😀"`, `"本"`],
  },
  Words {
    strings: [`"\""`, `"\\"`, `"\u0000"`, `"\n/"`, `"\"@\u2028"`],
    names: [`""`, `"a/~0.b"`, `"\"]\\\n"`],
    patterns: [`"\""`, `"/"`, `"\n"`],
  },
  Words {
    strings: [`"not"`, `"$ref"`, `"#"`, `"@"`],
    names: [`"not"`, `"$ref"`, `"properties"`],
    patterns: [`"not"`, `"r"`, `"#"`],
  },
]

// Where a definition is kept, and the last step of a `$ref` to it.
data Definition { folder: Text = "$defs", name: Text, step: Text }

const definition_sets: List<List<Definition>> = [
  [named("d0"), named("d1"), named("d2")],
  // The names in these two clash with each other, or with those that the package makes up.
  [
    named("a"),
    Definition { ..named("a"), folder: "definitions" },
    named("a_1"),
    named("a_leftover"),
  ],
  [named("root"), named("root_1"), named("root_leftover"), named("root_leftover_1")],
  [
    Definition { name: "a/b", step: "a~1b" },
    Definition { name: "a~1b", step: "a~01b" },
    Definition { name: "a%2Fb", step: "a%252Fb" },
    Definition { name: "é \"#", step: "%C3%A9%20%22%23" },
    named(""),
  ],
]

fn named(name: Str) -> Definition { Definition { name, step: name } }

const types: List<Text> = [
  `"integer"`,
  `"number"`,
  `"string"`,
  `"object"`,
  `"array"`,
  `"null"`,
  `"boolean"`,
]

const definition_count = 3

// Inside an item or a property, a `$ref` may lead to any definition, or to the root after them.
const everywhere = definition_count + 1

// Stands in for a regular expression engine. A pattern matches any text that contains it, and a
// format any that has an @.
pub fn matches(check: TextCheck, text: Str) -> Bool {
  match check {
    :pattern(pattern) => text.contains(pattern)
    :format(_) => text.contains("@")
  }
}

pub type Sampler {
  rng: Rng,
  numbers: Numbers,
  words: Words,
  definitions: List<Definition>,
  is_draft_7: Bool,
}

pub fn Sampler.new(seed: Int) -> Sampler {
  var rng = random.new(seed)
  numbers = number_sets[often_first(edit rng, number_sets.size)]
  words = word_sets[often_first(edit rng, word_sets.size)]
  definitions = rng.sample(definition_sets[rng.below(definition_sets.size)], definition_count)
  is_draft_7 = rng.chance(0.2)
  Sampler { rng, numbers, words, definitions, is_draft_7 }
}

fn often_first(edit rng: Rng, count: Size) -> Int {
  if rng.chance(0.3) { 0 } else { rng.below(count) }
}

pub fn Sampler.target(edit self) -> Target {
  share = [0.3, 0.6, 0.8, 0.9][@rng.below(4)]
  Target {
    features: Feature.all.filter(_ => @rng.chance(share)),
    max_listed: [0, 3, 32][@rng.below(3)],
    max_unrolling: [0, 1, 2][@rng.below(3)],
    max_growth: [0, 30, 1000, 1000][@rng.below(4)],
    max_nesting: if @rng.chance(0.2) { 2 } else { 1000 },
  }
}

// allow(may-not-terminate): the depth falls.
pub fn Sampler.value(edit self, depth: Int = 3) -> Text {
  match @rng.below(if depth > 0 { 9 } else { 5 }) {
    0 => @pick(["null", "true", "false"])
    1..=3 => @pick(@numbers.values)
    4 => @pick(@words.strings)
    5 => array(List.filled_by(@rng.below(4), _ => @value(depth - 1)))
    else => object(@some_of(@words.names).map(name => "{name}:{@value(depth - 1)}"))
  }
}

// Its root has `part_count` parts, which all have to pass.
pub fn Sampler.schema(edit self, part_count: Size = 1) -> Text {
  var folders = Map<Text, List<Text>>()
  for index, definition in copy @definitions {
    body = @part(2, index)
    folders.get_or_insert(definition.folder, []).push("{json.quote(definition.name)}:{body}")
  }

  var members = folders.map((folder, bodies) => "{json.quote(folder)}:{object(bodies)}")
  members.push(`"allOf":` + array(List.filled_by(part_count, _ => @part(3, definition_count))))
  texts = @words.strings + ["5"]
  for keyword in ["description", "title"] {
    if @rng.chance(0.3) { members.push("{json.quote(keyword)}:{@pick(texts)}") }
  }

  if @is_draft_7 {
    members.push(`"$schema":"http://json-schema.org/draft-07/schema#"`)
  }

  object(members)
}

// It applies only the first `reachable` definitions to the value itself, so no cycle is empty.
// allow(may-not-terminate): the depth falls.
fn Sampler.part(edit self, depth: Int, reachable: Int) -> Text {
  if @rng.chance(0.04) { return @pick(["true", "false"]) }

  var members = Map<Text, Text>()
  for _ in 0..@rng.between(1, 2) {
    if depth > 0 and @rng.chance(0.65) {
      @add_nested(edit members, depth - 1, reachable)
    } else if reachable > 0 and @rng.chance(0.25) {
      members["$ref"] = json.quote(@uri(@rng.below(reachable)))
    } else {
      @add_plain(edit members)
    }
  }

  // The package refuses these in draft 7, which reading.tests checks.
  if @is_draft_7 {
    members.retain(
      (keyword, _) => keyword is not "prefixItems" | "dependentRequired" | "dependentSchemas"
    )
    if members.has("$ref") { members.retain((keyword, _) => keyword == "$ref") }
  }

  object(members.map((keyword, argument) => "{json.quote(keyword)}:{argument}"))
}

fn Sampler.uri(self, index: Int) -> Text {
  definition = @definitions.get(index) else return "#"
  "#/{definition.folder}/{definition.step}"
}

fn Sampler.add_plain(edit self, edit members: Map<Text, Text>) {
  match @rng.below(15) {
    0 | 1 => members["type"] = @pick(types)
    2 => members["type"] = array(@some_of(types[1..]) + [types[0]])
    3 => members["enum"] = array(List.filled_by(@rng.between(1, 4), _ => @value(@rng.below(2))))
    4 => members["const"] = @value(0)
    5 => members[@pick(["minimum", "maximum", "exclusiveMinimum", "exclusiveMaximum"])] =
      @pick(@numbers.values)
    6 => {
      members["type"] = types[0]
      members[@pick(["minimum", "exclusiveMinimum"])] = @pick(copy @numbers.values[..5])
      members[@pick(["maximum", "exclusiveMaximum"])] = @pick(copy @numbers.values[4..])
    }
    7 => members["multipleOf"] = @pick(@numbers.steps)
    8 => {
      keyword = @pick(["min", "max"]) + @pick(["Length", "Items", "Properties"])
      members[keyword] = "{@rng.below(3)}"
    }
    9 => members["pattern"] = @pick(@words.patterns)
    10 => members["required"] = array(@some_of(@words.names))
    11 => members["dependentRequired"] =
      object(@some_of(@words.names).map(name => "{name}:{array(@some_of(@words.names))}"))
    12 | 13 => {
      members["format"] = json.quote(@pick(@numbers.formats))
      if @rng.chance(0.5) { members["type"] = @pick(types[..3]) }
    }
    else => if @rng.chance(0.5) {
      members["format"] = `"email"`
    } else {
      members["uniqueItems"] = "true"
    }
  }
}

fn Sampler.add_nested(edit self, edit members: Map<Text, Text>, depth: Int, reachable: Int) {
  match @rng.below(12) {
    0..=3 => {
      keyword = @pick(["allOf", "anyOf", "anyOf", "oneOf"])
      members[keyword] = array(List.filled_by(@rng.between(1, 3), _ => @part(depth, reachable)))
    }
    4 => members["not"] = @part(depth, reachable)
    5 => for keyword in ["if", "then", "else"] {
      if @rng.chance(0.8) { members[keyword] = @part(depth, reachable) }
    }
    6 | 7 => {
      members["properties"] = @by_name(depth, everywhere)
      if @rng.chance(0.4) {
        members["type"] = types[3]
        members["required"] = array([@words.names[0]])
      }
    }
    8 => {
      members["prefixItems"] =
        array(List.filled_by(@rng.between(1, 2), _ => @part(depth, everywhere)))
      if @rng.chance(0.3) { members["items"] = @part(depth, everywhere) }
    }
    9 => {
      members["patternProperties"] = object(["{@pick(@words.patterns)}:{@part(depth, everywhere)}"])
      if @rng.chance(0.5) { members["additionalProperties"] = "false" }
    }
    10 => members["dependentSchemas"] = @by_name(depth, reachable)
    else => {
      keyword = @pick(["items", "items", "additionalProperties", "contains", "propertyNames"])
      members[keyword] = @part(depth, everywhere)
    }
  }
}

fn Sampler.by_name(edit self, depth: Int, reachable: Int) -> Text {
  object(@some_of(@words.names).map(name => "{name}:{@part(depth, reachable)}"))
}

fn Sampler.pick(edit self, choices: [Text]) -> Text { choices[@rng.below(choices.size)] }

fn Sampler.some_of(edit self, choices: [Text]) -> List<Text> {
  choices.filter(_ => @rng.chance(0.5))
}

fn array(items: [Text]) -> Text { "[{items.join(",")}]" }

fn object(members: [Text]) -> Text { "\{{members.join(",")}}" }
