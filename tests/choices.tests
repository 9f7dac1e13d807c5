import random
import schemafit { Target }

import ./helpers { exactly, translated }

const cat = `{"type":"object","required":["kind"],"properties":{"kind":{"enum":["cat"]}}}`
const dog = `{"type":"object","required":["kind"],"properties":{"kind":{"enum":["dog"]}}}`

test "oneOf and anyOf stand in for each other where the branches are apart" {
  one = "\{\"oneOf\":[{cat},{dog}]}"
  either = "\{\"anyOf\":[{cat},{dog}]}"
  expect exactly(one, Target.without([:exclusive_alternatives])) == either
  expect exactly(either, Target.without([:alternatives])) == one
}

test "where they overlap, the overlap is ruled out or left over" {
  source = `{"oneOf":[{"minimum":1},{"maximum":5}]}`
  either = `"anyOf":[{"minimum":1},{"maximum":5}]`
  expect exactly(source, Target.without([:exclusive_alternatives]))
    == "\{{either},\"not\":\{\"maximum\":5,\"minimum\":1}}"

  (kept, residual, notes) = translated(source, Target { features: [:ranges, :alternatives] })
  expect kept == "\{{either}}" and residual == source
  expect notes == ["$: {source} needs exclusive_alternatives"]
}

test "branches that are loosened until they overlap don't stay in a oneOf" {
  source = `{"oneOf":[{"minLength":1,"pattern":"a"},{"maxLength":9,"pattern":"b"}]}`
  (kept, residual, notes) = translated(source, Target.without([:patterns]))
  expect kept == `{"anyOf":[{"minLength":1},{"maxLength":9}]}` and residual == source
  expect notes == [
    `$: {"pattern":"a"} needs patterns`,
    `$: {"pattern":"b"} needs patterns`,
    "$: {source} needs patterns",
  ]
}

test "an overlap that's too large to write is left over" {
  source = `{"oneOf":[{"minimum":1},{"maximum":5}]}`
  target = Target { features: [:ranges, :alternatives, :negation], max_growth: 0 }
  expect translated(source, target).2 == ["$: {source} needs a larger max_growth"]
}

test "a choice of values becomes one enum, however many were written" {
  target = Target { features: [:enums], max_listed: 2 }
  expect exactly(`{"oneOf":[{"const":"a"},{"enum":["b","c","d"]},{"const":"d"}]}`, target)
    == `{"enum":["a","b","c"]}`
  expect exactly(`{"anyOf":[{"type":"null"},{"const":"a"}]}`, target) == `{"enum":[null,"a"]}`
}

test "a long enum that may be null stays an enum" {
  target = Target { features: [:enums], max_listed: 2 }
  expect exactly(`{"anyOf":[{"enum":["a","b","c"]},{"type":"null"}]}`, target)
    == `{"enum":[null,"a","b","c"]}`
}

test "a choice between types becomes one schema" {
  source = `{"anyOf":[{"type":"string","maxLength":9,"pattern":"a"},{"type":"null"}]}`
  (kept, residual, notes) = translated(source, Target { features: [:types, :type_lists, :lengths] })
  expect kept == `{"type":["null","string"],"maxLength":9}` and residual == `{"pattern":"a"}`
  expect notes == [`$: {"pattern":"a"} needs patterns`]
}

test "an enum with gaps becomes a choice of ranges" {
  expect exactly(`{"enum":[8,1,2,9]}`, Target.without([:enums]))
    == `{"anyOf":[{"type":"integer","minimum":1,"maximum":2},{"type":"integer","minimum":8,"maximum":9}]}`
}

test "a choice between objects is flattened into one" {
  source = `
    {
      "oneOf": [{"$ref": "#/$defs/card"}, {"$ref": "#/$defs/cash"}],
      "$defs": {
        "card": {
          "type": "object",
          "required": ["kind", "digits"],
          "properties": {"kind": {"const": "card"}, "cents": {"maximum": 900}, "digits": {"maxLength": 4}}
        },
        "cash": {
          "type": "object",
          "required": ["kind"],
          "properties": {"kind": {"const": "cash"}, "cents": {"maximum": 500}},
          "additionalProperties": false
        }
      }
    }
    `
  table_like = Target { features: [:types, :enums, :ranges, :lengths, :properties, :required] }
  (kept, _, notes) = translated(source, table_like)
  expect kept
    == `{"type":"object","required":["kind"],"properties":{"kind":{"enum":["card","cash"]},"cents":{"maximum":900},"digits":{"maxLength":4}}}`
  expect notes == [
    `$: {"oneOf":[{"$ref":"#/$defs/card"},{"$ref":"#/$defs/cash"}]} needs exclusive_alternatives`,
  ]
}

test "a definition that may be null is inlined, so that the two can merge" {
  source = `{"anyOf":[{"$ref":"#/$defs/a"},{"type":"null"}],"$defs":{"a":{"type":"object","required":["x"]}}}`
  expect exactly(source, Target { features: [:types, :type_lists, :required] })
    == `{"type":["null","object"],"required":["x"]}`
}

// These are in the order that an enum is written in, which is by kind.
const kinds_of_constant: List<Text> = ["N", "N.5", `"cN"`, "[N]", `{"a":N}`]

test "a long choice of constants becomes the values that it accepts, as they first appear" (
  seed: Int,
  is_exclusive: Bool,
) {
  var rng = random.new(seed)
  branches = List.filled_by(rng.between(1, 150), _ => {
    List.filled_by(rng.between(1, 2), _ => (rng.below(kinds_of_constant.size), rng.below(60)))
  })

  passing = Set.of(branches.flat_map(branch => branch))
    .keys()
    .filter(constant => not is_exclusive or branches.count(branch => branch.has(constant)) == 1)
  source = `{"KEYWORD":[ALL]}`
    .replace("KEYWORD", if is_exclusive { "oneOf" } else { "anyOf" })
    .replace("ALL", branches.map(branch => enum_of(branch)).join(","))

  // An anyOf of one branch is read as that branch, which the target takes as it is.
  is_one_enum = branches.size == 1 and not is_exclusive
  expect exactly(source, Target { features: [:enums, :boolean_schemas] })
    == enum_of(if is_one_enum { passing } else { passing.sorted_by(constant => constant.0) })
}

fn enum_of(constants: [(Int, Int)]) -> Text {
  if constants.is_empty() { return "false" }

  values = constants.map(((kind, number)) => kinds_of_constant[kind].replace("N", "{number}"))
  `{"enum":[ALL]}`.replace("ALL", values.join(","))
}
