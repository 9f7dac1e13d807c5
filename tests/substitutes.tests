import schemafit { Schema, Target }

import ./helpers { exactly, translated }

test "a short range becomes a list of its values" {
  source = `{"type":"integer","minimum":1,"exclusiveMaximum":5}`
  expect exactly(source, Target { features: [:types, :enums] })
    == `{"type":"integer","enum":[1,2,3,4]}`
  expect exactly(source, Target { features: [:enums] }) == `{"enum":[1,2,3,4]}`
}

test "a range one longer than the limit is left over" {
  target = Target { features: [:types, :enums], max_listed: 3 }
  expect exactly(`{"type":"integer","minimum":1,"maximum":3}`, target).ends_with("[1,2,3]}")
  (kept, residual, _) = translated(`{"type":"integer","minimum":1,"maximum":4}`, target)
  expect kept == `{"type":"integer"}` and residual == `{"minimum":1,"maximum":4}`
}

test "an enum elsewhere doesn't let a longer range be listed" {
  target = Target { features: [:types, :enums], max_listed: 2 }
  source = `{"type":"integer","minimum":1,"maximum":3,"if":{"enum":[7,8,9]},"then":false}`
  expect not translated(source, target).0.contains("enum")
}

type Few = Int where 0 <= it <= 8

test "a choice becomes one enum just when its range is short, whatever else it lists" (
  max_listed: Few,
  range_size: Few,
  name_count: Few,
  number_count: Few,
  has_null: Bool,
  has_booleans: Bool,
) {
  written =
    List.filled_by(name_count, at => "\"c{at}\"") + List.filled_by(number_count, at => "{-at}")
  var branches: List<Text> = [`{"enum":[ALL]}`.replace("ALL", written.join(","))]
  if range_size > 0 {
    branches.push(`{"type":"integer","minimum":1,"maximum":LAST}`.replace("LAST", "{range_size}"))
  }

  if has_null { branches.push(`{"type":"null"}`) }
  if has_booleans { branches.push(`{"type":"boolean"}`) }

  schema = Schema.parse(`{"anyOf":[ALL]}`.replace("ALL", branches.join(",")))
  translation = schema.translate(Target { features: [:enums, :boolean_schemas], max_listed })
  expect translation.is_exact() == (range_size <= max_listed)
}

test "a range is only listed if it's of integers" {
  (kept, _, notes) =
    translated(`{"type":"number","minimum":1,"maximum":2}`, Target { features: [:types, :enums] })
  expect kept == `{"type":"number"}` and notes.size == 2
}

test "ranges at the ends of the integers don't overflow" {
  target = Target { features: [:enums, :boolean_schemas] }
  expect exactly(
    `{"type":"integer","exclusiveMinimum":9223372036854775806,"maximum":9223372036854775807}`,
    target,
  ) == `{"enum":[9223372036854775807]}`
  widest = `{"type":"integer","minimum":-9223372036854775808,"maximum":9223372036854775807}`
  expect translated(widest, target).0 == "true"
}

test "other constraints thin a list out" {
  target = Target { features: [:enums, :boolean_schemas] }
  expect exactly(`{"type":"integer","minimum":0,"maximum":100,"multipleOf":25}`, target)
    == `{"enum":[0,25,50,75,100]}`
  expect exactly(`{"enum":["a","abc",7],"maxLength":2}`, target) == `{"enum":[7,"a"]}`
  expect exactly(`{"type":"integer","minimum":2,"maximum":1}`, target) == "false"
}

test "a range is only thinned out if it's at most 100 times the limit" {
  target = Target { features: [:enums, :boolean_schemas], max_listed: 2 }
  source = `{"type":"integer","minimum":1,"maximum":LAST,"multipleOf":150}`
  expect exactly(source.replace("LAST", "200"), target) == `{"enum":[150]}`
  expect translated(source.replace("LAST", "201"), target).0 == "true"
}

test "a run of values becomes a range" {
  expect exactly(`{"enum":[3,1,2]}`, Target { features: [:types, :ranges] })
    == `{"type":"integer","minimum":1,"maximum":3}`
  expect exactly(`{"enum":[true,false]}`, Target { features: [:types] }) == `{"type":"boolean"}`
}

test "other lists are loosened to their type and extremes" {
  (kept, residual, _) =
    translated(`{"enum":["no","maybe"]}`, Target { features: [:types, :lengths] })
  expect kept == `{"type":"string","minLength":2,"maxLength":5}`
  expect residual == `{"enum":["no","maybe"]}`
}

test "an exclusive bound is exact on integers, and loosened on other numbers" {
  target = Target { features: [:types, :ranges] }
  expect exactly(`{"type":"integer","exclusiveMinimum":0}`, target)
    == `{"type":"integer","minimum":1}`
  (kept, residual, _) = translated(`{"exclusiveMinimum":0}`, target)
  expect kept == `{"minimum":0}` and residual == `{"exclusiveMinimum":0}`
}

test "a constraint that can't apply isn't left over" {
  expect exactly(`{"type":"integer","pattern":"a"}`, Target { features: [:types] })
    == `{"type":"integer"}`
}

test "a choice is loosened to what its branches have in common" {
  source = `{"anyOf":[{"type":"integer","minimum":1,"maximum":5},{"type":"number","minimum":10,"maximum":20}]}`
  (kept, residual, notes) = translated(source, Target { features: [:types, :ranges] })
  expect kept == `{"type":"number","minimum":1,"maximum":20}` and residual == source
  expect notes == ["$: {source} needs alternatives"]
}
