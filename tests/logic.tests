import json
import random
import schemafit { Feature, Schema, Target }

import ./helpers { exactly, translated }
import ./samples { Sampler }

test "a negation moves inward until it's gone" {
  target = Target.without([:negation, :conditionals, :exclusive_alternatives])
  (source, expected) = each(
    (`{"not":{"type":["null","number","boolean"]}}`, `{"type":["string","array","object"]}`),
    (`{"not":{"minimum":3}}`, `{"type":"number","exclusiveMaximum":3}`),
    (`{"not":{"maxLength":3}}`, `{"type":"string","minLength":4}`),
    (`{"not":{"required":["a"]}}`, `{"type":"object","properties":{"a":false}}`),
    (
      `{"not":{"minItems":1,"maxItems":2}}`,
      `{"anyOf":[{"type":"array","maxItems":0},{"type":"array","minItems":3}]}`,
    ),
  )
  expect exactly(source, target) == expected
}

test "the part of a negation that can be checked is kept" {
  source = `{"not":{"anyOf":[{"const":"root"},{"type":"string","pattern":"x"}]}}`
  (kept, _, notes) = translated(source, Target.without([:patterns]))
  expect kept == `{"not":{"enum":["root"]}}`
  expect notes == [`$: {"pattern":"x"} needs patterns`, `$: {"not":{"pattern":"x"}} needs patterns`]
}

test "a conditional becomes a choice" {
  source = `{"if":{"type":"number"},"then":{"minimum":1},"else":{"type":"null"}}`
  expect exactly(source, Target.without([:conditionals]))
    == `{"anyOf":[{"type":"number","minimum":1},{"not":{"type":"number"},"type":"null"}]}`
}

test "only the loosened branch of a conditional is left over" {
  source = `{"if":{"minLength":5},"then":{"pattern":"a"},"else":{"minLength":2}}`
  (kept, residual, _) = translated(source, Target.without([:patterns]))
  expect kept == `{"if":{"minLength":5},"else":{"minLength":2}}`
  expect residual == `{"if":{"minLength":5},"then":{"pattern":"a"}}`
}

test "a note names what was written, and not its substitute" {
  source = `{"if":{"required":["a"]},"then":{"required":["b"]}}`
  (_, residual, notes) = translated(source, Target { features: [:required] })
  expect residual == source and notes == ["$: {source} needs conditionals"]
}

test "one keyword stands in for another" {
  expect exactly(`{"anyOf":[{"minimum":3},{"maximum":1}]}`, Target {
    features: [:ranges, :negation, :conjunctions],
  }) == `{"not":{"not":{"minimum":3},"allOf":[{"not":{"maximum":1}}]}}`

  expect exactly(`{"not":{"const":0}}`, Target {
    features: [:enums, :conditionals, :boolean_schemas],
  }) == `{"if":{"enum":[0]},"then":false}`

  expect exactly(`{"not":{"const":0}}`, Target {
    features: [:enums, :exclusive_alternatives, :boolean_schemas],
  }) == `{"oneOf":[{"enum":[0]},true]}`

  expect exactly(`{"type":["null","string"]}`, Target.without([:type_lists]))
    == `{"anyOf":[{"type":"null"},{"type":"string"}]}`
  expect exactly(`{"exclusiveMinimum":0}`, Target.without([:exclusive_ranges]))
    == `{"not":{"type":"number","maximum":0}}`
}

// Each `if` asks more of the zip code for one country.
fn countries(count: Size) -> List<Text> {
  rule = `{"if":{"properties":{"country":{"const":"cTHIS"}}},"then":{"properties":{"zip":{"minLength":NEXT}}}}`
  List.filled_by(count, at => rule.replace("THIS", "{at}").replace("NEXT", "{at + 1}"))
}

test "a loosened choice that asks no more than its object does is left out" {
  rules = countries(each(10, 30))
  source = `{"type":"object","required":["country"],"allOf":[ALL]}`.replace("ALL", rules.join(","))
  target = Target { features: [:types, :enums, :properties, :required, :alternatives, :lengths] }
  (kept, residual, notes) = translated(source, target)
  expect kept.first_bytes(100) == `{"type":"object","required":["country"]}`
  expect residual == Schema.parse(`{"allOf":[ALL]}`.replace("ALL", rules.join(","))).json()
  expect notes == rules.map(rule => "$: {Schema.parse(rule).json()} needs conditionals")
}

// Once its patterns are lost, each of these has a branch that asks for no more than ASKED.
const idle_choices: List<Text> = [
  `{"anyOf":[{"minProperties":9},{"propertyNames":{"pattern":"a"},"allOf":[ASKED]}]}`,
  `{"anyOf":[ASKED,{"maxProperties":1,"propertyNames":{"pattern":"a"}}]}`,
  `{"oneOf":[{"minProperties":9,"propertyNames":{"pattern":"a"}},ASKED]}`,
  `{"if":{"properties":{"a":{"not":{"pattern":"a"}}}},"then":{"minProperties":9}}`,
]

// The ways for a schema to have these choices on an object that has to have a and b.
const settings: List<Text> = [
  `{"type":"object","required":["a","b"],"allOf":[CHOICES]}`,
  `{"allOf":[CHOICES,{"required":["b"]},{"type":"object","required":["a"]}]}`,
  `{"allOf":[{"$ref":"#/$defs/o"},CHOICES],"$defs":{"o":{"type":"object","required":["a","b"]}}}`,
  `{"items":{"type":"object","required":["a","b"],"allOf":[CHOICES]}}`,
  `{"type":"object","required":["a","b"],"anyOf":[{"required":["c"],"allOf":[CHOICES]},{"required":["d"]}]}`,
]

test "such choices leave no trace, whatever the target and wherever they stand" (seed: Int) {
  var rng = random.new(seed), sampler = Sampler(seed)
  asked: List<Text> = [
    `{"type":"object"}`,
    `{"required":["b"]}`,
    `{"type":"object","required":["b","a"]}`,
  ]
  choices = List.filled_by(rng.between(1, 4), _ => {
    idle_choices[rng.below(idle_choices.size)].replace("ASKED", asked[rng.below(asked.size)])
  })

  others = sampler.target().features.filter(feature => feature != :patterns)
  target = Target { features: others + [:types, :required, :alternatives] }
  setting = settings[rng.below(settings.size)]
  kept = translated(setting.replace("CHOICES", choices.join(",")), target).0
  without = translated(setting.replace("CHOICES", `{"propertyNames":{"pattern":"a"}}`), target).0
  expect json.normalize(kept) == json.normalize(without)
}

test "so does one that's spelled with other keywords" {
  source = `{"type":"object","required":["a"],"anyOf":[{"required":["a"],"propertyNames":{"pattern":"a"}},{"required":["b"]}]}`
  spelling = each<Feature>(:negation, :conditionals, :exclusive_alternatives)
  expect translated(source, Target { features: [:types, :required, :boolean_schemas, spelling] }).0
    == `{"type":"object","required":["a"]}`
}

test "a choice stays if it's exact, or if each branch asks for more" {
  (source, expected) = each(
    (
      `{"required":["a"],"anyOf":[{"required":["a"]},{"required":["b"]}]}`,
      `{"anyOf":[{"required":["a"]},{"required":["b"]}],"required":["a"]}`,
    ),
    (
      `{"required":["a"],"anyOf":[{"type":"object","minProperties":2},{"type":"array"}]}`,
      `{"anyOf":[{"type":"object"},{"type":"array"}],"required":["a"]}`,
    ),
  )
  expect translated(source, Target { features: [:types, :required, :alternatives] }).0 == expected
}
