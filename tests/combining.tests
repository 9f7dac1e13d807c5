import random
import schemafit { Feature, Schema, Target }

import ./helpers { exactly, passes, translated }
import ./keywords { features_in }
import ./plain { Plain, tree_of }

fn all_of(parts: [Text]) -> Text { `{"allOf":[ALL]}`.replace("ALL", parts.join(",")) }

const a_or_b = `{"anyOf":[{"required":["a"]},{"required":["b"]}]}`
const c_or_d = `{"anyOf":[{"required":["c"]},{"required":["d"]}]}`

test "one choice goes inside the branches of another" {
  source = `{"type":"object","allOf":[BOTH]}`.replace("BOTH", "{a_or_b},{c_or_d}")
  kept = Schema.parse(exactly(source, Target { features: [:types, :required, :alternatives] }))
  expect passes(kept, `{"a":1,"d":1}`)
  expect not passes(kept, each(`{"a":1,"b":1}`, `{"c":1,"d":1}`))
}

test "a choice that's too large to combine is left over" {
  target = Target { features: [:required, :alternatives], max_growth: 0 }
  expect translated(all_of([a_or_b, c_or_d]), target)
    == (a_or_b, c_or_d, ["$: {c_or_d} needs a larger max_growth"])
}

test "the substitutes for two exclusive bounds are combined" {
  source = `{"type":"number","exclusiveMinimum":0,"exclusiveMaximum":1}`
  target = Target { features: [:types, :ranges, :negation, :alternatives] }
  kept = Schema.parse(exactly(source, target))
  expect passes(kept, "0.5") and not passes(kept, each("0", "1"))
}

test "without alternatives, the first stays" {
  first = `{"not":{"pattern":"a"}}`
  second = `{"not":{"pattern":"b"}}`
  expect translated(all_of([first, second]), Target { features: [:patterns, :negation] })
    == (first, second, ["$: {second} needs conjunctions"])
}

test "a loosened definition is still loosened in a combined choice" {
  choice = `{"anyOf":[{"$ref":"#/$defs/a"},{"minLength":N}]}`
  source = `{"allOf":[BOTH],"$defs":{"a":{"pattern":"a","maxLength":2}}}`.replace(
    "BOTH",
    choice.replace("N", "4") + "," + choice.replace("N", "5"),
  )
  extra = each<Feature>(:types, :negation, :exclusive_alternatives, :conditionals)
  target = Target { features: [:alternatives, :lengths, :references, extra] }
  translation = Schema.parse(source).translate(target)
  expect translation.notes.all(note => note.cause == :missing(:patterns))
  expect passes(translation.target, `"b"`) and not passes(translation.residual, `"b"`)
  expect not passes(translation.target, `"bbbb"`) and passes(translation.residual, `"a"`)
}

// Each has a feature that it needs beside `alternatives`.
const templates: List<(Text, Feature)> = [
  (`{"anyOf":[PART,PART]}`, :alternatives),
  (`{"oneOf":[PART,PART]}`, :exclusive_alternatives),
  (`{"not":PART}`, :negation),
  (`{"if":PART,"then":PART,"else":PART}`, :conditionals),
]

const fillers: List<Text> = [
  `{"pattern":"a"}`,
  `{"pattern":"b"}`,
  `{"maxLength":1}`,
  `{"$ref":"#/$defs/c"}`,
  `{"minLength":1,"anyOf":[{"pattern":"b"},{"pattern":"c"}]}`,
]

test "any of these keywords are combined exactly, though their patterns can't be" (seed: Int) {
  var rng = random.new(seed)
  var features: List<Feature> = [:alternatives, :patterns, :lengths, :references]
  constraints = List.filled_by(rng.between(2, 5), _ => {
    (template, needed) = templates[rng.below(templates.size) * rng.below(2)]
    features.push(needed)
    pieces = template.split_text("PART").list()
    pieces[0] + pieces[1..].map(piece => fillers[rng.below(fillers.size)] + piece).join("")
  })

  source = `{"allOf":[ALL],"$defs":{"c":{"pattern":"c"}}}`.replace("ALL", constraints.join(","))
  kept = exactly(source, Target { features })
  expect Set.of(features).has_all(features_in(tree_of(kept)))
  for value in ["", "a", "b", "c", "d", "ab", "ac", "bc", "dd", "abc"].map(text => "\"{text}\"") {
    expect Plain.of(kept).accepts(value) == Plain.of(source).accepts(value)
  }
}
