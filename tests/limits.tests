import schemafit { Schema, Target }

import ./helpers { exactly, passes, translated }
import ./samples { Sampler }
import ./templates { repeated }

test "a oneOf that's nested 40 deep is translated" {
  source =
    `{"oneOf":[`.repeat(40) + `{"type":"null"}` + `,{"type":"object","required":["a"]}]}`.repeat(40)
  translation = Schema.parse(source).translate(Target { features: [:types] })
  expect passes(translation.target, "null") and passes(translation.residual, "null")
  expect not passes(translation.residual, `{}`)
}

test "a choice of 100 kinds of object that contain it is flattened" {
  node = `"nTHIS":{"type":"object","properties":{"kind":{"const":THIS},"left":{"$ref":"#"},"right":{"$ref":"#"}}}`
  source = `{"oneOf":[CHOICES],"$defs":{NODES}}`
    .replace("CHOICES", repeated(100, `{"$ref":"#/$defs/nTHIS"}`))
    .replace("NODES", repeated(100, node))
  target = Target { features: [:types, :enums, :properties] }
  expect translated(source, target).0
    .starts_with(`{"type":"object","properties":{"kind":{"enum":[` + repeated(100, "THIS") + "]}")
}

test "a definition is only inlined down to max_nesting" {
  source = `{"items":{"$ref":"#/$defs/a"},"$defs":{"a":{"items":{"$ref":"#/$defs/b"}},"b":{"items":false}}}`
  expect exactly(source, Target { features: [:items, :boolean_schemas], max_nesting: 4 })
    == `{"items":{"items":{"items":false}}}`
  expect translated(source, Target { features: [:items, :boolean_schemas], max_nesting: 3 }).2
    == [`$[*][*]: {"$ref":"#/$defs/b"} needs a larger max_nesting`]
}

// Has `use` at each of several properties, and a definition named codes with a long enum.
fn with_codes(code_count: Size, use_count: Size, use: Str) -> Text {
  `{"properties":{USES},"$defs":{"codes":{"enum":[CODES]}}}`
    .replace("USES", repeated(use_count, `"pTHIS":` + use))
    .replace("CODES", repeated(code_count, `"codeTHIS"`))
}

test "a long enum isn't copied to each reference once max_growth is used up" {
  source = with_codes(100, 50, `{"$ref":"#/$defs/codes"}`)
  target = Target { features: [:types, :enums, :properties], max_growth: 250 }
  (kept, _, notes) = translated(source, target)
  expect kept.count(`"code0"`) == 2 and kept.ends_with(`"p49":{"type":"string"}}}`)
  expect notes.size == 48
    and notes.last() == `$.p49: {"$ref":"#/$defs/codes"} needs a larger max_growth`
}

test "however a definition is used, its copies stay within max_growth" (seed: Int, max_growth: u8) {
  use = each(
    `{"$ref":"#/$defs/codes"}`,
    `{"$ref":"#/$defs/codes","maxLength":9,"pattern":"c"}`,
    `{"anyOf":[{"$ref":"#/$defs/codes"},{"type":"null"}]}`,
    `{"oneOf":[{"$ref":"#/$defs/codes"},{"const":0}]}`,
    `{"not":{"$ref":"#/$defs/codes"}}`,
    `{"if":{"type":"string"},"then":{"$ref":"#/$defs/codes"},"else":false}`,
  )
  var sampler = Sampler(seed)
  kept = translated(with_codes(40, 10, use), Target { ..sampler.target(), max_growth }).0

  // The definition itself isn't a copy.
  expect 40 * (kept.count(`"code0"`) - 1) <= max_growth
}
