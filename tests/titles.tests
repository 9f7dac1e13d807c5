import schemafit { Schema, Target }

import ./helpers { exactly, translated }

const full = Target.without([])
const typed = Target { features: [:types, :titles] }

test "the root's title and description are kept for a target that has titles" {
  source = `{"title":"Book","description":"One book in stock.","type":"object","properties":{"title":{"title":"Its title","type":"string"}}}`
  expect exactly(source, Target { features: [:types, :properties, :titles] })
    == `{"title":"Book","description":"One book in stock.","type":"object","properties":{"title":{"type":"string"}}}`
  expect exactly(source, Target { features: [:types, :properties] })
    == `{"type":"object","properties":{"title":{"type":"string"}}}`
}

test "the residual, the notes and the schema itself have no heading" {
  source = `{"type":"string","maxLength":8,"description":"A short code"}`
  expect translated(source, typed)
    == (
      `{"description":"A short code","type":"string"}`,
      `{"maxLength":8}`,
      [`$: {"maxLength":8} needs lengths`],
    )
  expect Schema.parse(source).json() == `{"type":"string","maxLength":8}`
}

test "a target schema that checks nothing has just the heading" {
  expect exactly(`{"title":"Anything"}`, full) == `{"title":"Anything"}`
  expect translated(`{"title":"Code","minLength":1}`, Target { features: [:titles] })
    == (`{"title":"Code"}`, `{"minLength":1}`, [`$: {"minLength":1} needs lengths`])
}

test "the title comes first, and the text is unchanged" {
  expect exactly(`{"description":"Say \"hi\"\ntwice","title":"","type":"string"}`, typed)
    == `{"title":"","description":"Say \"hi\"\ntwice","type":"string"}`
  expect exactly(`{"title":" \u0000 \\ é e\u0301 \ud83d\ude00 "}`, typed)
    == "\{\"title\":\" \\u0000 \\\\ é e\u{301} 😀 \"}"
}

test "a title or a description that isn't a string is dropped" {
  expect exactly(`{"title":5,"description":"A name","type":"string"}`, typed)
    == `{"description":"A name","type":"string"}`

  other = each("5", "null", "true", `["a"]`, `{"title":"a"}`)
  expect exactly(`{"title":HERE,"description":HERE}`.replace("HERE", other), full) == "true"
}

test "deeper titles and other annotations are dropped" {
  source = `{"title":"Dog","allOf":[{"title":"Pet","description":"Any pet","required":["name"]},{"required":["breed"]}]}`
  expect exactly(source, Target { features: [:required, :titles] })
    == `{"title":"Dog","required":["name","breed"]}`
  expect exactly(`{"$ref":"#/$defs/a","$defs":{"a":{"title":"A","minimum":1}}}`, full)
    == `{"$ref":"#/$defs/a","$defs":{"a":{"minimum":1}}}`
  expect exactly(`{"$comment":"a","default":"b","x-title":"c","title":"D"}`, full)
    == `{"title":"D"}`
}

test "false stays false, but its substitutes have the heading" {
  source = `{"title":"Never","enum":[]}`
  expect exactly(source, full) == "false"
  expect exactly(source, Target { features: [:negation, :titles] }) == `{"title":"Never","not":{}}`
  expect translated(source, Target { features: [:titles] })
    == (`{"title":"Never"}`, "false", ["$: false needs boolean_schemas"])
}

test "a target schema that's translated again has the heading that it was given" {
  schema = Schema.parse(`{"title":"Code","type":"string","minLength":1}`)
  first = schema.translate(typed)
  expect first.target.translate(full).target.json() == `{"title":"Code","type":"string"}`
  expect first.target.translate(Target.without([:titles])).target.json() == `{"type":"string"}`
  expect first.residual.translate(full).target.json() == `{"minLength":1}`
  expect schema.translate(Target { features: [:types] }).target.translate(full).target.json()
    == `{"type":"string"}`
}
