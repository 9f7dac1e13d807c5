import json { Tree }
import schemafit { Schema, Target }

import ./helpers { exactly, translated }
import ./keywords { subschemas }
import ./plain { Plain, members, tree_of }
import ./samples { Sampler }

const full = Target.without([])
const typed = Target { features: [:types, :titles] }

test "the root's title and description are kept for a target that has titles" {
  source = `{"title":"Book","description":"One book in stock.","type":"object","properties":{"title":{"title":"Its title","type":"string"}}}`
  expect exactly(source, Target { features: [:types, :properties, :titles] })
    == `{"title":"Book","description":"One book in stock.","type":"object","properties":{"title":{"type":"string"}}}`
  expect exactly(source, Target { features: [:types, :properties] })
    == `{"type":"object","properties":{"title":{"type":"string"}}}`
}

test "the residual, the notes and the schema itself have no heading" {
  source = `{"type":"string","maxLength":8,"description":"A short code"}`
  expect translated(source, typed)
    == (
      `{"description":"A short code","type":"string"}`,
      `{"maxLength":8}`,
      [`$: {"maxLength":8} needs lengths`],
    )
  expect Schema.parse(source).json() == `{"type":"string","maxLength":8}`
}

test "a target schema that checks nothing has just the heading" {
  expect exactly(`{"title":"Anything"}`, full) == `{"title":"Anything"}`
  expect translated(`{"title":"Code","minLength":1}`, Target { features: [:titles] })
    == (`{"title":"Code"}`, `{"minLength":1}`, [`$: {"minLength":1} needs lengths`])
}

test "the title comes first, and the text is unchanged" {
  expect exactly(`{"description":"Say \"hi\"\ntwice","title":"","type":"string"}`, typed)
    == `{"title":"","description":"Say \"hi\"\ntwice","type":"string"}`
  expect exactly(`{"title":" \u0000 \\ é e\u0301 \ud83d\ude00 "}`, typed)
    == "\{\"title\":\" \\u0000 \\\\ é e\u{301} 😀 \"}"
}

test "a title or a description that isn't a string is dropped" {
  expect exactly(`{"title":5,"description":"A name","type":"string"}`, typed)
    == `{"description":"A name","type":"string"}`

  other = each("5", "null", "true", `["a"]`, `{"title":"a"}`)
  expect exactly(`{"title":HERE,"description":HERE}`.replace("HERE", other), full) == "true"
}

test "deeper titles and other annotations are dropped" {
  source = `{"title":"Dog","allOf":[{"title":"Pet","description":"Any pet","required":["name"]},{"required":["breed"]}]}`
  expect exactly(source, Target { features: [:required, :titles] })
    == `{"title":"Dog","required":["name","breed"]}`
  expect exactly(`{"$ref":"#/$defs/a","$defs":{"a":{"title":"A","minimum":1}}}`, full)
    == `{"$ref":"#/$defs/a","$defs":{"a":{"minimum":1}}}`
  expect exactly(`{"$comment":"a","default":"b","x-title":"c","title":"D"}`, full)
    == `{"title":"D"}`
}

test "false stays false, but its substitutes have the heading" {
  source = `{"title":"Never","enum":[]}`
  expect exactly(source, full) == "false"
  expect exactly(source, Target { features: [:negation, :titles] }) == `{"title":"Never","not":{}}`
  expect translated(source, Target { features: [:titles] })
    == (`{"title":"Never"}`, "false", ["$: false needs boolean_schemas"])
}

test "a target schema that's translated again has the heading that it was given" {
  schema = Schema.parse(`{"title":"Code","type":"string","minLength":1}`)
  first = schema.translate(typed)
  expect first.target.translate(full).target.json() == `{"title":"Code","type":"string"}`
  expect first.target.translate(Target.without([:titles])).target.json() == `{"type":"string"}`
  expect first.residual.translate(full).target.json() == `{"minLength":1}`
  expect schema.translate(Target { features: [:types] }).target.translate(full).target.json()
    == `{"type":"string"}`
}

const no_conjunctions = Target.without([:conjunctions])

test "a heading isn't put beside a reference" {
  source = `{"title":"Code","$ref":"#/$defs/a","$defs":{"a":{"title":"A","minLength":1}}}`
  expect exactly(source, full)
    == `{"title":"Code","allOf":[{"$ref":"#/$defs/a"}],"$defs":{"a":{"minLength":1}}}`
  expect exactly(source, no_conjunctions) == `{"title":"Code","minLength":1}`
  expect exactly(source, Target.without([:conjunctions, :titles]))
    == `{"$ref":"#/$defs/a","$defs":{"a":{"minLength":1}}}`
}

test "a reference at the root stays if there's no heading to make room for" {
  source = `{"$ref":"#/$defs/a","$defs":{"a":{"minLength":1}}}`
  expect exactly(source, no_conjunctions) == source
}

test "draft 7 keeps a title that's beside the root's reference" {
  source = `{"$schema":"http://json-schema.org/draft-07/schema#","$ref":"#/definitions/a","title":"Code","definitions":{"a":{"minLength":1}}}`
  expect exactly(source, no_conjunctions) == `{"title":"Code","minLength":1}`
}

test "a chain of references at the root is followed to its end" {
  source =
    `{"title":"T","$ref":"#/$defs/a","$defs":{"a":{"$ref":"#/$defs/b"},"b":END,"c":{"minimum":1}}}`
  (end, written) = each(
    (
      `{"items":{"$ref":"#/$defs/c"}}`,
      `{"title":"T","items":{"$ref":"#/$defs/c"},"$defs":{"c":{"minimum":1}}}`,
    ),
    ("true", `{"title":"T"}`),
    ("false", "false"),
  )
  expect exactly(source.replace("END", end), no_conjunctions) == written
}

test "a root that refers to itself has its heading once, whatever the limits" {
  target = each(no_conjunctions, Target {
    ..no_conjunctions,
    max_unrolling: 0,
    max_growth: 0,
    max_nesting: 0,
  })

  expect exactly(`{"title":"Tree","items":{"$ref":"#"}}`, target)
    == `{"title":"Tree","items":{"$ref":"#/$defs/root"},"$defs":{"root":{"items":{"$ref":"#/$defs/root"}}}}`
}

test "the notes on a definition that's inlined at the root start from the root" {
  target = Target.without([:conjunctions, :patterns])
  (kept, _, notes) = translated(
    `{"title":"Code","$ref":"#/$defs/a","$defs":{"a":{"type":"string","pattern":"x"}}}`,
    target,
  )
  expect kept == `{"title":"Code","type":"string"}`
  expect notes == [`$: {"pattern":"x"} needs patterns`]
  expect translated(`{"title":"Tree","pattern":"x","items":{"$ref":"#"}}`, target).2
    == [`$: {"pattern":"x"} needs patterns`, `$ in root: {"pattern":"x"} needs patterns`]
}

test "a root that's inlined for its title has its fields and its integer format's range" {
  source = `{"title":"Pet","$ref":"#/$defs/p","$defs":{"p":{"properties":{"name":{"maxLength":9},"age":{"type":"integer","format":"uint8"}}}}}`
  target = Target { features: [:types, :properties, :ranges, :references, :titles] }
  expect translated(source, target)
    == (
      `{"title":"Pet","properties":{"name":{},"age":{"type":"integer","minimum":0,"maximum":255}}}`,
      `{"$ref":"#/$defs/p_leftover","$defs":{"p_leftover":{"properties":{"name":{"maxLength":9}}}}}`,
      [`$.name: {"maxLength":9} needs lengths`],
    )
}

test "a root whose substitute is only a reference has room for its heading too" {
  source = `{"title":"T","not":{"not":{"$ref":"#/$defs/a"}},"$defs":{"a":{"type":"string"}}}`
  expect exactly(source, Target { features: [:types, :references] })
    == `{"$ref":"#/$defs/a","$defs":{"a":{"type":"string"}}}`
  expect exactly(source, Target { features: [:types, :references, :titles] })
    == `{"title":"T","type":"string"}`
}

fn without_heading(source: Text) -> Text {
  var root = tree_of(source)
  for keyword in ["title", "description"] { _ = root.remove(keyword) }
  root.json()
}

// Returns the members that the target schema has to begin with.
fn heading_of(source: Text) -> List<(Text, Tree)> {
  given = members(tree_of(source)).filter(((_, argument)) => argument is :text(_))
  given.filter(member => member.0 == "title") + given.filter(member => member.0 == "description")
}

fn with_titles(target: Target) -> Target {
  Target { ..target, features: target.features + [:titles] }
}

test "titles and a heading each change nothing without the other" (seed: Int) {
  var sampler = Sampler(seed)
  source = sampler.schema()
  bare = without_heading(source)
  sampled = sampler.target()
  lacking = Target { ..sampled, features: sampled.features.filter(feature => feature != :titles) }
  expected = translated(bare, lacking)
  expect translated(source, lacking) == expected
  expect translated(bare, with_titles(lacking)) == expected
  expect Schema.parse(source).json() == Schema.parse(bare).json()
}

test "a heading comes first, is written once, and changes no verdict" (seed: Int) {
  var sampler = Sampler(seed)
  source = sampler.schema()
  heading = heading_of(source)
  for _ in 0..5 {
    target = with_titles(sampler.target())
    (kept, residual, _) = translated(source, target)
    (bare_kept, bare_residual, _) = translated(without_heading(source), target)
    expect residual == bare_residual

    written = Plain.of(kept)
    if kept != "false" {
      expect members(written.root).first_items(heading.size) == heading
      expect subschemas(written.root)
          .sum(fields => fields.names.count(name => name is "title" | "description"))
        == heading.size
    }

    bare = Plain.of(bare_kept)
    for _ in 0..10 {
      value = sampler.value()
      expect written.accepts(value) == bare.accepts(value)
    }
  }
}
