// Translates large and awkward schemas, each of which should take no more than seconds.

import schemafit { Feature, Schema, Target }

// Joins `count` copies of the template, in which THIS is the copy's number and NEXT the one after.
fn repeated(count: Size, template: Str) -> Text {
  List
    .filled_by(count, at => template.replace("THIS", "{at}").replace("NEXT", "{at + 1}"))
    .join(",")
}

fn with_list(frame: Str, count: Size, template: Str) -> Text {
  frame.replace("COUNT", "{count}").replace("LIST", repeated(count, template))
}

fn nested(depth: Size, opening: Str, closing: Str) -> Text {
  opening.repeat(depth) + `{"pattern":"a","minimum":1}` + closing.repeat(depth)
}

fn schemas() -> List<(Text, Text)> {
  linked =
    `{"$ref":"#/$defs/0","$defs":{LIST,"COUNT":{"pattern":"a","items":{"$ref":"#/$defs/0"}}}}`
  tagged = `{"type":"object","required":["kind"],"properties":{"kind":{"const":THIS},"pTHIS":{"pattern":"a"}}}`
  [
    (
      "wide",
      with_list(
        `{"properties":{LIST}}`,
        5000,
        `"pTHIS":{"type":"integer","minimum":1,"exclusiveMaximum":9}`,
      ),
    ),
    ("enum", with_list(`{"enum":[LIST],"multipleOf":3}`, 5000, "THIS")),
    ("constants", with_list(`{"oneOf":[LIST]}`, 1000, `{"const":"cTHIS"}`)),
    (
      "ranges",
      with_list(`{"anyOf":[LIST]}`, 300, `{"type":"integer","minimum":NEXT000,"maximum":NEXT900}`),
    ),
    ("tagged", with_list(`{"oneOf":[LIST]}`, 300, tagged)),
    ("overlapping", with_list(`{"oneOf":[LIST]}`, 300, `{"required":["pTHIS"]}`)),
    ("chain", with_list(linked, 5000, `"THIS":{"items":{"$ref":"#/$defs/NEXT"}}`)),
    ("aliases", with_list(linked, 5000, `"THIS":{"$ref":"#/$defs/NEXT"}`)),
    ("negations", with_list(linked, 300, `"THIS":{"not":{"$ref":"#/$defs/NEXT"}}`)),
    (
      "doubling",
      with_list(
        linked,
        60,
        `"THIS":{"oneOf":[{"$ref":"#/$defs/NEXT"},{"items":{"$ref":"#/$defs/NEXT"}}]}`,
      ),
    ),
    ("deep items", nested(990, `{"items":`, "}")),
    ("deep choices", nested(200, `{"oneOf":[{"type":"null"},{"maxItems":3,"items":`, "}]}")),
    ("deep negations", nested(300, `{"maximum":9,"not":`, "}")),
    ("deep tests", nested(300, `{"then":{"maximum":9},"else":{"minLength":1},"if":`, "}")),
  ]
}

fn targets() -> List<Target> {
  plain: List<Feature> = [:types, :type_lists, :properties, :required, :items]
  [
    Target.without([:patterns]),
    Target.without([:patterns, :references, :exclusive_alternatives, :conditionals]),
    Target.without([:enums, :alternatives, :negation, :recursion]),
    Target { features: plain + [:enums] },
    Target { features: plain + [:ranges, :references, :recursion] },
  ]
}

fn main() {
  for (name, source) in schemas() {
    schema = Schema.parse(source)
    for number, target in targets() {
      started = Clock.monotonic()
      translation = schema.translate(target)
      written = translation.target.json().size + translation.residual.json().size
      Console.print(
        "{name}, target {number}: {written} bytes in {(Clock.monotonic() - started).ms()} ms"
      )
      _ = Stdout.flush()
      if translation.is_exact() != translation.notes.is_empty() { panic("a loss has no note") }
    }
  }
}
