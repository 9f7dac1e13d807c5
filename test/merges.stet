// Translates schemas that have a lot to merge, for targets that lack conjunctions, each within a
// limit on processor time.

import schemafit { Feature, Target }

import /tests/cases { Case }
import /tests/templates { with_list }

const usual_limit = 10s

const objects: List<Feature> = [:types, :properties, :required, :additional_properties, :references]

fn check(features: [Feature], case: Case) { case.check(Target { features }, usual_limit) }

fn object_with(names: [Text]) -> Text { "\{{names.map(name => "\"{name}\":1").join(",")}}" }

fn check_models() {
  text = `{"type":"string"}`
  base = with_list(`{"type":"object","properties":{LIST}}`, 20, `"baseTHIS":` + text)
  own = with_list(`{"properties":{LIST}}`, 5, `"ownTHIS":` + text)
  root = with_list(`"properties":{LIST}`, 200, `"pTHIS":{"$ref":"#/$defs/mTHIS"}`)
  model = `"mTHIS":{"allOf":[{"$ref":"#/$defs/base"},OWN]}`.replace("OWN", own)
  check([:types, :enums, :properties, :required, :references], Case {
    name: "200 models that extend a base",
    source: with_list(`{ROOT,"$defs":{"base":BASE,LIST}}`, 200, model)
      .replace("ROOT", root)
      .replace("BASE", base),
    is_exact: true,
    good: [`{"p199":{"base19":"a","own4":"b"}}`],
    bad: [`{"p199":{"base19":1}}`, `{"p0":{"own4":1}}`],
    limit: 2s,
  })
}

fn check_choices() {
  choice = `{"anyOf":[{"required":["aTHIS"]},{"required":["bTHIS"]}]}`
  names = List.filled_by(30, at => if at % 3 == 0 { "a{at}" } else { "b{at}" })
  choices = Case {
    name: "30 choices",
    source: with_list(`{"type":"object","allOf":[LIST]}`, 30, choice),
    is_exact: false,
    good: [object_with(names)],
    bad: names.map(missing => object_with(names.filter(name => name != missing))),
  }

  features: List<Feature> = [:types, :required, :alternatives]
  check(features, choices)
  check(features + [:negation], Case {
    ..choices,
    name: "30 choices, with negation",
    is_exact: true,
  })
}

fn check_others() {
  next = `{"$ref":"#/$defs/NEXT"}`
  check([:types, :required, :alternatives, :conditionals], Case {
    name: "5,000 conditionals",
    source: with_list(`{"dependentRequired":{LIST}}`, 5000, `"aTHIS":["bTHIS"]`),
    is_exact: true,
    good: [`{"a4999":1,"b4999":1}`],
    bad: [`{"a0":1}`, `{"a2500":1}`, `{"a4999":1}`],
  })

  check([:patterns], Case {
    name: "5,000 patterns",
    source: with_list(`{"allOf":[LIST]}`, 5000, `{"pattern":"pTHIS"}`),
    is_exact: false,
    good: [with_list(`"LIST"`, 5000, "pTHIS")],
    bad: [with_list(`"LIST"`, 4999, "pTHIS")],
  })

  check([:multiples], Case {
    name: "2,000 steps",
    source: with_list(`{"allOf":[LIST]}`, 2000, `{"multipleOf":NEXT}`),
    is_exact: true,
    good: ["0"],
    bad: ["1e9999"],
  })

  check(objects, Case {
    name: "two closed objects of 20,000 properties",
    source: `{"allOf":[ONE,OTHER]}`
      .replace(
        "ONE",
        with_list(
          `{"properties":{LIST},"additionalProperties":false}`,
          20_000,
          `"pTHIS":{"type":"number"}`,
        ),
      )
      .replace(
        "OTHER",
        with_list(
          `{"properties":{LIST},"additionalProperties":false}`,
          20_000,
          `"pNEXT":{"type":"integer"}`,
        ),
      ),
    is_exact: true,
    good: [`{"p1":1,"p19999":1}`],
    bad: [`{"p0":1}`, `{"p20000":1}`, `{"p1":0.5}`],
  })

  check(objects, Case {
    name: "1,000 closed parts",
    source: with_list(
      `{"allOf":[LIST]}`,
      1000,
      `{"properties":{"pTHIS":{"type":"number"}},"additionalProperties":{"type":"integer"}}`,
    ),
    is_exact: false,
    good: [`{"p999":1}`],
    bad: [`{"p999":0.5}`, `{"q":0.5}`],
  })

  check(objects, Case {
    name: "a chain of 5,000 bases",
    source: with_list(
      `{"$ref":"#/$defs/0","$defs":{LIST,"5000":true}}`,
      5000,
      `"THIS":{"required":["pTHIS"],"$ref":"#/$defs/NEXT"}`,
    ),
    is_exact: false,
    good: [with_list(`{LIST}`, 5000, `"pTHIS":1`)],
    bad: [with_list(`{LIST}`, 4999, `"pTHIS":1`)],
  })

  check(objects, Case {
    name: "merges that double at each level",
    source: with_list(
      `{"$ref":"#/$defs/0","$defs":{LIST,"40":{"type":"null"}}}`,
      40,
      `"THIS":{"allOf":[{"properties":{"a":{"required":["a"]},"b":{"required":["b"]}}},{"additionalProperties":REF}]}`.replace(
        "REF",
        next,
      ),
    ),
    is_exact: false,
    good: [`{"a":{"a":1}}`],
    bad: [`{"a":{"a":{"b":1}}}`],
  })

  check(objects, Case {
    name: "20,000 empty fields beside an additionalProperties",
    source: with_list(
      `{"properties":{LIST},"allOf":[{"additionalProperties":{"type":"number"}}]}`,
      20_000,
      `"pTHIS":{}`,
    ),
    is_exact: true,
    good: [`{"p19999":1}`],
    bad: [`{"p19999":null}`, `{"q":null}`],
  })

  check([:items, :item_counts, :ranges], Case {
    name: "two schemas that are 990 deep",
    source: `{"allOf":[ONE,OTHER]}`
      .replace("ONE", `{"minItems":1,"items":`.repeat(990) + `{"minimum":1}` + "}".repeat(990))
      .replace("OTHER", `{"minItems":0,"items":`.repeat(990) + `{"minimum":2}` + "}".repeat(990)),
    is_exact: true,
    good: ["[".repeat(990) + "2" + "]".repeat(990)],
    bad: ["[".repeat(990) + "1" + "]".repeat(990)],
  })
}

fn main() {
  check_models()
  check_choices()
  check_others()
}
