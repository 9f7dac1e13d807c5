// Translates large and awkward schemas within a time limit, and checks values against the JSON that
// comes out.

import schemafit { Feature, Target }

import /tests/cases { Case }
import /tests/templates { with_list, wrapped }

// The deepest schema that's written, and the deepest value, are within this.
const max_depth = 10_000

// Each limit is about ten times what was measured, or more.
const usual_limit = 3s

fn nested(depth: Size, opening: Str, closing: Str) -> Text {
  wrapped(depth, opening, `{"pattern":"a","minimum":1}`, closing)
}

fn in_arrays(depth: Size, value: Str) -> Text { wrapped(depth, "[", value, "]") }

fn wide_cases() -> List<Case> {
  property = `"pTHIS":{"type":"integer","minimum":1,"exclusiveMaximum":9}`
  range = `{"type":"integer","minimum":NEXT000,"maximum":NEXT900}`
  tagged = `{"type":"object","required":["kind"],"properties":{"kind":{"const":THIS},"pTHIS":{"pattern":"a"}}}`
  [
    Case {
      name: "wide",
      source: with_list(`{"properties":{LIST}}`, 5000, property),
      good: [`{"p0":1,"p4999":8}`],
      bad: [`{"p4999":9}`, `{"p2500":0}`, `{"p0":1.5}`],
    },
    Case {
      name: "enum",
      source: with_list(`{"enum":[LIST],"multipleOf":3}`, 5000, "THIS"),
      good: ["0", "4998"],
      bad: ["4999", "5001", "null"],
    },
    Case {
      name: "constants",
      source: with_list(`{"oneOf":[LIST]}`, 1000, `{"const":"cTHIS"}`),
      good: [`"c0"`, `"c999"`],
      bad: [`"c1000"`],
    },
    Case {
      name: "ranges",
      source: with_list(`{"anyOf":[LIST]}`, 300, range),
      good: ["1000", "300900"],
      bad: ["1000.5", "299950", "300901"],
    },
    Case {
      name: "tagged",
      source: with_list(`{"oneOf":[LIST]}`, 300, tagged),
      good: [`{"kind":299,"p299":"a","p0":"b"}`],
      bad: [`{"kind":299,"p299":"b"}`, `{"kind":300}`, `{}`],
    },
    Case {
      name: "overlapping",
      source: with_list(`{"oneOf":[LIST]}`, 300, `{"required":["pTHIS"]}`),
      good: [`{"p0":0}`, `{"p299":0}`],
      bad: [`{"p298":0,"p299":0}`, `{}`, "1"],
    },
  ]
}

// Each definition leads to the next, and the last has a pattern and leads back to the first.
fn linked(count: Size, body: Str) -> Text {
  frame = `{"$ref":"#/$defs/0","$defs":{LIST,"COUNT":{"pattern":"a","items":{"$ref":"#/$defs/0"}}}}`
  with_list(frame, count, `"THIS":` + body)
}

fn linked_cases() -> List<Case> {
  [
    Case {
      name: "chain",
      source: linked(5000, `{"items":{"$ref":"#/$defs/NEXT"}}`),
      good: [in_arrays(5000, `"a"`), in_arrays(4999, `"b"`)],
      bad: [in_arrays(5000, `"b"`)],
    },
    Case {
      name: "aliases",
      source: linked(5000, `{"$ref":"#/$defs/NEXT"}`),
      good: [`"a"`, `["a"]`],
      bad: [`"b"`, `["b"]`],
    },
    Case {
      name: "aliases with a heading",
      source: `{"title":"TEXT","description":"TEXT",`.replace("TEXT", "a".repeat(1_000_000))
        + linked(5000, `{"$ref":"#/$defs/NEXT"}`).trim_prefix("\{"),
      good: [`"a"`, `["a"]`],
      bad: [`"b"`, `["b"]`],
    },
    Case {
      name: "negations",
      source: linked(300, `{"not":{"$ref":"#/$defs/NEXT"}}`),
      good: [`"a"`, `["a"]`],
      bad: [`"b"`, `["b"]`],
    },
    Case {
      name: "doubling",
      source: linked(60, `{"oneOf":[{"$ref":"#/$defs/NEXT"},{"items":{"$ref":"#/$defs/NEXT"}}]}`),
      good: [`"a"`],
      bad: [`"b"`],
    },
    Case {
      name: "deep chain",
      source: with_list(
        `{"type":"array","$ref":"#/$defs/0","$defs":{LIST,"COUNT":{"pattern":"a"}}}`,
        100,
        `"THIS":` + `{"items":`.repeat(900) + `{"$ref":"#/$defs/NEXT"}` + "}".repeat(900),
      ),
      good: [in_arrays(2000, "")],
      bad: ["0"],
      limit: 40s,
    },
  ]
}

fn deep_cases() -> List<Case> {
  [
    Case {
      name: "deep items",
      source: nested(990, `{"items":`, "}"),
      good: [in_arrays(990, `"a",1`), in_arrays(989, "0")],
      bad: [in_arrays(990, `"b"`), in_arrays(990, "0")],
    },
    Case {
      name: "deep choices",
      source: nested(200, `{"oneOf":[{"type":"null"},{"maxItems":3,"items":`, "}]}"),
      good: [in_arrays(200, `"a"`)],
      bad: [in_arrays(200, `"b"`), in_arrays(199, "null"), in_arrays(200, "1,1,1,1")],
      limit: 10s,
    },
    Case {
      name: "deep negations",
      source: nested(300, `{"maximum":9,"not":`, "}"),
      good: [`"a"`, "5"],
      bad: [`"b"`, "0", "10"],
    },
    Case {
      name: "deep tests",
      source: nested(300, `{"then":{"maximum":9},"else":{"minLength":1},"if":`, "}"),
      good: ["5", "10", `"b"`],
      bad: [`""`],
    },
  ]
}

fn targets() -> List<Target> {
  plain: List<Feature> = [:types, :type_lists, :properties, :required, :items]
  [
    Target.without([:patterns]),
    Target.without([:patterns, :references, :exclusive_alternatives, :conditionals]),
    Target.without([:enums, :alternatives, :negation, :recursion]),
    Target { features: plain + [:enums, :conjunctions, :boolean_schemas] },
    Target {
      features: plain + [:ranges, :references, :recursion, :conjunctions, :boolean_schemas],
    },
    Target { features: plain + [:enums] },
    Target.without([:conjunctions, :boolean_schemas, :exclusive_alternatives, :conditionals]),
  ]
}

fn main() {
  for case in wide_cases() + linked_cases() + deep_cases() {
    for target in targets() { case.check(target, usual_limit, max_depth) }
  }
}
