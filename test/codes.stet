// Translates long choices of constants for a target that has enums but no choices, each within a
// limit on processor time.

import schemafit { Schema, Target }
import tasks

const code_count = 20_000

// The first is the owner's. Some of the other forms have twice the values, and take 0.6 s.
const labeled_limit = 2s
const other_limit = 6s

// Joins a copy of the template for each number, in which N is that number.
fn numbered(numbers: [Int], template: Str) -> Text {
  numbers.map(number => template.replace("N", "{number}")).join(",")
}

// A target that lacks conjunctions has the choice merged with what's beside it, which is more work.
fn check(source: Str, target: Target, expected: Str, limit: Duration = labeled_limit) {
  check_one(source, target, expected, limit)
  features = target.features + [:conjunctions, :boolean_schemas]
  check_one(source, Target { features }, expected, limit)
}

// The translation has to be exact, and to give the expected target schema.
fn check_one(source: Str, target: Target, expected: Str, limit: Duration) {
  shown = source.first_bytes(200)
  (kept, is_exact) = tasks.isolated(limits: tasks.Limits { cpu: :total(limit) }, () => {
    translation = Schema.parse(source).translate(target)
    (translation.target.json(), translation.is_exact())
  }) catch tasks.StopReport(report) {
    panic("{report}, with the schema {shown}")
  }

  if kept != expected or not is_exact { panic("{shown} became {kept.first_bytes(200)}") }
}

fn check_labeled_codes(numbers: [Int]) {
  target = Target { features: [:types, :enums] }
  branches = numbered(numbers, `{"const":"cN","title":"TN"}`)
  every_code = `{"enum":[ALL]}`.replace("ALL", numbered(numbers, `"cN"`))
  check(`{"oneOf":[ALL]}`.replace("ALL", branches), target, every_code)
  check(`{"anyOf":[ALL]}`.replace("ALL", branches), target, every_code)
  check(
    `{"oneOf":[ALL,{"const":"c7"}]}`.replace("ALL", branches),
    target,
    every_code.replace(`"c7",`, ""),
  )
}

// A schema with the choice as CHOICE, its branches as BRANCHES and its keyword as KEYWORD, and
// what that becomes, with the codes as CODES.
const settings: List<(Text, Text)> = [
  (`{"type":"string",CHOICE}`, `{"type":"string","enum":[CODES]}`),
  (`{"maxLength":9,CHOICE}`, `{"enum":[CODES]}`),
  (`{"properties":{"a":{CHOICE}}}`, `{"properties":{"a":{"enum":[CODES]}}}`),
  (`{"KEYWORD":[BRANCHES,{"type":"null"}]}`, `{"enum":[null,CODES]}`),
  (`{"KEYWORD":[BRANCHES,{"type":"integer","minimum":1,"maximum":2}]}`, `{"enum":[1,2,CODES]}`),
  (`{"oneOf":[{CHOICE},{"type":"null"}]}`, `{"enum":[null,CODES]}`),
  (`{"$ref":"#/$defs/a","$defs":{"a":{CHOICE}}}`, `{"enum":[CODES]}`),
  (
    `{"anyOf":[{"$ref":"#/$defs/a"},{"const":null}],"$defs":{"a":{CHOICE}}}`,
    `{"enum":[null,CODES]}`,
  ),
]

// A way to write a branch, and the value that it stands for.
const spellings: List<(Text, Text)> = [
  (`{"const":N}`, "N"),
  (`{"const":N.5}`, "N.5"),
  (`{"const":{"id":N}}`, `{"id":N}`),
  (`{"type":"string","enum":["aN","bN"]}`, `"aN","bN"`),
  (`{"oneOf":[{"const":"aN"},{"const":"bN"}]}`, `"aN","bN"`),
]

fn check_other_forms(numbers: [Int], keyword: Str) {
  target = Target { features: [:types, :enums, :properties] }
  for (setting, expected) in settings {
    source = setting.replace("CHOICE", `"KEYWORD":[BRANCHES]`).replace("KEYWORD", keyword)
    check(
      source.replace("BRANCHES", numbered(numbers, `{"const":"cN"}`)),
      target,
      expected.replace("CODES", numbered(numbers, `"cN"`)),
      other_limit,
    )
  }

  for (branch, value) in spellings {
    source = `{"KEYWORD":[ALL]}`.replace("KEYWORD", keyword)
    check(
      source.replace("ALL", numbered(numbers, branch)),
      target,
      `{"enum":[ALL]}`.replace("ALL", numbered(numbers, value)),
      other_limit,
    )
  }
}

fn main() {
  numbers = List.filled_by(code_count, at => at)
  check_labeled_codes(numbers)
  for keyword in ["oneOf", "anyOf"] { check_other_forms(numbers, keyword) }
}
