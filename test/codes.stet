// Translates long choices of constants for a target that has enums but no choices, each within a
// limit on processor time.

import schemafit { Target }

import /tests/templates { repeated }
import /tests/timing { check_exact }

const code_count = 20_000

// The first is the owner's, for codes that each have a title, which take about 0.2 s. Some of the
// other forms have twice the values, and take 0.6 s.
const labeled_limit = 2s
const other_limit = 6s

// A target that lacks conjunctions has the choice merged with what's beside it, which is more work.
fn check(source: Str, target: Target, expected: Str, limit: Duration = labeled_limit) {
  check_exact(source, target, expected, limit)
  features = target.features + [:conjunctions, :boolean_schemas]
  check_exact(source, Target { features }, expected, limit)
}

fn check_labeled_codes() {
  target = Target { features: [:types, :enums] }
  branches = repeated(code_count, `{"const":"cTHIS","title":"TTHIS"}`)
  every_code = `{"enum":[ALL]}`.replace("ALL", repeated(code_count, `"cTHIS"`))
  check(`{"oneOf":[ALL]}`.replace("ALL", branches), target, every_code)
  check(`{"anyOf":[ALL]}`.replace("ALL", branches), target, every_code)
  check(
    `{"oneOf":[ALL,{"const":"c7"}]}`.replace("ALL", branches),
    target,
    every_code.replace(`"c7",`, ""),
  )
}

// A schema with the choice as CHOICE, its branches as BRANCHES and its keyword as KEYWORD, and
// what that becomes, with the codes as CODES.
const settings: List<(Text, Text)> = [
  (`{"type":"string",CHOICE}`, `{"type":"string","enum":[CODES]}`),
  (`{"maxLength":9,CHOICE}`, `{"enum":[CODES]}`),
  (`{"properties":{"a":{CHOICE}}}`, `{"properties":{"a":{"enum":[CODES]}}}`),
  (`{"KEYWORD":[BRANCHES,{"type":"null"}]}`, `{"enum":[null,CODES]}`),
  (`{"KEYWORD":[BRANCHES,{"type":"integer","minimum":1,"maximum":2}]}`, `{"enum":[1,2,CODES]}`),
  (`{"oneOf":[{CHOICE},{"type":"null"}]}`, `{"enum":[null,CODES]}`),
  (`{"$ref":"#/$defs/a","$defs":{"a":{CHOICE}}}`, `{"enum":[CODES]}`),
  (
    `{"anyOf":[{"$ref":"#/$defs/a"},{"const":null}],"$defs":{"a":{CHOICE}}}`,
    `{"enum":[null,CODES]}`,
  ),
]

// A way to write a branch, and the value that it stands for.
const spellings: List<(Text, Text)> = [
  (`{"const":THIS}`, "THIS"),
  (`{"const":THIS.5}`, "THIS.5"),
  (`{"const":{"id":THIS}}`, `{"id":THIS}`),
  (`{"type":"string","enum":["aTHIS","bTHIS"]}`, `"aTHIS","bTHIS"`),
  (`{"oneOf":[{"const":"aTHIS"},{"const":"bTHIS"}]}`, `"aTHIS","bTHIS"`),
]

fn check_other_forms(keyword: Str) {
  target = Target { features: [:types, :enums, :properties] }
  for (setting, expected) in settings {
    source = setting.replace("CHOICE", `"KEYWORD":[BRANCHES]`).replace("KEYWORD", keyword)
    check(
      source.replace("BRANCHES", repeated(code_count, `{"const":"cTHIS"}`)),
      target,
      expected.replace("CODES", repeated(code_count, `"cTHIS"`)),
      other_limit,
    )
  }

  for (branch, value) in spellings {
    source = `{"KEYWORD":[ALL]}`.replace("KEYWORD", keyword)
    check(
      source.replace("ALL", repeated(code_count, branch)),
      target,
      `{"enum":[ALL]}`.replace("ALL", repeated(code_count, value)),
      other_limit,
    )
  }
}

fn main() {
  check_labeled_codes()
  for keyword in ["oneOf", "anyOf"] { check_other_forms(keyword) }
}
