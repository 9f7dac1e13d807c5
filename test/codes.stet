// Translates long choices of constants for a target that has enums but no choices, each within a
// limit on processor time.

import schemafit { Schema, Target }
import tasks

const code_count = 20_000
const time_limit = 2s

// Joins a copy of the template for each number, in which N is that number.
fn numbered(numbers: [Int], template: Str) -> Text {
  numbers.map(number => template.replace("N", "{number}")).join(",")
}

// The translation has to be exact, and to give the expected target schema.
fn check(source: Str, target: Target, expected: Str) {
  shown = source.first_bytes(200)
  (kept, is_exact) = tasks.isolated(limits: tasks.Limits { cpu: :total(time_limit) }, () => {
    translation = Schema.parse(source).translate(target)
    (translation.target.json(), translation.is_exact())
  }) catch tasks.StopReport(report) {
    panic("{report}, with the schema {shown}")
  }

  if kept != expected or not is_exact { panic("{shown} became {kept.first_bytes(200)}") }
}

fn check_labeled_codes(numbers: [Int]) {
  target = Target { features: [:types, :enums] }
  branches = numbered(numbers, `{"const":"cN","title":"TN"}`)
  every_code = `{"enum":[ALL]}`.replace("ALL", numbered(numbers, `"cN"`))
  check(`{"oneOf":[ALL]}`.replace("ALL", branches), target, every_code)
  check(`{"anyOf":[ALL]}`.replace("ALL", branches), target, every_code)
  check(
    `{"oneOf":[ALL,{"const":"c7"}]}`.replace("ALL", branches),
    target,
    every_code.replace(`"c7",`, ""),
  )
}

fn main() {
  numbers = List.filled_by(code_count, at => at)
  check_labeled_codes(numbers)
}
