// Translates long ranges of integers for targets that have a large max_listed, each within a limit
// on processor time.

import schemafit { Feature, Target }

import /tests/templates { with_list }
import /tests/timing { check_exact, described, give_up, shown, translated }

const port = `{"type":"integer","exclusiveMinimum":0,"maximum":65535}`
const with_ranges: List<Feature> = [:types, :enums, :ranges, :properties]

fn fields(count: Size, schema: Str) -> Text {
  with_list(`{"properties":{LIST}}`, count, `"pTHIS":` + schema)
}

fn listed(numbers: [Int]) -> Text {
  `{"type":"integer","enum":[ALL]}`.replace("ALL", numbers.map(number => "{number}").join(","))
}

fn check_ports() {
  bounds = `{"type":"integer","maximum":65535,"minimum":1}`
  target = Target { features: with_ranges, max_listed: 65535 }
  check_exact(fields(20, port), target, fields(20, bounds), 1s)
  check_exact(
    port.replace("65535", "1000000000"),
    Target { ..target, max_listed: 1_000_000_000 },
    bounds.replace("65535", "1000000000"),
    1s,
  )

  // These 30 lists take about two seconds.
  every_port = listed(List.filled_by(65535, at => at + 1))
  no_ranges = Target { ..target, features: [:types, :enums, :properties] }
  check_exact(fields(30, port), no_ranges, fields(30, every_port), 20s)
}

// The list is as long as max_listed allows, or else there's none.
fn check_million() {
  source = `{"type":"integer","minimum":1,"maximum":1000000}`
  target = Target { features: [:types, :enums, :properties], max_listed: 1_000_000 }
  check_exact(source, target, listed(List.filled_by(1_000_000, at => at + 1)), 20s)

  too_small = Target { ..target, max_listed: 999_999 }
  answer = translated(source, too_small, 20s)
  if answer.kept != `{"type":"integer"}` or answer.residual != `{"minimum":1,"maximum":1000000}` {
    give_up("got {shown(answer.kept)} and {shown(answer.residual)}", described(source, too_small))
  }
}

// In each, RANGE is the keywords for the integers from 1 to TOP.
const settings: List<Text> = [
  `{RANGE}`,
  `{RANGE,"format":"int64"}`,
  `{RANGE,"pattern":"a"}`,
  `{RANGE,"multipleOf":2}`,
  `{RANGE,"not":{"multipleOf":3}}`,
  `{RANGE,"not":{"enum":[7,TOP]}}`,
  `{RANGE,"anyOf":[{"maximum":9},{"minimum":20}]}`,
  `{"$ref":"#/$defs/a","minimum":5,"$defs":{"a":{RANGE}}}`,
  `{"oneOf":[{RANGE},{"type":"string"}]}`,
  `{"anyOf":[{RANGE},{RANGE,"minimum":5},{"type":"null"}]}`,
]

fn with_range(setting: Str, top: Int) -> Text {
  setting
    .replace("RANGE", `"type":"integer","exclusiveMinimum":0,"maximum":TOP`)
    .replace("TOP", "{top}")
}

// The answer has no list, so it has to be the one that the default limit gives.
fn check_unlisted(source: Str, target: Target) {
  expected = translated(source, target, 1s)
  answer = translated(source, Target { ..target, max_listed: 1_000_000_000 }, 1s)
  if answer.kept != expected.kept or answer.residual != expected.residual {
    give_up("max_listed matters", described(source, target))
  }
}

fn check_settings() {
  listing: List<List<Feature>> = [
    with_ranges,
    [:types, :enums],
    [:types, :enums, :conjunctions, :references],
  ]
  for setting in settings {
    // There are too many values, or the target can't take a list, or it doesn't need one.
    for features in listing {
      check_unlisted(with_range(setting, 3_000_000_000), Target { features })
    }

    source = with_range(setting, 1_000_000_000)
    check_unlisted(source, Target { features: [:types, :ranges] })
    check_unlisted(source, Target.without([:enums, :ranges, :exclusive_ranges]))
    check_unlisted(source, Target.without([:exclusive_ranges, :patterns, :formats]))

    // A list of this length would take minutes if the time grew with its square.
    for features in listing {
      _ = translated(with_range(setting, 200_000), Target { features, max_listed: 200_000 }, 10s)
    }
  }

  check_unlisted(with_range(`{RANGE}`, 1_000_000_001), Target { features: [:types, :enums] })
}

// Few values of a long range pass, or all of them do and so the check adds nothing.
fn check_steps() {
  target = Target { features: [:types, :enums, :ranges], max_listed: 1_000_000_000 }
  bounds = `{"type":"integer","maximum":1000000000,"minimum":1}`
  for step in ["1", "0.01"] {
    source = with_range(`{RANGE,"multipleOf":STEP}`.replace("STEP", step), 1_000_000_000)
    check_exact(source, target, bounds, 1s)
  }

  source = with_range(`{RANGE,"multipleOf":100000000}`, 1_000_000_000)
  tenths = listed(List.filled_by(10, at => (at + 1) * 100_000_000))
  check_exact(source, Target { ..target, features: [:types, :enums] }, tenths, 1s)
}

// Two lists that only differ in their last value have to be compared.
fn check_two_lists() {
  one = with_range(`{RANGE}`, 200_000)
  other = with_range(`{RANGE}`, 199_999)
  pairings: List<Text> = [
    `{"if":ONE,"then":OTHER}`,
    `{"allOf":[{"anyOf":[ONE,{"type":"string"}]},{"anyOf":[OTHER,{"type":"string"}]}]}`,
  ]
  target = Target { features: [:types, :enums, :exclusive_alternatives], max_listed: 200_000 }
  for pairing in pairings {
    _ = translated(pairing.replace("ONE", one).replace("OTHER", other), target, 10s)
  }
}

fn main() {
  check_ports()
  check_million()
  check_settings()
  check_steps()
  check_two_lists()
}
