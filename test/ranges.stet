// Translates long ranges of integers for targets that have a large max_listed, each within a limit
// on processor time.

import schemafit { Feature, Schema, Target }
import tasks

const port = `{"type":"integer","exclusiveMinimum":0,"maximum":65535}`
const with_ranges: List<Feature> = [:types, :enums, :ranges, :properties]

// Returns the target schema and the residual.
fn translated(source: Str, target: Target, limit: Duration) -> (Text, Text) {
  tasks.isolated(limits: tasks.Limits { cpu: :total(limit) }, () => {
    translation = Schema.parse(source).translate(target)
    (translation.target.json(), translation.residual.json())
  }) catch tasks.StopReport(report) {
    panic("{report}, with the features {target.features} and the schema {source.first_bytes(300)}")
  }
}

fn check_exact(source: Str, target: Target, expected: Str, limit: Duration) {
  (kept, residual) = translated(source, target, limit)
  if kept != expected or residual != "true" {
    panic("{source.first_bytes(200)} became {kept.first_bytes(200)}")
  }
}

fn fields(count: Size, schema: Str) -> Text {
  named = List.filled_by(count, at => "\"p{at}\":{schema}")
  `{"properties":{ALL}}`.replace("ALL", named.join(","))
}

fn listed(numbers: [Int]) -> Text {
  `{"type":"integer","enum":[ALL]}`.replace("ALL", numbers.map(number => "{number}").join(","))
}

fn check_ports() {
  bounds = `{"type":"integer","maximum":65535,"minimum":1}`
  target = Target { features: with_ranges, max_listed: 65535 }
  check_exact(fields(20, port), target, fields(20, bounds), 1s)
  check_exact(
    port.replace("65535", "1000000000"),
    Target { ..target, max_listed: 1_000_000_000 },
    bounds.replace("65535", "1000000000"),
    1s,
  )

  every_port = listed(List.filled_by(65535, at => at + 1))
  no_ranges = Target { ..target, features: [:types, :enums, :properties] }
  check_exact(fields(30, port), no_ranges, fields(30, every_port), 20s)
}

fn main() { check_ports() }
