// Has Python's jsonschema package judge random translations, as a reader that shares no code with
// this package.

import exec
import io
import json { Json }
import schemafit { Schema }

import /tests/samples { Sampler }

const case_count = 1500
const values_per_case = 25

// The judge exits with this if jsonschema isn't installed.
const cannot_judge = 77

data Case is Json {
  original: Text,
  features: List<Text>,
  target: Text,
  residual: Text,
  is_exact: Bool,
  verdicts: List<(Text, Bool)>,
}

fn make_case(seed: Int) -> Case {
  var sampler = Sampler(seed)
  original = sampler.schema()
  target = sampler.target()
  schema = Schema.parse(original)
  translation = schema.translate(target)
  validator = schema.validator_with(samples.matches)
  values = List.filled_by(values_per_case, _ => sampler.value())
  Case {
    original,
    features: target.features.map(feature => "{feature.name}"),
    target: translation.target.json(),
    residual: translation.residual.json(),
    is_exact: translation.is_exact(),
    verdicts: values.map(value => (value, validator.accepts(value))),
  }
}

fn main() -> u8 {
  io.make_folders("tmp")
  io.save("tmp/cases.json", json.encode(List.filled_by(case_count, seed => make_case(seed))))
  judged = exec.run("python3 test/oracle/judge.py tmp/cases.json", exec.Start {
    output: :inherit,
    error: :inherit,
  })

  if judged.code() == cannot_judge and Env.get("SKIP_FILE") is some(file) {
    io.save("{file}", "Python's jsonschema package isn't installed")
    return 0
  }

  if judged.code() == 0 { 0 } else { 1 }
}
