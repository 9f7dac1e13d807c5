import random
import schemafit { Schema }

import ./samples

test "the validator agrees with a plain one" (seed: Int) {
  var rng = random.new(seed)
  source = samples.schema(edit rng)
  validator = Schema.parse(source).validator_with(matches)
  original = Plain.of(source)
  for _ in 0..50 {
    value = samples.value(edit rng)
    expect validator.accepts(value) == original.accepts(value)
  }
}

test "a plain validator finds that the written schemas keep the rules" (seed: Int) {
  var rng = random.new(seed)
  source = samples.schema(edit rng)
  original = Plain.of(source)
  for _ in 0..3 {
    translation = Schema.parse(source).translate(samples.target(edit rng))
    target = Plain.of(translation.target.json())
    residual = Plain.of(translation.residual.json())
    for _ in 0..30 {
      value = samples.value(edit rng)
      expect original.accepts(value) == (target.accepts(value) and residual.accepts(value))
    }
  }
}
