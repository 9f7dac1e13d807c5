import random
import schemafit { Schema }

import ./samples { matches }

test "the written schemas keep the rules" (seed: Int) {
  var rng = random.new(seed)
  original = Schema.parse(samples.schema(edit rng))
  abilities = samples.target(edit rng)
  translation = original.translate(abilities)
  expect translation.is_exact() == translation.notes.is_empty()
  expect translation.is_exact() == (translation.residual.json() == "true")

  whole = original.validator_with(matches)
  target = Schema.parse(translation.target.json()).validator_with(matches)
  residual = Schema.parse(translation.residual.json()).validator_with(matches)
  for _ in 0..20 {
    value = samples.value(edit rng)
    expect whole.accepts(value) == (target.accepts(value) and residual.accepts(value))
  }
}
