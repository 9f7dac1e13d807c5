import schemafit { Schema, Target }

import ./samples { Sampler, matches }

test "the written schemas keep the rules" (seed: Int) {
  var sampler = Sampler(seed)
  original = Schema.parse(sampler.schema())
  abilities = sampler.target()
  translation = original.translate(abilities)
  expect translation.is_exact() == translation.notes.is_empty()
  expect translation.is_exact() == (translation.residual.json() == "true")

  whole = original.validator_with(matches)
  target = Schema.parse(translation.target.json()).validator_with(matches)
  residual = Schema.parse(translation.residual.json()).validator_with(matches)
  for _ in 0..20 {
    value = sampler.value()
    expect whole.accepts(value) == (target.accepts(value) and residual.accepts(value))
  }
}

// The rules alone would allow a translation that left everything over.
test "a target that has every feature but titles gets the schema as it is" (seed: Int) {
  var sampler = Sampler(seed)
  original = Schema.parse(sampler.schema())
  translation = original.translate(Target.without([:titles]))
  expect translation.is_exact() and translation.target.json() == original.json()
}

test "a target schema needs no more weakening" (seed: Int) {
  var sampler = Sampler(seed)
  abilities = sampler.target()
  written = Schema.parse(sampler.schema()).translate(abilities).target.json()

  // A target is given an integer format for its strings, even if the range has to be left over.
  // Reading that again would ask for the range again, so it's renamed to a format that has none.
  renamed = written.replace(`"format":"`, `"format":"text-`)
  expect Schema.parse(renamed).translate(abilities).is_exact()
}

test "a note blames only a feature that the target lacks" (seed: Int) {
  var sampler = Sampler(seed)
  abilities = sampler.target()
  for note in Schema.parse(sampler.schema()).translate(abilities).notes {
    expect not (note.cause is :missing(feature) and abilities.features.has(feature))
  }
}
