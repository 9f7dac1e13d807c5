import schemafit { Schema }

import ./samples { Sampler }

test "the validator agrees with a plain one" (seed: Int) {
  var sampler = Sampler(seed)
  source = sampler.schema()
  validator = Schema.parse(source).validator_with(matches)
  original = Plain.of(source)
  for _ in 0..50 {
    value = sampler.value()
    expect validator.accepts(value) == original.accepts(value)
  }
}

test "a plain validator finds that the written schemas keep the rules" (seed: Int) {
  var sampler = Sampler(seed)
  source = sampler.schema()
  original = Plain.of(source)
  for _ in 0..3 {
    translation = Schema.parse(source).translate(sampler.target())
    target = Plain.of(translation.target.json())
    residual = Plain.of(translation.residual.json())
    for _ in 0..30 {
      value = sampler.value()
      expect original.accepts(value) == (target.accepts(value) and residual.accepts(value))
    }
  }
}

test "a translated schema's own validator agrees with its JSON" (seed: Int) {
  var sampler = Sampler(seed)
  translation = Schema.parse(sampler.schema()).translate(sampler.target())
  for schema in [translation.target, translation.residual] {
    validator = schema.validator() catch _ { schema.validator_with(matches) }
    written = Plain.of(schema.json())
    for _ in 0..30 {
      value = sampler.value()
      expect validator.accepts(value) == written.accepts(value)
    }
  }
}
