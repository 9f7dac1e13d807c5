import schemafit { Schema }

import ./samples { Sampler }

test "the validator agrees with a plain one" (seed: Int) {
  var sampler = Sampler(seed)
  source = sampler.schema()
  validator = Schema.parse(source).validator_with(matches)
  original = Plain.of(source)
  for _ in 0..50 {
    value = sampler.value()
    expect validator.accepts(value) == original.accepts(value)
  }
}

test "a plain validator finds that the written schemas keep the rules" (seed: Int) {
  var sampler = Sampler(seed)
  source = sampler.schema()
  original = Plain.of(source)
  for _ in 0..3 {
    translation = Schema.parse(source).translate(sampler.target())
    target = Plain.of(translation.target.json())
    lax_target = Plain { ..target, knows_integer_formats: false }
    residual = Plain.of(translation.residual.json())
    for _ in 0..30 {
      value = sampler.value()
      expect original.accepts(value) == (target.accepts(value) and residual.accepts(value))
      expect original.accepts(value) == (lax_target.accepts(value) and residual.accepts(value))
    }
  }
}

test "a translated schema's own validator agrees with its JSON" (seed: Int) {
  var sampler = Sampler(seed)
  translation = Schema.parse(sampler.schema()).translate(sampler.target())
  for schema in [translation.target, translation.residual] {
    validator = schema.validator() catch _ { schema.validator_with(matches) }
    written = Plain.of(schema.json())
    for _ in 0..30 {
      value = sampler.value()
      expect validator.accepts(value) == written.accepts(value)
    }
  }
}

test "the validator agrees with a plain one at the ends of each format" {
  format = each("int", "uint", "Int") + each("8", "16", "32", "64", "128", "")
  source = `{"format":"NAME"}`.replace("NAME", format)
  validator = Schema.parse(source).validator_with(matches)
  for bits in [0, 7, 8, 15, 16, 31, 32, 63, 64] {
    for offset in -1..=1 {
      near = (i128(1) << bits) + offset
      for value in ["{near}", "-{near}", "{near}.0", "{near}.5"] {
        expect validator.accepts(value) == Plain.of(source).accepts(value)
      }
    }
  }
}

test "a schema that came from a translation keeps the rules in its turn" (seed: Int) {
  var sampler = Sampler(seed)
  first = Schema.parse(sampler.schema()).translate(sampler.target())
  for schema in [first.target, first.residual] {
    original = Plain.of(schema.json())
    second = schema.translate(sampler.target())
    lax_target = Plain { ..Plain.of(second.target.json()), knows_integer_formats: false }
    residual = Plain.of(second.residual.json())
    for _ in 0..50 {
      value = sampler.value()
      expect original.accepts(value) == (lax_target.accepts(value) and residual.accepts(value))
    }
  }
}
