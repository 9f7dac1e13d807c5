import schemafit { Feature, Schema, Target, TextCheck }

import ./helpers { exactly, passes, translated }
import ./plain { Plain }

const int32 = `{"type":"integer","format":"int32"}`

fn says_no(_check: TextCheck, _text: Str) -> Bool { false }

test "an integer format becomes a range" {
  expect exactly(int32, Target { features: [:types, :ranges] })
    == `{"type":"integer","minimum":-2147483648,"maximum":2147483647}`
}

test "a target that has formats isn't trusted with the range" {
  translation = Schema.parse(int32).translate(Target { features: [:types, :formats] })
  expect not translation.is_exact()
  expect translation.notes.map(note => "{note}")
    == [`$: {"minimum":-2147483648} needs ranges`, `$: {"maximum":2147483647} needs ranges`]

  residual = translation.residual.validator()
  expect residual.accepts("2147483647") and residual.accepts("-2147483648")
  expect not residual.accepts("2147483648") and not residual.accepts("-2147483649")
}

test "an integer format's range can be listed" {
  source = `{"type":"integer","format":"uint8","maximum":3}`
  expect exactly(source, Target { features: [:types, :enums] })
    == `{"type":"integer","enum":[0,1,2,3]}`
}

test "the matcher isn't asked about a number" {
  validator = Schema.parse(`{"format":"uint64"}`).validator_with(says_no)
  expect validator.accepts(each("0", "1.0", "18446744073709551615", "null"))
  expect not validator.accepts(each("-1", "1.5", "18446744073709551616", `"7"`))
}

test "an integer format can be negated" {
  validator = Schema.parse(`{"not":{"format":"int8"}}`).validator_with(says_no)
  expect validator.accepts("128") and not validator.accepts("127")
}

test "on a string, an integer format is like any other" {
  (kept, _, notes) = translated(`{"type":"string","format":"int64"}`, Target { features: [:types] })
  expect kept == `{"type":"string"}` and notes == [`$: {"format":"int64"} needs formats`]
}

test "any other format lets anything but a string pass" {
  source = `{"type":"number","format":"double"}`
  expect passes(Schema.parse(source), "1e400")
  expect exactly(source, Target { features: [:types] }) == `{"type":"number"}`
}

test "a target that has neither ranges nor formats gets notes on the range alone" {
  source = each(int32, `{"allOf":[{"format":"int32"},{"type":"number"}]}`)
  (kept, residual, notes) = translated(source, Target { features: [:types] })
  expect kept == `{"type":"integer"}` and residual == `{"minimum":-2147483648,"maximum":2147483647}`
  expect notes
    == [`$: {"minimum":-2147483648} needs ranges`, `$: {"maximum":2147483647} needs ranges`]
}

test "a format is written with as much of its range as the schema doesn't already have" {
  (source, written) = each(
    (
      `{"type":"number","format":"uint8"}`,
      `{"type":"integer","format":"uint8","minimum":0,"maximum":255}`,
    ),
    (
      `{"type":"integer","format":"uint8","maximum":3}`,
      `{"type":"integer","format":"uint8","minimum":0,"maximum":3}`,
    ),
    (
      `{"format":"uint8"}`,
      `{"format":"uint8","type":["null","boolean","integer","string","array","object"],"minimum":0,"maximum":255}`,
    ),
  )
  expect Schema.parse(source).json() == written and Schema.parse(written).json() == written
}

test "where only strings are checked, a target needs no ranges" {
  source = each(
    `{"type":["string","null"],"format":"int64"}`,
    `{"type":"string","anyOf":[{"format":"int64"},{"format":"email"}]}`,
    `{"propertyNames":{"format":"int64"}}`,
  )
  expect exactly(source, Target.without([:ranges])) == source
}

// Merged into one schema, these would put the format beside the numbers, and reject 1000.
test "a format for strings isn't moved to where it would limit numbers" {
  source = `{"anyOf":[{"type":"string","format":"int8"},{"type":"number"}]}`
  features = each<List<Feature>>([:types, :type_lists], [:types, :type_lists, :formats])
  (kept, residual, _) = translated(source, Target { features })
  expect passes(Schema.parse(kept), "1000") and passes(Schema.parse(residual), "1000")
}

const for_strings: List<Feature> = [:types, :formats, :conjunctions, :boolean_schemas]

test "a string leaves no range over, though its type is behind a reference" {
  source = `{"format":"int64","$ref":"#/$defs/S","$defs":{"S":{"type":"string"}}}`
  expect exactly(source, Target { features: for_strings }) == `{"format":"int64","type":"string"}`
}

test "nor does it if the format is, or both are, whatever else the target has" {
  use = each(
    `{"format":"int64","$ref":"#/$defs/S"}`,
    `{"type":"string","$ref":"#/$defs/F"}`,
    `{"type":"string","$ref":"#/$defs/Alias"}`,
    `{"allOf":[{"$ref":"#/$defs/S"},{"$ref":"#/$defs/F"}]}`,
    `{"type":"string","anyOf":[{"$ref":"#/$defs/F"},{"format":"email"}]}`,
  )
  source = `{"items":{"$ref":"#/$defs/Use"},"$defs":{"Use":USE,"S":{"type":"string"},"F":{"format":"int64"},"Alias":{"$ref":"#/$defs/F"}}}`
  more = each<List<Feature>>([], [:conjunctions], [:references], [:conjunctions, :references])
  target = Target { features: more + [:types, :formats, :items, :alternatives] }
  expect exactly(source.replace("USE", use), target).contains(`"format":"int64"`)
}

test "numbers that share the definition still get the range" {
  source = `{"properties":{"text":{"type":"string","$ref":"#/$defs/F"},"count":{"type":"integer","$ref":"#/$defs/F"}},"$defs":{"F":{"format":"uint8"}}}`
  target = Target { features: for_strings + [:properties, :type_lists] }
  expect translated(source, target).2
    == [`$.count: {"minimum":0} needs ranges`, `$.count: {"maximum":255} needs ranges`]
}

test "a range that's the only thing to keep numbers out isn't dropped" {
  source = `{"format":"int8","$ref":"#/$defs/Large","$defs":{"Large":{"enum":[1000,"@"]}}}`
  translation = Schema.parse(source).translate(Target { features: for_strings + [:enums] })
  target = Plain { ..Plain.of(translation.target.json()), knows_integer_formats: false }
  expect not (target.accepts("1000") and passes(translation.residual, "1000"))
}

const bare_uint8 = `{"type":"integer","format":"uint8"}`

test "a target schema that's translated again has its format's range translated" {
  no_ranges = Target { features: [:types, :formats] }
  first = Schema.parse(bare_uint8).translate(no_ranges).target

  with_ranges = first.translate(Target { features: [:types, :formats, :ranges] })
  expect with_ranges.target.json()
    == `{"type":"integer","format":"uint8","minimum":0,"maximum":255}`
  expect with_ranges.is_exact()

  again = first.translate(no_ranges)
  expect again.target.json() == bare_uint8
    and again.residual.json() == `{"minimum":0,"maximum":255}`
  expect again.notes.map(note => "{note}")
    == [`$: {"minimum":0} needs ranges`, `$: {"maximum":255} needs ranges`]
}

test "so does a residual schema" {
  source = Schema.parse(`{"format":"uint8"}`)
  residual = source.translate(Target.without([:formats])).residual
  expect residual.json() == `{"format":"uint8"}`
  expect residual.translate(Target.without([])).target.json() == source.json()
}
