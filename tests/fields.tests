import schemafit { Feature, Schema, Target }

import ./helpers { exactly, translated }

const form: List<Feature> = [:types, :properties, :required]

test "a property that has nothing left to check stays listed" {
  source = `{"type":"object","properties":{"id":{"type":"string"},"payload":{"description":"Any JSON"},"nick":{"type":["string","null"]}},"required":["id","payload"]}`
  (more, empty) = each<(List<Feature>, Str)>(([], `{}`), ([:boolean_schemas], "true"))
  expect translated(source, Target { features: form + more })
    == (
      `{"type":"object","required":["id","payload"],"properties":{"id":{"type":"string"},"payload":ANY,"nick":ANY}}`.replace(
        "ANY",
        empty,
      ),
      `{"properties":{"nick":{"type":["string","null"]}}}`,
      [`$.nick: {"type":["string","null"]} needs type_lists`],
    )
}

test "it stays through an allOf and a reference, where it first appeared" {
  source = `{"allOf":[{"properties":{"a":{},"b":{"type":"string"}}},{"properties":{"c":{"$ref":"#/$defs/y"},"a":{"type":"integer"}}}],"$defs":{"y":{"type":"object","properties":{"q":{"maxLength":3}}}}}`
  expect translated(source, Target { features: form })
    == (
      `{"properties":{"a":{"type":"integer"},"b":{"type":"string"},"c":{"type":"object","properties":{"q":{}}}}}`,
      `{"properties":{"c":{"properties":{"q":{"maxLength":3}}}}}`,
      [`$.c.q: {"maxLength":3} needs lengths`],
    )
}

test "a forbidden property isn't listed" {
  expect translated(`{"properties":{"a":false,"b":{}}}`, Target { features: form })
    == (
      `{"properties":{"b":{}}}`,
      `{"properties":{"a":false}}`,
      [`$.a: false needs boolean_schemas`],
    )
}

test "a target that lacks properties loses nothing by that" {
  expect exactly(`{"type":"object","properties":{"b":{}}}`, Target { features: [:types] })
    == `{"type":"object"}`
}
