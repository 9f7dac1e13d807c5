import schemafit { Schema }

import ./samples { Sampler }

test "the features are read from the keywords, and not from names or values" {
  (written, features) = each<(Str, List<Feature>)>(
    (`{"allOf":[true,false]}`, [:conjunctions, :boolean_schemas]),
    ("true", [:boolean_schemas]),
    (`{"title":"a","description":"b"}`, [:titles]),
    (`{"additionalProperties":true}`, [:additional_properties, :boolean_schemas]),
    (`{"additionalProperties":false,"enum":[true]}`, [:additional_properties, :enums]),
    (`{"properties":{"not":{"enum":[{"oneOf":1}]}}}`, [:properties, :enums]),
    (`{"items":{"type":["null"]}}`, [:items, :types, :type_lists]),
    (`{"$ref":"#/$defs/a","$defs":{"a":{"$ref":"#/$defs/b~1"},"b/":{}}}`, [:references]),
    (
      `{"$ref":"#/$defs/a","$defs":{"a":{"items":{"$ref":"#/$defs/a"}}}}`,
      [:references, :items, :recursion],
    ),
  )
  expect features_in(json.parse(written).tree()) == Set.of(features)
}

test "the written target schema has only the target's keywords" (seed: Int) {
  var sampler = Sampler(seed)
  original = Schema.parse(sampler.schema())
  for _ in 0..10 {
    target = sampler.target()
    used = features_in(json.parse(original.translate(target).target.json()).tree())
    expect used.difference(Set.of(target.features)).keys() == []
  }
}
