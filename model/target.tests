import json

import ../json_schema/reader

fn takes(target: Target, source: Str) -> Bool {
  document = reader.read(json.parse(source).tree())
  supports(target, document.definitions.size, document.root)
}

test "each keyword needs its own features, and no others" {
  (source, needed) = each<(Str, List<Feature>)>(
    (`{"type": "null"}`, [:types]),
    (`{"type": ["null", "string"]}`, [:types, :type_lists]),
    (`{"const": 1}`, [:enums]),
    (`{"minimum": 1, "maximum": 2}`, [:ranges]),
    (`{"exclusiveMinimum": 1}`, [:exclusive_ranges]),
    (`{"multipleOf": 2}`, [:multiples]),
    (`{"minLength": 1}`, [:lengths]),
    (`{"pattern": "a"}`, [:patterns]),
    (`{"format": "date"}`, [:formats]),
    (`{"items": {"maxItems": 1}}`, [:items, :item_counts]),
    (`{"prefixItems": [true], "items": false}`, [:items, :tuples]),
    (`{"uniqueItems": true}`, [:unique_items]),
    (`{"properties": {"a": {"required": ["b"]}}}`, [:properties, :required]),
    (`{"additionalProperties": false}`, [:additional_properties]),
    (
      `{"properties": {"a": true}, "additionalProperties": false}`,
      [:properties, :additional_properties],
    ),
    (
      `{"patternProperties": {"a": true}, "additionalProperties": false}`,
      [:pattern_properties, :additional_properties],
    ),
    (`{"propertyNames": {"maxLength": 1}}`, [:property_names, :lengths]),
    (`{"minProperties": 1}`, [:property_counts]),
    (`{"anyOf": [{"const": 1}, {"const": 2}]}`, [:alternatives, :enums]),
    (`{"oneOf": [true, false]}`, [:exclusive_alternatives]),
    (`{"not": {"const": 1}}`, [:negation, :enums]),
    (`{"if": true, "else": {"const": 1}}`, [:conditionals, :enums]),
    (`{"$ref": "#/$defs/a", "$defs": {"a": true}}`, [:references]),
    ("false", []),
  )
  expect takes(Target { features: needed }, source)
  for feature in needed { expect not takes(Target.without([feature]), source) }
}
