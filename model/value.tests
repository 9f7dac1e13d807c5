fn parsed(source: Str) -> Value { read(json.parse(source).root()) }

expect parsed(`{"b": [1.0], "a": "\u00e9"}`) == parsed(`{"a": "é", "b": [1]}`)
expect parsed("[1, 2]") != parsed("[2, 1]") and parsed("1") != parsed("true")
expect parsed("2.0").kind() == :integer and parsed("2.5").kind() == :fraction
expect parsed("[1e99999999999]") fails json.Error { path: "[0]", .. }

test "a value reads back as it was written" (sample: json.Sample) {
  value = parsed(sample.tree().json())
  expect parsed(value.json()) == value
}
