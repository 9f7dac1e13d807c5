// The other random tests would go on passing if the samples lost one of these.
test "the samples have the awkward cases" {
  schemas = List.filled_by(300, seed => Sampler(seed).schema())
  awkward: List<Text> = [
    "dependentRequired",
    "dependentSchemas",
    "draft-07",
    `"title":""`,
    `"description":5`,
    `"int8"`,
    `"uint64"`,
    `"$ref":"#"`,
    `"#/definitions/a"`,
    `"#/$defs/root"`,
    `"#/$defs/a~01b"`,
    "😀",
    "1e400",
    "1e-400",
    "9223372036854775807.5",
  ]
  expect awkward.filter(text => not schemas.any(schema => schema.contains(text))) == []
}
