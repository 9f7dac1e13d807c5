import schemafit { Schema, Target }

import ./helpers { exactly, translated }

const chain = `{"properties":{"next":{"$ref":"#"}},"required":["id"]}`

test "a definition is written out for a target that has no references" {
  source =
    `{"items":{"$ref":"#/$defs/id"},"not":{"$ref":"#/$defs/id"},"$defs":{"id":{"minimum":1}}}`
  expect exactly(source, Target.without([:references]))
    == `{"not":{"minimum":1},"items":{"minimum":1}}`
}

test "recursion is written out to a depth, and the rest is left over" {
  flat = Target { features: [:properties, :required], max_unrolling: 2 }
  (target, residual, notes) = translated(chain, flat)

  // Where it's cut off, the plain constraints of the definition are still kept.
  expect target
    == `{"required":["id"],"properties":{"next":{"required":["id"],"properties":{"next":{"required":["id"]}}}}}`
  expect residual.starts_with(
    `{"properties":{"next":{"properties":{"next":{"$ref":"#/$defs/root"}}}},`
  )
  expect notes == [`$.next.next: {"$ref":"#/$defs/root"} needs recursion`]
}

test "definitions that double at every level stop at the limit" {
  definitions = List.filled_by(40, level => {
    next = `{"$ref":"#/$defs/N"}`.replace("N", "{level + 1}")
    `"N":{"properties":{"a":NEXT,"b":NEXT}}`.replace("NEXT", next).replace("N", "{level}")
  })

  source = `{"$ref":"#/$defs/0","$defs":{ALL,"40":false}}`.replace("ALL", definitions.join(","))
  translation = Schema.parse(source).translate(Target { features: [:properties], max_growth: 2000 })
  expect translation.target.json().size < 20_000
  expect not translation.is_exact() and translation.notes.all(note => note.cause == :too_large)
}
