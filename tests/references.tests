import schemafit { Schema, Target }

import ./helpers { exactly, passes, translated }

const chain = `{"properties":{"next":{"$ref":"#"}},"required":["id"]}`

test "a definition is inlined for a target that has no references" {
  source =
    `{"items":{"$ref":"#/$defs/id"},"not":{"$ref":"#/$defs/id"},"$defs":{"id":{"minimum":1}}}`
  expect exactly(source, Target.without([:references]))
    == `{"not":{"minimum":1},"items":{"minimum":1}}`
}

test "recursion is unrolled to a depth, and the rest is left over" {
  flat = Target { features: [:properties, :required], max_unrolling: 2 }
  (target, residual, notes) = translated(chain, flat)

  // Where it's cut off, the plain constraints of the definition are still kept.
  expect target
    == `{"required":["id"],"properties":{"next":{"required":["id"],"properties":{"next":{"required":["id"]}}}}}`
  expect residual.starts_with(
    `{"properties":{"next":{"properties":{"next":{"$ref":"#/$defs/root"}}}},`
  )
  expect notes == [`$.next.next: {"$ref":"#/$defs/root"} needs recursion`]
}

test "definitions that double at every level stop at the limit" {
  definitions = List.filled_by(40, level => {
    next = `{"$ref":"#/$defs/N"}`.replace("N", "{level + 1}")
    `"N":{"properties":{"a":NEXT,"b":NEXT}}`.replace("NEXT", next).replace("N", "{level}")
  })

  source = `{"$ref":"#/$defs/0","$defs":{ALL,"40":false}}`.replace("ALL", definitions.join(","))
  target = Target { features: [:properties, :boolean_schemas], max_growth: 2000 }
  translation = Schema.parse(source).translate(target)
  expect translation.target.json().size < 20_000
  expect not translation.is_exact() and translation.notes.all(note => note.cause == :too_large)
}

test "a target that has recursion keeps it" {
  source = `{"$ref":"#/$defs/n","$defs":{"n":{"not":{"items":{"$ref":"#/$defs/n"}}}}}`
  expect exactly(source, Target.without([:ranges])) == source
}

test "only what was lost of a recursive definition is left over" {
  source = `{"required":["id"],"properties":{"id":{"pattern":"a"},"next":{"$ref":"#"}}}`
  (target, residual, notes) = translated(source, Target.without([:patterns]))
  expect target
    == `{"$ref":"#/$defs/root","$defs":{"root":{"required":["id"],"properties":{"id":true,"next":{"$ref":"#/$defs/root"}}}}}`
  expect residual
    == `{"$ref":"#/$defs/root_leftover","$defs":{"root_leftover":{"properties":{"id":{"pattern":"a"},"next":{"$ref":"#/$defs/root_leftover"}}}}}`
  expect notes == [`$.id in root: {"pattern":"a"} needs patterns`]
}

test "a target with references but no recursion keeps the others" {
  source =
    `{"properties":{"id":{"$ref":"#/$defs/id"},"next":{"$ref":"#"}},"$defs":{"id":{"minimum":1}}}`
  (target, _, notes) =
    translated(source, Target { ..Target.without([:recursion]), max_unrolling: 0 })
  expect target
    == `{"$ref":"#/$defs/root","$defs":{"id":{"minimum":1},"root":{"properties":{"id":{"$ref":"#/$defs/id"},"next":true}}}}`
  expect notes == [`$.next in root: {"$ref":"#/$defs/root"} needs recursion`]
}

test "a loosened definition is never negated" {
  source =
    `{"$ref":"#/$defs/b","$defs":{"a":{"pattern":"a"},"b":{"not":{"items":{"$ref":"#/$defs/a"}}}}}`
  translation = Schema.parse(source).translate(Target.without([:patterns]))
  expect passes(translation.target, `["b"]`) and not passes(translation.residual, `["a"]`)
  expect translation.notes.map(note => note.cause) == [:loosened_definition]
}

const no_conjunctions = Target.without([:conjunctions])

test "a model is merged with the base that it extends" {
  source = `{"allOf":[{"$ref":"#/$defs/Base"},{"type":"object","required":["name"],"properties":{"name":{"type":"string"},"n":{"type":"integer","maximum":5}}}],"$defs":{"Base":{"type":"object","required":["id"],"properties":{"id":{"type":"string"},"n":{"type":"integer","minimum":1}}}}}`
  target = Target { features: [:types, :enums, :properties, :required, :references] }
  expect exactly(source, target)
    == `{"type":"object","required":["id","name"],"properties":{"id":{"type":"string"},"n":{"type":"integer","enum":[1,2,3,4,5]},"name":{"type":"string"}}}`
}

test "only a reference that has constraints beside it is inlined" {
  definitions = `"$defs":{"N":{"type":"object","properties":{"next":{"$ref":"#/$defs/N"}}}}`
  expect exactly(`{"$ref":"#/$defs/N","required":["id"],` + definitions + "}", no_conjunctions)
    == `{"type":"object","required":["id"],"properties":{"next":{"$ref":"#/$defs/N"}},`
      + definitions
      + "}"
  expect exactly(
    `{"$ref":"#/$defs/N","allOf":[{"$ref":"#/$defs/N"}],` + definitions + "}",
    no_conjunctions,
  ) == `{"$ref":"#/$defs/N",` + definitions + "}"
}

const endless = `{"$ref":"#/$defs/N","$defs":{"N":{"type":"object","properties":{"next":{"$ref":"#/$defs/N","required":["id"]}}}}}`

test "a recursive reference with constraints beside it is inlined to a depth" {
  translation = Schema.parse(endless).translate(no_conjunctions)
  expect not passes(translation.target, `{"next":{}}`)
  expect translation.notes.map(note => "{note}")
    == [`$.next.next.next.next in N: {"$ref":"#/$defs/N"} needs conjunctions`]

  (innermost, is_good) = each((`{"id":1}`, true), (`{}`, false))
  value = `{"id":1,"next":`.repeat(20) + innermost + "}".repeat(20)
  expect (passes(translation.target, value) and passes(translation.residual, value)) == is_good
}

test "at a limit, the reference is left over and what's beside it stays" {
  (target, lacking) = each(
    (Target { ..no_conjunctions, max_unrolling: 0 }, "conjunctions"),
    (Target { ..Target.without([:conjunctions, :recursion]), max_unrolling: 0 }, "recursion"),
    (Target { ..no_conjunctions, max_growth: 0 }, "a larger max_growth"),
    (Target { ..no_conjunctions, max_nesting: 0 }, "a larger max_nesting"),
  )
  (kept, _, notes) = translated(endless, target)
  expect kept.ends_with(`"properties":{"next":{"type":"object","required":["id"]}}}}}`)
  expect notes == [`$.next in N: {"$ref":"#/$defs/N"} needs ` + lacking]
}

test "a base that's reached in many ways is inlined once" {
  models = List.filled_by(30, level => {
    both = `{"required":["pTHIS"],"allOf":[{"$ref":"#/$defs/aNEXT"},{"$ref":"#/$defs/bNEXT"}]}`
    `"aTHIS":BOTH,"bTHIS":BOTH`
      .replace("BOTH", both)
      .replace("THIS", "{level}")
      .replace("NEXT", "{level + 1}")
  })

  source = `{"$ref":"#/$defs/a0","$defs":{ALL,"a30":{"items":{"$ref":"#/$defs/a0"}},"b30":true}}`
  kept = exactly(source.replace("ALL", models.join(",")), no_conjunctions)
  expect kept.count(`"p29"`) == 1
}

// What the oneOf says of a.b only meets the reference there once `a` has been inlined.
test "merging a substitute doesn't unroll recursion past the limit" {
  source = `{"properties":{"a":{"$ref":"#","required":["x"]},"b":{"$ref":"#"}},"oneOf":[{"properties":{"a":{"properties":{"b":{"required":["y"]}}}}}]}`
  target = Target { features: [:properties, :required, :references, :recursion], max_unrolling: 1 }
  expect translated(source, target).0.count(`"x"`) == 2
}

const no_unrolling = Target { features: [:types, :properties, :items], max_unrolling: 0 }
const loop_is_left_over = `$: {"$ref":"#/$defs/r"} needs recursion`

// Uses the plain definition s beside a reference to the recursive r.
fn beside_loop(plain: Str) -> Text {
  `{"$ref":"#/$defs/r","properties":{"b":{"$ref":"#/$defs/s"}},"$defs":{"r":{"items":{"$ref":"#/$defs/r"}},"s":PLAIN}}`.replace(
    "PLAIN",
    plain,
  )
}

test "a plain definition is inlined beside a recursive reference that's left over" {
  (kept, residual, notes) =
    translated(beside_loop(`{"properties":{"x":{"type":"string"}}}`), no_unrolling)
  expect kept == `{"properties":{"b":{"properties":{"x":{"type":"string"}}}}}`
  expect residual == `{"$ref":"#/$defs/r","$defs":{"r":{"items":{"$ref":"#/$defs/r"}}}}`
  expect notes == [loop_is_left_over]
}

test "what that plain definition loses gets its usual note" {
  (kept, _, notes) =
    translated(beside_loop(`{"properties":{"x":{"type":"string","maxLength":3}}}`), no_unrolling)
  expect kept == `{"properties":{"b":{"properties":{"x":{"type":"string"}}}}}`
  expect notes == [loop_is_left_over, `$.b.x: {"maxLength":3} needs lengths`]
}

test "a definition that leads to a loop, and isn't part of one, is plain" {
  source = beside_loop(`{"type":"object","properties":{"x":{"$ref":"#/$defs/r"}}}`)
  (kept, _, notes) = translated(source, no_unrolling)
  expect kept == `{"properties":{"b":{"type":"object","properties":{"x":{}}}}}`
  expect notes == [loop_is_left_over, `$.b.x: {"$ref":"#/$defs/r"} needs recursion`]
}

test "a recursive definition isn't inlined beside a reference that's left over" {
  source = `{"$ref":"#/$defs/r","properties":{"b":{"$ref":"#/$defs/r"}},"$defs":{"r":{"items":{"$ref":"#/$defs/r"}}}}`
  (kept, _, notes) = translated(source, no_unrolling)
  expect kept == `{"properties":{"b":{}}}`
  expect notes == [loop_is_left_over, `$.b: {"$ref":"#/$defs/r"} needs recursion`]
}

test "beside a reference that's left over, a plain definition still has its own limits" {
  (target, limit) = each(
    (Target { ..no_unrolling, max_growth: 0 }, "max_growth"),
    (Target { ..no_unrolling, max_nesting: 1 }, "max_nesting"),
  )
  (kept, _, notes) = translated(beside_loop(`{"properties":{"x":{"type":"string"}}}`), target)
  expect kept == `{"properties":{"b":{}}}`
  expect notes == [loop_is_left_over, `$.b: {"$ref":"#/$defs/s"} needs a larger ` + limit]
}

test "a plain definition neither takes a level of unrolling nor gives one back" {
  source = `{"$ref":"#/$defs/s","$defs":{"s":{"properties":{"a":{"$ref":"#/$defs/r"}}},"r":{"items":{"$ref":"#/$defs/r"},"properties":{"b":{"$ref":"#/$defs/t"}}},"t":{"properties":{"c":{"$ref":"#/$defs/q"}}},"q":{"items":{"$ref":"#/$defs/q"}}}}`
  expect translated(source, Target { ..no_unrolling, max_unrolling: 1 }).2 == [
    `$.a[*]: {"$ref":"#/$defs/r"} needs recursion`,
    `$.a.b.c: {"$ref":"#/$defs/q"} needs recursion`,
  ]
}
