import json { Tree }
import random { Rng }
import schemafit { Feature, Schema, Target }

import ./helpers { exactly, translated }
import ./plain { Plain, items, members }
import ./samples { Sampler }

const form: List<Feature> = [:types, :properties, :required]

test "a property that has nothing left to check stays" {
  source = `{"type":"object","properties":{"id":{"type":"string"},"payload":{"description":"Any JSON"},"nick":{"type":["string","null"]}},"required":["id","payload"]}`
  (more, spelling) = each<(List<Feature>, Str)>(([], `{}`), ([:boolean_schemas], "true"))
  kept = `{"type":"object","required":["id","payload"],"properties":{"id":{"type":"string"},"payload":ANY,"nick":ANY}}`
  expect translated(source, Target { features: form + more })
    == (
      kept.replace("ANY", spelling),
      `{"properties":{"nick":{"type":["string","null"]}}}`,
      [`$.nick: {"type":["string","null"]} needs type_lists`],
    )
}

test "it stays through an allOf and a reference, where it first appeared" {
  source = `{"allOf":[{"properties":{"a":{},"b":{"type":"string"}}},{"properties":{"c":{"$ref":"#/$defs/y"},"a":{"type":"integer"}}}],"$defs":{"y":{"type":"object","properties":{"q":{"maxLength":3}}}}}`
  expect translated(source, Target { features: form })
    == (
      `{"properties":{"a":{"type":"integer"},"b":{"type":"string"},"c":{"type":"object","properties":{"q":{}}}}}`,
      `{"properties":{"c":{"properties":{"q":{"maxLength":3}}}}}`,
      [`$.c.q: {"maxLength":3} needs lengths`],
    )
}

test "a forbidden property isn't kept" {
  expect translated(`{"properties":{"a":false,"b":{}}}`, Target { features: form })
    == (
      `{"properties":{"b":{}}}`,
      `{"properties":{"a":false}}`,
      [`$.a: false needs boolean_schemas`],
    )
}

test "a target that lacks properties loses nothing by that" {
  expect exactly(`{"type":"object","properties":{"b":{}}}`, Target { features: [:types] })
    == `{"type":"object"}`
}

test "the fields in a tuple stay" {
  source = `{"prefixItems":[{"properties":{"x":{}}}],"items":{"properties":{"y":{"pattern":"a"}}}}`
  expect translated(source, Target { features: [:properties, :items, :tuples] })
    == (
      `{"prefixItems":[{"properties":{"x":{}}}],"items":{"properties":{"y":{}}}}`,
      `{"prefixItems":[true],"items":{"properties":{"y":{"pattern":"a"}}}}`,
      [`$[1:].y: {"pattern":"a"} needs patterns`],
    )
}

test "an empty field inside a choice goes" {
  source =
    `{"properties":{"id":{}},"anyOf":[{"required":["a"],"properties":{"a":{}}},{"required":["b"]}]}`
  expect exactly(source, Target.without([]))
    == `{"anyOf":[{"required":["a"]},{"required":["b"]}],"properties":{"id":true}}`
}

const with_references: List<Feature> = form + [:references, :recursion]

test "a definition is inlined to make room for a name beside its reference" {
  source = `{"$ref":"#/$defs/base","properties":{"x":{}},"$defs":{"base":{"properties":{"id":{"maxLength":3}}}}}`
  (kept, residual, notes) = translated(source, Target { features: with_references })
  expect kept == `{"properties":{"id":{},"x":{}}}`
  expect notes == [`$.id: {"maxLength":3} needs lengths`]
  expect residual.starts_with(`{"$ref":"#/$defs/base_leftover",`)
}

test "a definition's note is repeated where it's inlined for a name" {
  source = `{"properties":{"a":{"$ref":"#/$defs/base","properties":{"x":{}}},"b":{"$ref":"#/$defs/base"}},"$defs":{"base":{"properties":{"id":{"maxLength":3}}}}}`
  expect translated(source, Target { features: [:properties, :references] })
    == (
      `{"properties":{"a":{"properties":{"id":{},"x":{}}},"b":{"$ref":"#/$defs/base"}},"$defs":{"base":{"properties":{"id":{}}}}}`,
      `{"properties":{"a":{"$ref":"#/$defs/base_leftover"},"b":{"$ref":"#/$defs/base_leftover"}},"$defs":{"base_leftover":{"properties":{"id":{"maxLength":3}}}}}`,
      [`$.a.id: {"maxLength":3} needs lengths`, `$.id in base: {"maxLength":3} needs lengths`],
    )
}

test "at a limit, the reference stays and the name beside it goes" {
  source = `{"properties":{"next":{"$ref":"#","properties":{"x":{}}}}}`
  target = each(
    Target { features: with_references, max_unrolling: 0 },
    Target { features: with_references, max_growth: 0 },
    Target { features: with_references, max_nesting: 0 },
  )
  expect exactly(source, target)
    == `{"$ref":"#/$defs/root","$defs":{"root":{"properties":{"next":{"$ref":"#/$defs/root"}}}}}`
}

test "a definition that's left over has no names kept" {
  source = `{"properties":{"x":{},"next":{"$ref":"#"}}}`
  expect translated(source, Target { features: form, max_unrolling: 2 }).0
    == `{"properties":{"x":{},"next":{"properties":{"x":{},"next":{}}}}}`
}

test "a name is merged with what another part says of the other properties" {
  (rest, expected) = each(
    (
      `{"maximum":9}`,
      `{"properties":{"b":{},"c":{"maximum":9},"a":{}},"additionalProperties":{"maximum":9}}`,
    ),
    ("false", `{"properties":{"b":{},"a":{}},"additionalProperties":false}`),
    (
      `{"properties":{"q":{}}}`,
      `{"properties":{"b":{},"c":{"properties":{"q":{}}},"a":{}},"additionalProperties":{"properties":{"q":{}}}}`,
    ),
  )
  source = `{"allOf":[{"properties":{"b":{},"c":{}}},{"properties":{"a":{},"b":{}},"additionalProperties":REST}]}`
  target = Target { features: form + [:ranges, :additional_properties] }
  expect exactly(source.replace("REST", rest), target) == expected
}

test "a name goes if keeping it would change a verdict" {
  closed = `{"patternProperties":{"x":true},"additionalProperties":false}`
  source = `{"allOf":[CLOSED,{"properties":{"a":{}}}]}`.replace("CLOSED", closed)
  expect exactly(source, Target.without([:conjunctions])) == closed
}

test "a property is only taken as forbidden if it always is" {
  source = `{"properties":{"card":{},"a":{}},"dependentRequired":{"card":["b"]},"allOf":[{"properties":{"a":false}}]}`
  expect translated(source, Target { features: form }).0 == `{"properties":{"card":{}}}`
}

test "a name that's left out of a closed object to forbid it isn't kept beside it" {
  source = `{"properties":{"a":{"$ref":"#/$defs/no"},"b":{}},"additionalProperties":false,"$defs":{"no":false}}`
  features = form + [:additional_properties] + each<List<Feature>>([], [:conjunctions])
  expect exactly(source, Target { features })
    == `{"properties":{"b":{}},"additionalProperties":false}`
}

test "the names from a flattened choice stay where it was" {
  choice = `"anyOf":[{"properties":{"k":{"const":1}}},{"properties":{"k":{"const":2}}}]`
  source = `{"properties":{"a":{}},CHOICE,"allOf":[{"properties":{"z":{}}}]}`
  expect translated(source.replace("CHOICE", choice), Target { features: form }).0
    == `{"properties":{"a":{},"k":{"type":"integer"},"z":{}}}`
}

test "a pattern that only leads to empty fields needs no matcher" {
  schema = Schema.parse(`{"patternProperties":{"x":{"properties":{"a":{}}}}}`)
  expect schema.validator().accepts(`{"x":{"a":1}}`)
}

test "the copies of a definition's names stay within max_growth" {
  names = List.filled_by(100, at => "\"n{at}\":true").join(",")
  uses = List.filled_by(50, at => `"pN":{"$ref":"#/$defs/a"}`.replace("N", "{at}")).join(",")
  source = `{"properties":{USES},"$defs":{"a":{"properties":{NAMES}}}}`
  kept = exactly(source.replace("USES", uses).replace("NAMES", names), Target {
    features: form,
    max_growth: 500,
  })

  expect kept.count(`"n0"`) == 2 and kept.ends_with(`"p49":{}}}`)
}

// A schema, and the same one without the properties that check nothing.
data Draft { full: Text, bare: Text }

const empty = `{}`
const leaves: List<Text> = [empty, empty, `{"maxLength":3}`, `{"type":["string","null"]}`]

fn framed(frame: Str, drafts: [Draft]) -> Draft {
  checks = drafts.filter(draft => draft.bare != empty).map(draft => draft.bare)
  Draft {
    full: frame.replace("HERE", drafts.map(draft => draft.full).join(",")),
    bare: if checks.is_empty() { empty } else { frame.replace("HERE", checks.join(",")) },
  }
}

// It forbids no property, and refers only to the first `reachable` definitions.
// allow(may-not-terminate): the depth falls.
fn draft(edit rng: Rng, depth: Int, reachable: Int) -> Draft {
  if depth == 0 or rng.chance(0.2) {
    leaf = if reachable > 0 and rng.chance(0.4) {
      `{"$ref":"#/$defs/N"}`.replace("N", "{rng.below(reachable)}")
    } else {
      leaves[rng.below(leaves.size)]
    }

    return Draft { full: leaf, bare: leaf }
  }

  parts = List.filled_by(rng.between(1, 3), _ => draft(edit rng, depth - 1, reachable))
  match rng.below(8) {
    0..=2 => framed(`{"allOf":[HERE]}`, parts)
    3 => framed(`{"items":HERE}`, parts[..1])
    4 => framed(`{"additionalProperties":HERE}`, parts[..1])
    else => {
      names = rng.sample(["a", "b", "c", "d"], parts.size)
      named = List.filled_by(parts.size, at => framed("\"{names[at]}\":HERE", parts[at..at + 1]))
      framed(`{"properties":{HERE}}`, named)
    }
  }
}

fn drafted(seed: Int) -> Draft {
  var rng = random.new(seed)
  bodies = List.filled_by(3, at => draft(edit rng, 2, at))
  root = draft(edit rng, 4, bodies.size)
  frame = `{"allOf":[ROOT],"$defs":{"0":ZERO,"1":ONE,"2":TWO}}`
  var full = frame.replace("ROOT", root.full), bare = frame.replace("ROOT", root.bare)
  for at, name in ["ZERO", "ONE", "TWO"] {
    full = full.replace(name, bodies[at].full)
    bare = bare.replace(name, bodies[at].bare)
  }

  Draft { full, bare }
}

// Returns the arguments of a keyword in these schemas, and in what their allOfs and references
// have.
// allow(may-not-terminate): the drafts aren't recursive.
fn arguments(written: Plain, schemas: [Tree], wanted: Str) -> List<Tree> {
  schemas.flat_map(members).flat_map(((keyword, argument)) => match keyword {
    "allOf" => arguments(written, items(argument), wanted)
    "$ref" => arguments(written, [written.resolve(argument)], wanted)
    else => if keyword == wanted { [argument] } else { List<Tree>() }
  })
}

// Follows one place in a schema and in its target schema, as a form would.
// allow(may-not-terminate): the drafts aren't recursive.
fn expect_fields(own: Plain, given: [Tree], target: Plain, kept: [Tree], is_ordered: Bool) {
  wanted = arguments(own, given, "properties").flat_map(members)
  found = arguments(target, kept, "properties").flat_map(members)
  names = Set.of(wanted.map(field => field.0))
  kept_names = Set.of(found.map(field => field.0))
  expect kept_names.has_all(names)
  if is_ordered {
    expect kept_names.keys().filter(name => names.has(name)) == names.keys()
  }

  // Merging gives a property the fields of another part's additionalProperties too.
  is_open = arguments(own, given, "additionalProperties").is_empty()
  for name in names {
    inner = wanted.filter(field => field.0 == name).map(field => field.1)
    inner_kept = found.filter(field => field.0 == name).map(field => field.1)
    expect_fields(own, inner, target, inner_kept, is_ordered and is_open)
  }

  for keyword in ["items", "additionalProperties"] {
    inner = arguments(own, given, keyword)
    if inner.is_empty() { continue }
    expect_fields(own, inner, target, arguments(target, kept, keyword), is_ordered)
  }
}

test "every name stays, at any depth" (seed: Int) {
  source = drafted(seed).full
  own = Plain.of(source)
  var sampler = Sampler(seed)
  for _ in 0..10 {
    features = sampler.target().features + [:properties, :items, :additional_properties]
    first = Schema.parse(source).translate(Target { features }).target
    for schema in [first, first.translate(Target { features }).target] {
      target = Plain.of(schema.json())

      // An allOf that's kept is written after the properties beside it.
      expect_fields(own, [own.root], target, [target.root], not features.has(:conjunctions))
    }
  }
}

test "keeping them adds no note and no leftover check, whatever the limits" (seed: Int) {
  Draft { full, bare } = drafted(seed)
  var sampler = Sampler(seed)
  for _ in 0..10 {
    target = sampler.target()
    (_, residual, notes) = translated(full, target)
    (_, bare_residual, bare_notes) = translated(bare, target)
    expect residual == bare_residual and notes.is_empty() == bare_notes.is_empty()

    // To make room for a name, a definition may be inlined, and then its notes start elsewhere.
    if target.features.has(:conjunctions) or not target.features.has(:references) {
      expect notes == bare_notes
    }
  }
}
