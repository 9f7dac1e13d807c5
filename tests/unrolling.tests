import json { Tree }
import random { Rng }
import schemafit { Schema, Target }

import ./plain { tree_of }
import ./samples { Sampler }

// Returns a check that may refer to the first `plain_count` of the definitions p0, p1 and so on, or
// to `chain`.
// allow(may-not-terminate): the depth falls.
fn drawn_check(edit rng: Rng, depth: Int, plain_count: Size) -> Text {
  leaves: List<Text> = [
    `{"type":"object"}`,
    `{"required":["x"]}`,
    `{"maxLength":3}`,
    `{"properties":{"x":{"type":"string"},"y":{}}}`,
    `{"$ref":"#/$defs/chain"}`,
  ]
  shapes: List<Text> = [
    `{"properties":{"x":PART}}`,
    `{"items":PART}`,
    `{"allOf":[PART,PART]}`,
    `{"anyOf":[PART,PART]}`,
    `{"oneOf":[PART,PART]}`,
    `{"not":PART}`,
    `{"if":PART,"then":PART}`,
  ]
  if depth == 0 or rng.chance(0.3) {
    if plain_count == 0 or rng.chance(0.3) { return leaves[rng.below(leaves.size)] }

    return `{"$ref":"#/$defs/pN"}`.replace("N", "{rng.below(plain_count)}")
  }

  pieces = shapes[rng.below(shapes.size)].split_text("PART").list()
  pieces[0]
    + pieces[1..].map(piece => drawn_check(edit rng, depth - 1, plain_count) + piece).join("")
}

// What became of the property b of an object.
data Field { kept: Text?, notes: List<Text> }

// Returns that for the root of the target schema, and for each level of `items` below it.
fn field_at_each_level(source: Str, target: Target) -> List<Field> {
  translation = Schema.parse(source).translate(target)
  notes = translation.notes.filter(note => note.definition is none).map(note => "{note}")
  root = tree_of(translation.target.json())
  var fields = List<Field>(), level: read Tree = root, path: Text = "$"

  // allow(may-not-terminate): it walks down a tree.
  loop {
    fields.push(Field {
      kept: level.get("properties")?.get("b")?.json(),
      notes: notes.filter_map(note => note.strip_prefix("{path}.b").map(rest => "{rest}")),
    })

    level = level.get("items") else return fields
    path.add("[*]")
  }
}

// Each level of `loop` has the same field beside its `$ref`, and the last `$ref` is left over. The
// field has to come out as it would alone, given the levels that the loop leaves for `chain`.
test "a loop takes nothing from the field beside it but levels of unrolling" (seed: Int) {
  var rng = random.new(seed), sampler = Sampler(seed)
  features = sampler.target().features.filter(feature => feature != :conjunctions)

  // A definition that the target refers to has all the levels to itself, wherever it's used. So
  // `chain` is only recursive for a target that has to inline it.
  link = if features.has(:references) { `{"minItems":2}` } else { `{"$ref":"#/$defs/chain"}` }
  others = List.filled_by(3, at => "\"p{at}\":{drawn_check(edit rng, 2, at)}").join(",")
    + `,"chain":{"minItems":1,"properties":{"x":LINK}}`.replace("LINK", link)

  // The name `a` has each level written, even if nothing can be kept of b.
  field = `"properties":{"a":{},"b":CHECK}`.replace("CHECK", drawn_check(edit rng, 2, 3))
  alone = `{FIELD,"$defs":{OTHERS}}`.replace("FIELD", field).replace("OTHERS", others)
  in_loop = `{LEVEL,"$defs":{OTHERS,"loop":{"items":{LEVEL}}}}`
    .replace("LEVEL", `"$ref":"#/$defs/loop",` + field)
    .replace("OTHERS", others)

  // The other limits stay out of the way, since the copies of the field would share them.
  max_unrolling = each(0..=2)
  target = Target { features: features + [:properties, :items], max_unrolling }
  expected = List.filled_by(max_unrolling + 1, level => {
    levels_left = max(max_unrolling - level - 1, 0)
    field_at_each_level(alone, Target { ..target, max_unrolling: levels_left })[0]
  })

  expect field_at_each_level(in_loop, target) == expected
}
