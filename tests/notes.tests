import json { Tree }
import random { Rng }
import schemafit { Note, Schema, Target }

import ./helpers { translated }
import ./keywords { definition_named_by, subschemas }
import ./plain { Plain, items, members, tree_of }
import ./samples { Sampler, matches }

// Builds a schema with patterns in random places, and the note that each one should get.
type Planter {
  rng: Rng,
  has_references: Bool,
  definitions: List<Text> = [],
  expected: List<Note> = [],
}

// The JSON around a schema that's written as INNER, and what that adds to the path. None of them
// keeps a kind of value from INNER, which could leave it with nothing to check.
const wrappers: List<(Text, Text)> = [
  (`{"properties":{"a_1":INNER}}`, ".a_1"),
  (`{"properties":{"é.b":INNER}}`, `["é.b"]`),
  (`{"properties":{"":INNER}}`, `[""]`),
  (`{"patternProperties":{"x":INNER}}`, `.*("x")`),
  (`{"patternProperties":{"\\.\")":INNER}}`, `.*("\\.\")")`),
  (`{"properties":{"a":true},"additionalProperties":INNER}`, ".*"),
  (`{"propertyNames":INNER}`, ".*~"),
  (`{"items":INNER}`, "[*]"),
  (`{"prefixItems":[true,INNER]}`, "[1]"),
  (`{"prefixItems":[true,true],"items":INNER}`, "[2:]"),
  (`{"anyOf":[{"type":"null"},{"maxItems":5,"allOf":[INNER]}]}`, ""),
  (`{"if":{"not":{"const":0}},"then":INNER}`, ""),
  (`{"if":{"const":0},"else":INNER}`, ""),
  (`{"dependentSchemas":{"a":{"properties":{"b":INNER}}}}`, ".b"),
]

// allow(may-not-terminate): the depth falls.
fn Planter.schema(edit self, depth: Int, definition: Text?, path: Str) -> Text {
  if depth == 0 {
    check = `{"pattern":"N"}`.replace("N", "{@expected.size}")
    @expected.push(Note { definition, path, check, cause: :missing(:patterns) })
    return check
  }

  match @rng.below(4) {
    0 => {
      parts = List.filled_by(2, _ => @schema(depth - 1, definition, path))
      `{"allOf":[PARTS]}`.replace("PARTS", parts.join(","))
    }
    1 => {
      name = "d{depth}_{@expected.size}"
      body = if @has_references {
        @schema(depth - 1, name, "$")
      } else {
        @schema(depth - 1, definition, path)
      }

      @definitions.push("{json.quote(name)}:{body}")
      `{"$ref":"#/$defs/NAME"}`.replace("NAME", name)
    }
    else => {
      (wrapper, step) = wrappers[@rng.below(wrappers.size)]
      wrapper.replace("INNER", @schema(depth - 1, definition, path + step))
    }
  }
}

test "each weakened place has its own note, and there are no others" (
  seed: Int,
  has_references: Bool,
) {
  var planter = Planter { rng: random.new(seed), has_references }
  source = `{"allOf":[ROOT],"$defs":{ALL}}`
    .replace("ROOT", planter.schema(6, none, "$"))
    .replace("ALL", planter.definitions.join(","))
  target = Target.without(if has_references { [:patterns] } else { [:patterns, :references] })
  notes = Schema.parse(source).translate(target).notes
  expect notes.sorted_by(note => note.check[..])
    == planter.expected.sorted_by(note => note.check[..])
}

test "one check that's lost in several places has a note for each" {
  source = `{"pattern":"a","items":{"pattern":"a"},"properties":{"b":{"$ref":"#/$defs/b"},"c":{"$ref":"#/$defs/c"}},"$defs":{"b":{"pattern":"a"},"c":{"pattern":"a"}}}`
  notes = Schema.parse(source).translate(Target.without([:patterns])).notes
  expect notes.map(note => (note.definition else "", note.path))
    == [("", "$"), ("", "$[*]"), ("b", "$"), ("c", "$")]
}

test "each pattern, and the other properties, have a note of their own" {
  source = `{"patternProperties":{"^a":{"maxLength":3},"^b":{"maxLength":3},"^c":{"maxLength":5}},"additionalProperties":{"maxLength":3}}`
  expect translated(source, Target.without([:lengths])).2 == [
    `$.*("^a"): {"maxLength":3} needs lengths`,
    `$.*("^b"): {"maxLength":3} needs lengths`,
    `$.*("^c"): {"maxLength":5} needs lengths`,
    `$.*: {"maxLength":3} needs lengths`,
  ]
}

test "any two places that lose the same check each have their path in a note" {
  one = each(0..wrappers.size)
  two = each(0..wrappers.size)
  both = [one, two].map(at => wrappers[at].0.replace("INNER", `{"pattern":"p"}`))
  source = `{"allOf":[BOTH]}`.replace("BOTH", both.join(","))
  notes = Schema.parse(source).translate(Target.without([:patterns])).notes
  expect Set.of(notes.map(note => note.path)) == Set.of([one, two].map(at => "${wrappers[at].1}"))
}

// Returns each step that a path in this schema could take to a property of this name.
fn steps_to(name: Text, root: Tree) -> List<Text> {
  var steps: List<Text> = [".{name}", "[{json.quote(name)}]"]
  for fields in subschemas(root) {
    schema = Tree.object(Box.of(fields))
    patterns = members(schema.get("patternProperties") else :null)
      .filter(((pattern, _)) => matches(:pattern(pattern), name))
    for (pattern, _) in patterns { steps.push_unique(".*({json.quote(pattern)})") }

    is_named = members(schema.get("properties") else :null).any(((listed, _)) => listed == name)
    if fields.names.has("additionalProperties") and not is_named and patterns.is_empty() {
      steps.push_unique(".*")
    }
  }

  steps
}

// Returns the parts of a value that the rest of a note's path, after its $, leads to.
// allow(may-not-terminate): it walks a tree.
fn found_at(path: Str, value: Tree, root: Tree) -> List<Tree> {
  if path.is_empty() { return [value] }

  var steps = List<(Text, Tree)>()
  for at, item in items(value) {
    for step in ["[{at}]", "[*]"] { steps.push((step, item)) }
    for start in 1..=at { steps.push(("[{start}:]", item)) }
  }

  for (name, member) in members(value) {
    for step in steps_to(name, root) { steps.push((step, member)) }
    steps.push((".*~", :text(name)))
  }

  steps.flat_map(((step, part)) => found_at(path.strip_prefix(step) else return [], part, root))
}

// Returns each definition that a written schema applies to a part of the value, with that part.
// allow(may-not-terminate): the schemas that it's given have no empty loops.
fn applied(written: Plain, schema: Tree, value: Tree) -> List<(Text?, Tree)> {
  var found = List<(Text?, Tree)>()
  for (keyword, argument) in members(schema) {
    match keyword {
      "$ref" => {
        found.push((definition_named_by(argument.as_text() else ""), value))
        found.append(applied(written, written.resolve(argument), value))
      }
      "allOf" | "anyOf" => for part in items(argument) {
        found.append(applied(written, part, value))
      }
      "then" | "else" => found.append(applied(written, argument, value))
      else => for check in written.checks_inside(keyword, schema, value) {
        found.append(applied(written, check.schema, check.value))
      }
    }
  }

  found
}

test "a bad value that the target lets through fails some note's check, at its place" (seed: Int) {
  var sampler = Sampler(seed)
  schema = Schema.parse(sampler.schema())
  original = Plain.of(schema.json())
  for _ in 0..5 {
    translation = schema.translate(sampler.target())
    target = Plain.of(translation.target.json())
    for _ in 0..30 {
      value = tree_of(sampler.value())
      if original.passes(original.root, value) or not target.passes(target.root, value) { continue }

      var starts = applied(target, target.root, value)
      starts.push((none, value))
      expect translation.notes.any(note => starts.any(((definition, start)) => {
        definition == note.definition
          and found_at(note.path[1..], start, original.root)
            .any(part => not original.passes(tree_of(note.check), part))
      }))
    }
  }
}

// Each of these lets through a value that has no property a, so a note on $.a isn't enough.
test "a keyword that's given up because of something inside it has a note of its own" {
  source = each(
    `{"oneOf":[{"properties":{"a":{"pattern":"x"}}},{"required":["b"]}]}`,
    `{"not":{"oneOf":[{"properties":{"a":{"pattern":"x"}}},{"required":["b"]}]}}`,
  )
  notes = translated(source, Target.without([:patterns])).2
  expect notes.has(`$.a: {"pattern":"x"} needs patterns`)
    and notes.has("$: {source} needs patterns")
}

test "such a note has the cause of the first note inside it" {
  source = `{"oneOf":[{"format":"email"},{"pattern":"x"}]}`
  expect translated(source, Target.without([:patterns, :formats])).2.last()
    == "$: {source} needs formats"
}

test "a note may be on a part of a substitute, and then only the residual has the rule" {
  source = `{"type":"object","dependentRequired":{"card":["address"]}}`
  target = Target { features: [:types, :properties, :required, :alternatives] }
  expect translated(source, target)
    == (
      `{"type":"object"}`,
      `{"if":{"type":"object","required":["card"]},"then":{"required":["address"]}}`,
      [`$.card: false needs boolean_schemas`],
    )

  residual = Schema.parse(source).translate(target).residual.validator()
  expect residual.accepts(`{"card":1,"address":2}`) and not residual.accepts(`{"card":1}`)
}
