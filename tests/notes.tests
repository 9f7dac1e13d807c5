import json
import random { Rng }
import schemafit { Note, Schema, Target }

// Builds a schema with patterns in random places, and the note that each one should get.
type Planter {
  rng: Rng,
  has_references: Bool,
  definitions: List<Text> = [],
  expected: List<Note> = [],
}

// The JSON around a schema that's written as INNER, and what that adds to the path. None of them
// keeps a kind of value from INNER, which could leave it with nothing to check.
const wrappers: List<(Text, Text)> = [
  (`{"properties":{"a_1":INNER}}`, ".a_1"),
  (`{"properties":{"é.b":INNER}}`, `["é.b"]`),
  (`{"properties":{"":INNER}}`, `[""]`),
  (`{"patternProperties":{"x":INNER}}`, ".*"),
  (`{"properties":{"a":true},"additionalProperties":INNER}`, ".*"),
  (`{"propertyNames":INNER}`, ".*~"),
  (`{"items":INNER}`, "[*]"),
  (`{"prefixItems":[true,INNER]}`, "[1]"),
  (`{"prefixItems":[true,true],"items":INNER}`, "[2:]"),
  (`{"anyOf":[{"type":"null"},{"maxItems":5,"allOf":[INNER]}]}`, ""),
  (`{"if":{"not":{"const":0}},"then":INNER}`, ""),
  (`{"if":{"const":0},"else":INNER}`, ""),
  (`{"dependentSchemas":{"a":{"properties":{"b":INNER}}}}`, ".b"),
]

// allow(may-not-terminate): the depth falls.
fn Planter.schema(edit self, depth: Int, definition: Text?, path: Str) -> Text {
  if depth == 0 {
    check = `{"pattern":"N"}`.replace("N", "{@expected.size}")
    @expected.push(Note { definition, path, check, cause: :missing(:patterns) })
    return check
  }

  match @rng.below(4) {
    0 => {
      parts = List.filled_by(2, _ => @schema(depth - 1, definition, path))
      `{"allOf":[PARTS]}`.replace("PARTS", parts.join(","))
    }
    1 => {
      name = "d{depth}_{@expected.size}"
      body = if @has_references {
        @schema(depth - 1, name, "$")
      } else {
        @schema(depth - 1, definition, path)
      }

      @definitions.push("{json.quote(name)}:{body}")
      `{"$ref":"#/$defs/NAME"}`.replace("NAME", name)
    }
    else => {
      (wrapper, step) = wrappers[@rng.below(wrappers.size)]
      wrapper.replace("INNER", @schema(depth - 1, definition, path + step))
    }
  }
}

test "each weakened place has its own note, and there are no others" (
  seed: Int,
  has_references: Bool,
) {
  var planter = Planter { rng: random.new(seed), has_references }
  source = `{"allOf":[ROOT],"$defs":{ALL}}`
    .replace("ROOT", planter.schema(6, none, "$"))
    .replace("ALL", planter.definitions.join(","))
  target = Target.without(if has_references { [:patterns] } else { [:patterns, :references] })
  notes = Schema.parse(source).translate(target).notes
  expect notes.sorted_by(note => note.check[..])
    == planter.expected.sorted_by(note => note.check[..])
}

test "one check that's lost in several places has a note for each" {
  source = `{"pattern":"a","items":{"pattern":"a"},"properties":{"b":{"$ref":"#/$defs/b"},"c":{"$ref":"#/$defs/c"}},"$defs":{"b":{"pattern":"a"},"c":{"pattern":"a"}}}`
  notes = Schema.parse(source).translate(Target.without([:patterns])).notes
  expect notes.map(note => (note.definition else "", note.path))
    == [("", "$"), ("", "$[*]"), ("b", "$"), ("c", "$")]
}
