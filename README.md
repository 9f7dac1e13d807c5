# schemafit

A team often keeps one JSON Schema, while its database, its forms and its partners each understand only some of its keywords. This package rewrites the schema for one such *target*, using only the features that the target has. It finds an exact substitute where it can, and loosens the schema where it can't.

You get three things back. The *target schema* is for the target. The *residual schema* has the leftover checks, which you run on a full validator. The *notes* say which places were weakened, and why.

## Translating a schema
Add the package to a Stet program with `stet add FOLDER local/schemafit`. Put this in src/main.stet, and run it with `stet run src/main.stet`.

```stet
import local/schemafit { Schema, Target }

const source = `
  {
    "properties": {
      "stars": {"type": "integer", "minimum": 1, "maximum": 5},
      "code": {"type": "string", "maxLength": 8}
    }
  }
  `

fn main() {
  form = Target { features: [:types, :enums, :properties] }
  translation = Schema.parse(source).translate(form)

  Console.print(translation.target.json())
  Console.print(translation.residual.json())
  for note in translation.notes { Console.print("{note}") }
  Console.print("{translation.residual.validator().accepts(`{"code": "far too long"}`)}")
}
```
```
{"properties":{"stars":{"type":"integer","enum":[1,2,3,4,5]},"code":{"type":"string"}}}
{"properties":{"code":{"maxLength":8}}}
$.code: {"maxLength":8} needs lengths
false
```
This form can't check a range, so it gets a list of the five values instead. It can't check a length either, and there's no substitute for that. So the length is in the residual and has a note, and the residual rejects the long code.

If `translation.is_exact()`, the residual is `true` and there are no notes. For a longer example, demo/main.stet fits one schema to three targets.

## What's proved
These hold for every schema, target and value, whenever the call returns. The proofs start once a schema or a value has been read, and stop before anything is spelled out as text.

**Translating**
- The target schema uses only the target's features, and has no recursion unless the target does.
- It accepts every value that the original accepts.
- A value passes both the target and the residual schema exactly when it passes the original, even if that came from an earlier translation.
- If a translation is called exact, its residual accepts everything, and its target schema accepts just what the original does.
- If the target schema accepts a value that the original rejects, some note's path leads to a part of that value that fails the note's check. The path starts at the root, or where the target schema applies the note's definition.
- Keeping a property that has nothing to check changes no verdict.

**Choosing the keywords that `json()` writes**
- A target schema gets only keywords that the target has, whatever limit was reached. Without `conjunctions`, it has no `allOf`, and nothing beside a `$ref` but the root's `$defs`. Without `boolean_schemas`, its only `false` schema is `"additionalProperties":false`.
- If the target has `titles`, the target schema gets your title and description at its root, unless it's `false`. No other schema gets them, and they're never beside a `$ref`.
- The keywords accept just what the schema does, with or without a title.
- No object has a keyword twice, and no two definitions have the same name.

**Validating**
- `accepts` gives the verdict of the schema that the validator was made from, and fails only if it can't read the value.
- `validator()` never skips a pattern or a format: it fails if one could change a verdict. It succeeds if the schema has none.

The proofs assume three things of the validators that you use. They agree on which strings meet each pattern and format. They let anything but a string pass a pattern or a format, apart from the eight integer formats. And either both of them apply the integer formats to numbers, or neither does. The original is always judged with those formats applied.

The proofs take as given what a schema accepts (model/meaning.stet, model/rule.stet and model/format.stet), what written keywords accept (json_schema/layout.stet), and which feature a keyword needs (model/target.stet and json_schema/layout.stet).

Each schema is also checked as it's made, to see that its references all lead somewhere, and that none loops without entering an item or a property.

## What's only tested
No proof covers the following, so it rests on the tests.
- The tests check that your JSON is read as you meant it, that an unknown keyword is refused, and which values `accepts` can read. They also check that the JSON and the notes say what was chosen. That includes `{}` for `true`, the text and the place of a title and a description, and that each `$ref` finds its definition.
- The tests check what the proofs take as given, and also the arithmetic of numbers, the one `multipleOf` that's written for several, and the range of each integer format. Random translations are judged from their JSON alone, by a plain validator and a list of keywords that share no code with the package. Python's jsonschema package judges more, if it's installed.
- The proofs would allow leaving everything over, with one note on the whole schema. So the tests check that substitutes are found, that constraints are merged in the right order, and that the residual is small. They check that a note points at the check itself and has the right cause, and that an exact translation has none.
- The tests check that every name in `properties` stays, in order, and that this leaves the residual as it was, and the notes too unless a definition is inlined. They check that a title leaves the residual as it is, and that a title and `titles` each change nothing without the other.
- The proofs don't cover a mix of validators. The tests check that you get the original's verdict if the target ignores the integer formats on numbers and the residual's validator applies them.
- A residual carries all of your schema's definitions. The tests check that `validator()` ignores a pattern or a format in one that it doesn't use.
- The tests check that a Target's limits are kept, that a non-recursive definition is still inlined beside a `$ref` that's left over at `max_unrolling`, that `translate` ends, and that large schemas and values are quick. The scripts in test/ have the sizes and the time limits. One of them runs the example above inside another program.

## Reference
### Calls
| Call | What it does |
|-|-|
| `Schema.parse(text)` | Reads draft 2020-12 or draft 7, or fails and says where. JSON may be 1,000 levels deep, unless you pass a `max_depth`. |
| `schema.translate(target)` | Returns the `target` schema, the `residual` schema and the `notes`. It doesn't fail. |
| `schema.json()` | Writes a schema in draft 2020-12. Only a target schema is written with a title or a description. |
| `schema.validator().accepts(text)` | Checks a JSON value. It fails if the schema has a pattern or a format. |
| `schema.validator_with(matches).accepts(text)` | The same, with your own function to judge patterns and formats. The package has no regular expressions. |

A residual may use any feature. `accepts` refuses some valid JSON, such as an object that repeats a name.

### Notes
A note has the `path` to the weakened values, the `definition` that the path starts from if it isn't the root, the `check` that was weakened, and its `cause`. In a path, `.*("PATTERN")` is the properties that match a pattern, which is quoted as a JSON string. A bare `.*` is those that an `additionalProperties` applies to. A `$ref` in a check is to the definition in `schema.json()`.

**Enforce the residual, and not the notes.** A note's check may be a part of a substitute, and not one that you wrote.

### Features
Write `Target { features: [...] }`, or `Target.without([...])`. A target that's given as a list has only the features that it lists, and that includes `conjunctions`, `boolean_schemas` and `titles`.

| Feature | Keywords | Feature | Keywords |
|-|-|-|-|
| `types` | `type` | `properties` | `properties` |
| `type_lists` | `type` with several names | `required` | `required` |
| `enums` | `enum` | `additional_properties` | `additionalProperties` |
| `ranges` | `minimum`, `maximum` | `pattern_properties` | `patternProperties` |
| `exclusive_ranges` | `exclusiveMinimum`, `exclusiveMaximum` | `property_names` | `propertyNames` |
| `multiples` | `multipleOf` | `property_counts` | `minProperties`, `maxProperties` |
| `lengths` | `minLength`, `maxLength` | `alternatives` | `anyOf` |
| `patterns` | `pattern` | `exclusive_alternatives` | `oneOf` |
| `formats` | `format` | `negation` | `not` |
| `items` | `items` | `conditionals` | `if`, `then`, `else` |
| `tuples` | `prefixItems` | `references` | `$ref`, `$defs` |
| `item_counts` | `minItems`, `maxItems` | `recursion` | a `$ref` that leads back to itself |
| `unique_items` | `uniqueItems` | `conjunctions` | `allOf`, and any keyword beside a `$ref` but the root's `$defs` |
| `titles` | `title` and `description`, at the root | `boolean_schemas` | `true` and `false` as schemas, apart from `"additionalProperties":false` |

### Other keywords
`const`, `contains`, `dependentRequired` and `dependentSchemas` are read too, and rewritten with the keywords above.

These annotations are dropped: `default`, `examples`, `deprecated`, `readOnly`, `writeOnly`, `contentEncoding`, `contentMediaType`, `$comment`, keywords that begin with `x-`, and any `title` or `description` below the root, even in an `allOf` or a definition. A `then` or an `else` with no `if` isn't read.

Any other keyword is refused, and so is a `$ref` to another document. A `$ref` to a definition that has an `$id` is refused as pointing to nothing.

### Integer formats
The formats `int8`, `int16`, `int32`, `int64`, `uint8`, `uint16`, `uint32` and `uint64` apply to numbers too. A number must be whole, and within that type's range. That's checked, translated and noted like any other range, so your matcher isn't asked about it, and a target that has `formats` isn't trusted with it. **Every other format, such as `double`, is about strings alone, and lets any number pass.**

### Substitutes
To *inline* a definition is to copy it to where its `$ref` stands.

| The schema has | An exact substitute | Otherwise the target gets |
|-|-|-|
| A range or a `multipleOf` | A list of the integers, if it's short | No check |
| An exclusive bound | The next integer, or a `not` | The inclusive bound |
| An `enum` | Types and ranges | Its types, and its extreme numbers and lengths |
| An `anyOf` | One `enum`, one schema with several types, a `oneOf`, or negations | What the branches have in common, property by property |
| A `oneOf` | An `anyOf`, with any overlap ruled out | The `anyOf` |
| A `not` | The opposite constraints, an `if` or a `oneOf` | The part of the opposite that it can check |
| An `if` | An `anyOf` | What the branches have in common |
| A `$ref` | The definition, inlined | Its first few levels |
| An `allOf`, or a keyword beside a `$ref` | One object, merged as below | The first of the checks that clash |
| `true` | `{}` | |
| A forbidden item, or `"items":false` | `maxItems`, or `{"not":{}}` | No check |
| A forbidden property | Leaving it out of a closed object that has no `patternProperties`, or `{"not":{}}` | No check |
| Any other `false` | `{"not":{}}`, or a choice that doesn't need it | No check |

A loosened choice is left out of the target schema if one of its branches asks only for types and required names that the object asks for anyway. That includes the substitute for an `if`.

The package may miss an exact substitute that exists. The translation is then still right, but has a leftover check.

### Merging
Without `conjunctions`, all the constraints on one value are merged into one object, at any depth. That includes the package's own substitutes, and the result gets the usual substitutes in its turn.
- Types and enums keep what they share. The tightest bounds, lengths and counts win, and several `multipleOf`s become their least common multiple. `required` names and properties are joined, in order of first appearance.
- Properties and items are merged place by place. One part's `additionalProperties` or `items` is copied to the places that only another part names, within `max_growth`.
- A `$ref` that has constraints beside it is inlined, within the limits. One that stands alone stays.
- Several `anyOf`s, `oneOf`s, `not`s or `if`s are put inside one another, if the target has `alternatives`. If it also has `conditionals`, `exclusive_alternatives` or `negation`, that usually copies nothing, and can give an `anyOf` or a `oneOf` of one branch, an `if` of `{}` or a double `not`. Otherwise one `anyOf` is copied into each branch of the next, within `max_growth`.

**That copying can make the target schema very large.** Each choice of two branches doubles it, even one that was loosened and checks little. Ten `if`s in 1 KB can give 92 KB, and thirty give over 700 KB before the default `max_growth` stops them, or more if their names are long. Lower `max_growth` if that's too much for your target.

**These can't be merged.** The first stays, and each of the others is left over with a note that it needs `conjunctions`, unless it's seen to add nothing. A check that the target couldn't take anyway keeps its usual note.
- Two different patterns, or two different formats.
- Several `oneOf`s, `not`s or `if`s, for a target that lacks `alternatives`.
- An `additionalProperties` that has `patternProperties` beside it, and a property or a pattern that only another part has. The package can't tell which names a pattern matches. The same goes for one that has `properties` beside it, and another part's pattern.
- Steps whose least common multiple has an exponent that doesn't fit in 32 bits.

### Fields
A form is drawn from `properties`. So a target that has `properties` keeps each name in yours, at any depth that the target schema describes, also through an `allOf` or a `$ref`. They're in order of first appearance. One that has nothing left to check is `true`, or `{}` without `boolean_schemas`, and has no note and no leftover check of its own. Your own schema's `json()` keeps them too.

**These names may still go,** with no note:
- Those inside a choice, a `not` or an `if`.
- Those beyond a limit.
- Those that would change a verdict, as when another part closes the object.

A forbidden property is kept only if the target can forbid it that way. Without `conjunctions`, a name beside a `$ref` has that definition inlined, and the definition's notes then move there, or are repeated there.

### Titles
A target that has `titles` gets the `title` and the `description` from the root of your schema, in that order, at the start of the target schema. Their text is unchanged, even if it's empty, and one that isn't a string is dropped. They check nothing, so a target that lacks `titles` gets no note about them, and they're never in the residual or in a note's check.
- A target schema that would be `true` or `{}` has just these. One that would be `false` stays `false`.
- They're never put beside a `$ref`. If the target schema would be only a `$ref`, that goes in an `allOf`.
- Without `conjunctions`, that `$ref`'s definition is inlined at the root instead, and its notes start from there. That copies at most one definition and loosens nothing, so it's done whatever the limits. If the definition is `false`, so is the target schema.

### Limits
A Target has four limits. Reaching one loosens the schema, and leaves a note, unless all that's lost is a name with nothing to check.

| Field | Default | It limits |
|-|-|-|
| `max_listed` | 32 | the values that ranges are turned into, in one `enum` |
| `max_unrolling` | 3 | the recursive definitions that are inlined inside one another, whether or not they're the same one. It doesn't limit a definition that doesn't lead back to itself |
| `max_growth` | 100,000 | roughly, the constraints in all the substitutes together |
| `max_nesting` | 1,000 | how many constraints deep a definition is inlined |

The values that ranges are turned into don't count towards `max_growth`, so a large `max_listed` can give a very large target schema: 30 ports make 11 MB. `max_growth` is spent in order, so a recursive field may leave none for the fields after it.

### Time and depth
**Some schemas are slow to translate.** If schemas come from strangers, use `tasks.isolated` with a limit.
- The time can grow with the square of `max_growth` or of a choice's branches, as when the target lacks `enums` or one branch has too many values to list. It grows faster for choices between large choices. Some schemas of a few kilobytes take a minute unless `max_growth` is lowered.
- One object with 20,000 required properties that each lose a check takes tens of seconds.
- A large `max_listed` costs little unless a list is made, and the time then grows roughly in step with the values listed. A list that's made for a definition or a branch takes that time even if the target schema ends up without it.

A choice of constants becomes an `enum` in time that grows roughly in step with their number. A recursive `oneOf` of objects is quick if a required tag tells them apart, wherever that stands among their properties.

The time to check a value grows at worst roughly with the size of the schema times the size of the value. The stack that it takes depends only on the value's depth, so even a loop of 1,000 references can check a value that's 1,000 levels deep.
