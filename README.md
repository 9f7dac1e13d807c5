# schemafit

Rewrites a JSON Schema using only the features that a weaker validator supports, and returns the leftover checks that must run elsewhere. A team can then keep one schema for its database, its forms and its partners.

Add it to a Stet program with `stet add FOLDER local/schemafit`.

```stet
import local/schemafit { Schema, Target }

const source = `
  {
    "properties": {
      "stars": {"type": "integer", "minimum": 1, "maximum": 5},
      "code": {"type": "string", "maxLength": 8}
    }
  }
  `

fn main() {
  form = Target { features: [:types, :enums, :properties] }
  translation = Schema.parse(source).translate(form)

  Console.print(translation.target.json())
  Console.print(translation.residual.json())
  for note in translation.notes { Console.print("{note}") }
  Console.print("{translation.residual.validator().accepts(`{"code": "far too long"}`)}")
}
```
```
{"properties":{"stars":{"type":"integer","enum":[1,2,3,4,5]},"code":{"type":"string"}}}
{"properties":{"code":{"maxLength":8}}}
$.code: {"maxLength":8} needs lengths
false
```
Give the first schema to the target, and run the second wherever you have a full validator. If `translation.is_exact()`, the second is `true` and there are no notes. demo/main.stet fits one schema to three targets.

## Calls
| Call | What it does |
|-|-|
| `Schema.parse(text)` | Reads draft 2020-12 or draft 7, or fails and says where. JSON may be 1,000 levels deep, unless you pass a `max_depth`. |
| `schema.translate(target)` | Returns the `target` schema, the `residual` schema and the `notes`. It doesn't fail. |
| `schema.json()` | Writes a schema in draft 2020-12. |
| `schema.validator().accepts(text)` | Checks a JSON value. It fails if the schema has a pattern or a format. |
| `schema.validator_with(matches).accepts(text)` | The same, with your own function to judge patterns and formats. The package has no regular expressions. |

A note has the `path` to the weakened values, the `definition` that the path starts from if it isn't the root, the `check` that was weakened, and its `cause`.

## Describing a target
Write `Target { features: [...] }`, or `Target.without([...])`. **Every target is taken to support `true`, `false` and `allOf`.**

| Feature | Keywords | Feature | Keywords |
|-|-|-|-|
| `types` | `type` | `properties` | `properties` |
| `type_lists` | `type` with several names | `required` | `required` |
| `enums` | `enum` | `additional_properties` | `additionalProperties` |
| `ranges` | `minimum`, `maximum` | `pattern_properties` | `patternProperties` |
| `exclusive_ranges` | `exclusiveMinimum`, `exclusiveMaximum` | `property_names` | `propertyNames` |
| `multiples` | `multipleOf` | `property_counts` | `minProperties`, `maxProperties` |
| `lengths` | `minLength`, `maxLength` | `alternatives` | `anyOf` |
| `patterns` | `pattern` | `exclusive_alternatives` | `oneOf` |
| `formats` | `format` | `negation` | `not` |
| `items` | `items` | `conditionals` | `if`, `then`, `else` |
| `tuples` | `prefixItems` | `references` | `$ref`, `$defs` |
| `item_counts` | `minItems`, `maxItems` | `recursion` | a `$ref` that leads back to itself |
| `unique_items` | `uniqueItems` | | |

`const`, `contains`, `dependentRequired` and `dependentSchemas` are read too, and rewritten with these. Annotations such as `title`, and keywords that begin with `x-`, are dropped. Any other keyword is refused, and so is a `$ref` to another document.

A Target also has three limits. Reaching one loosens the schema, and leaves a note.

| Field | Default | It limits |
|-|-|-|
| `max_listed` | 32 | the values that a range is turned into |
| `max_unrolling` | 3 | the levels of a recursive definition that are written out |
| `max_growth` | 100,000 | roughly, the constraints in all the substitutes together |

## What it does without a feature
| The schema has | An exact substitute | Otherwise the target gets |
|-|-|-|
| A range or a `multipleOf` | A list of the integers, if it's short | No check |
| An exclusive bound | The next integer, or a `not` | The inclusive bound |
| An `enum` | Types and ranges | Its types, and its extreme numbers and lengths |
| An `anyOf` | One `enum`, one schema with several types, a `oneOf`, or negations | What the branches have in common, property by property |
| A `oneOf` | An `anyOf`, with any overlap ruled out | The `anyOf` |
| A `not` | The opposite constraints, an `if` or a `oneOf` | The part of the opposite that it can check |
| An `if` | An `anyOf` | What the branches have in common |
| A `$ref` | The definition, written out | Its first few levels |

It may miss an exact substitute that exists. The translation is then still right, but has a leftover check.

## What's proved
These hold for every parsed schema, target and value, whenever `translate` returns. Patterns and formats may mean anything, as long as both validators agree on them.
- The target schema uses only the target's features, and has no recursion unless the target does.
- It accepts every value that the original accepts.
- A value passes both the target and the residual schema exactly when it passes the original.
- If a translation is called exact, its residual accepts everything, and its target schema accepts just what the original does.

"Accepts" is defined in model/meaning.stet and model/rule.stet, and the validator's check of a parsed value is proved to agree with that.

## What's only tested
- Reading and writing JSON, the arithmetic of numbers, and which feature each keyword needs. The proofs are about the schemas in between. Python's jsonschema package also checks the four rules on the JSON of 1,500 random translations, if it's installed.
- That substitutes are found and the residual is small. The four rules would allow leaving everything over.
- That each weakened place has a note.
- That `translate` ends, and does so within seconds on schemas with thousands of parts or hundreds of levels.

That a schema's references all lead somewhere, and that none loops without entering an item or a property, is checked whenever one is made.
