# Notes

## Open question
Should a choice keep more at `max_unrolling`? A target that can't make a choice gets what its branches have in common, property by property. If a branch has a recursive `$ref` that can't be inlined, it's the whole choice that's left over, with its own note, such as "needs alternatives". The target then gets none of the choice's properties or items, whether they're written out or in a plain definition, and even if they stand beside that `$ref`. Rule 11 is read as not covering this, since keeping them would also change the answers for schemas that have no plain definition.

## Rules that must always hold
1. My target validator is never given a feature that it doesn't support. Without `conjunctions`, that's an `allOf`, or a keyword beside a `$ref` other than the root's `$defs`. Without `boolean_schemas`, it's `true` or `false` as a schema, other than `"additionalProperties":false`. Without `titles`, it's a `title` or a `description`. That holds in the JSON as it's written, whatever limit was reached.
2. The target schema never rejects a value that my schema accepts, however its constraints were merged.
3. A value passes both the target and the residual schema exactly when it passes my schema, and also once those two are written as JSON and read back. That holds whether or not my target applies integer formats to numbers, and also if my schema came from an earlier translation.
4. If a translation is called exact, I have nothing left to check.
5. Nothing is weakened silently: each weakened place has a note, and a keyword that the package doesn't understand is refused. So if the target schema accepts a bad value, some note leads to a part of it that fails the note's check.
6. A validator gives the verdict of the schema that it was made from, and never skips a pattern or a format.
7. The time to check a value never multiplies with each level of the value or of the schema's definitions.
8. A title or a description never changes which values pass the target and the residual schema together.
9. A target that lacks `titles` gets the same answers whether or not my schema has a title or a description. A schema whose root has neither gets the same answers whether or not the target has `titles`.
10. Keeping a property that has nothing to check never changes which values pass, adds no leftover check, and has no note of its own. But a note has to be where the weakening is. So if a definition is inlined to make room for the property, its notes may move there, or be repeated there.
11. A recursive `$ref` that's left over at `max_unrolling` doesn't take with it a plain definition that's used beside it, at any depth. A plain definition is one that doesn't lead back to itself, though it may lead to one that does. It's inlined within `max_growth` and `max_nesting`, what it loses gets its usual note, and it gives no recursive definition another level.

## Other rules
### Reading and validating
- Numbers are exact decimals, so 0.07 is a multiple of 0.01, and 1.0 is an integer. One whose exponent doesn't fit in 32 bits, as given or with one digit before the point, is refused. So is a length or a count beyond 64 bits.
- A string's length is its number of code points.
- A schema or a value is refused if it has an escape for half a surrogate pair, or an object that repeats a name.
- A schema is refused if it has a `$ref` that loops without entering an item or a property, or an `$id` below its root. A looping `$ref` that can't change a verdict may be accepted.
- In a schema that says it's draft 7, a `$ref` with constraints beside it is refused, and so are `prefixItems`, `dependentRequired` and `dependentSchemas`, since the drafts disagree on what those mean. Draft 7's `dependencies`, `additionalItems` and list of `items` are refused too.
- `format` is a constraint, and not just an annotation as in draft 2020-12. So `validator()` fails on any format, even if no string can get to it.
- An integer format brings its range each time that a schema is read or translated, even a target or a residual schema. `json()` writes that as `minimum`, `maximum` and a `type` without fractions, apart from what a `type`, an `enum` or a bound beside the format or around it already covers. Reading doesn't follow a `$ref` to find one. A translation does follow a `$ref` between a string's `type` and its format, and leaves no range over: a definition that has the format is inlined there, unless it's recursive or a limit is reached. A target that has `formats` keeps the format, for strings, and gets as much of the range as it can take.

### Definitions
- Definitions that nothing refers to aren't read or written. Nor is `$schema` written.
- A definition is named after the last step of its `$ref`, and `#` is named `root`. In the residual, NAME_leftover is what the target's NAME misses. A name that's taken gets a number.

### Substitutes and limits
- An exact substitute gets no note, and is used even if it's slower to check than the original. Without `conditionals`, an `if` becomes a choice that has its test twice.
- In looking for an exact substitute, the package follows at most four `$ref`s in a row, and looks into at most five `oneOf`s or `if`s inside one another.
- If any branch of a choice is loosened, the whole choice is in the residual.
- An `enum` may be longer than `max_listed`, with null, the booleans and the values that the schema already lists. A range of more than 100 times `max_listed` integers isn't listed, however few of them pass.
- Without `conjunctions`, an object keeps only the tighter of an inclusive and an exclusive bound, though it could hold both.
- The definitions that are merged into one object count as one level of `max_unrolling`. At any limit, it's the `$ref` that's left over, and not what's beside it. At `max_unrolling`, its note says that it needs `conjunctions`, unless the target couldn't take it alone either.

### Notes on weakened places
- A place is a path into the value. So if two `additionalProperties` for one object, as in an `allOf`, lose the same check, they share a note at `.*`.
- When a `not`, a `oneOf` or an `if` is given up for something inside it, the inner check has a note, and so has the keyword, or the part of its substitute that was given up. The second note has the cause of the first note inside it.
- If the substitutes for two rules clash, as two `not`s for exclusive bounds do without `alternatives`, the later rule is loosened as usual, and its note says that it needs `conjunctions`.
- A `false` that's left over has a note that it needs `boolean_schemas`, even if it comes from constraints that contradict each other.

### Fields and titles
- A property that's forbidden, by `false` or by checks that contradict each other, isn't kept as one that has nothing to check. Nor is a name inside a `propertyNames`, a `contains` or a `dependentSchemas`.
- The names that are copied from definitions have an allowance of their own, as large as `max_growth`. Where a `$ref` is left over at a limit, its definition's names aren't kept.
- If an `additionalProperties` or an `items` has nothing to check but names, it's written to keep them. So `json()` writes it too.
- A title or a description beside the root's `$ref` is the root's own, even in draft 7. One in the definition that it points to isn't.
- A target schema that's translated again still has the title and the description that it was given.
