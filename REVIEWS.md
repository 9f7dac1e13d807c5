# Reviews

## 2027-01-09, of b1a101e
I found two bugs: one about time, and a small one about integer formats. I found no panic. The code is the same as in the review below, so that one's bug is still open.

### What I tried
I looked where that review didn't, through an optimized caller that isn't committed.
- About 50 shapes, such as syntax trees, filter languages, inherited models, chains of `if`s and long enums. Most were tried at several sizes, and each for 10 to 14 targets. For the slowest I changed one thing at a time: a feature, a limit or the order of the properties.
- 30,000 random chains of three translations, each of the last one's target or residual, judged by Python's jsonschema. They had clashing names for definitions, and no integer formats. None was wrong.
- 60,000 random translations for a target that applies integer formats to numbers, with a residual's validator that doesn't. None was wrong.
- By hand: integer formats translated twice, byte-order marks, odd exponents, nullable fields, tuples, and schemas and values 990 levels deep inside `tasks.isolated`.

### Bugs
**1. A recursive `oneOf` of a few kilobytes takes minutes, unless each branch's tag is its first property.**
- **Input.** An expression with 50 operators, 7.9 KB: `{"oneOf":[B0,…,B49,{"type":"number"}]}`. Each Bn is `{"type":"object","properties":{"left":{"$ref":"#"},"right":{"$ref":"#"},"op":{"const":"on"}},"required":["left","right","op"],"additionalProperties":false}`, with its own number for the n in `"on"`. The target is `Target.without([:recursion])`, with the default limits.
- **Right answer.** The same translation, within seconds. With `op` moved to the front of `properties` and `required`, the call takes 0.15 s, and gives the same target, residual and notes, apart from their order. With `anyOf` in place of `oneOf`, it takes 0.14 s.
- **What it did.** It took 126 s, and 166 s on a second run. The time grows with about the fifth power of the branches: 1.5 s for 20, 13 s for 30, 47 s for 40, and **15 minutes for 70**, which is 11 KB and takes 0.17 s with `op` first.
- **Alphabetical order is slow too.** 40 branches take 61 s with `left`, `op` and `right`, and 54 s with an array `args` before `op`.
- **So is SPEC.md's own example,** a target that has ranges but no alternatives or recursion. For `Target.without([:alternatives, :exclusive_alternatives, :negation, :conditionals, :recursion])`, 50 branches take 245 s, and I stopped 60 after 400 s.
- **README.md's warning doesn't cover this.** It speaks of "a minute unless `max_growth` is lowered". For the first target with `max_growth: 10_000`, 40 branches still take 45 s. With 1,000 they're quick, but the target schema is a seventh of the size, and checks less.

**2. A target schema that's translated again is called exact, though only its integer format stands for the range.**
- **Input.** `{"type":"integer","format":"uint8"}`, translated for `Target { features: [:types, :formats] }`. Then that translation's `target` is translated, without being written out, for `Target { features: [:types, :formats, :ranges] }`.
- **Right answer.** `{"type":"integer","format":"uint8","minimum":0,"maximum":255}`, which is what the same schema gives if it's written out and parsed in between. README.md says that a target that has `formats` isn't trusted with the range. NOTES.md's rule 3 holds "whether or not my target applies integer formats to numbers".
- **What it did.** It gave `{"type":"integer","format":"uint8"}`, exact, with the residual `true` and no notes. The schema that it was given rejects 300, by its own `validator_with`. But in a target that ignores the format, as Python's jsonschema does, 300 passes both of the new schemas. Someone who still runs the first translation's residual isn't hurt.

### For the owner to decide
1. **A property that has nothing left to check vanishes from an open object.** `{"type":"object","properties":{"id":{"type":"string"},"payload":{"description":"Any JSON"}},"required":["id","payload"]}`, for a target that lacks nothing, is exact, and has only `id` in `properties`. A nullable string, `{"type":["string","null"]}`, vanishes too for a target that has no type lists, choices or `not`, though that gets a note. The verdicts are right, but a form that's drawn from `properties` would have no field for a required value. Should it stay, as `{}`?
2. **One recursive field can use up `max_growth`, and the plain fields after it then lose their checks.** Take an object with a `filter`, which refers to an `anyOf` of 12 operators like those above, and then an `address`, which refers to an object of two required strings. That's 2.4 KB. For a target with types, enums, properties, `required` and alternatives but no references, `filter` gets about 240 KB and `address` only `{"type":"object"}`, with a note about `max_growth`. If `address` comes first, it keeps its fields. Should plain definitions be written out before recursion is?
3. **A `$ref` to a definition that has an `$id` is refused with the wrong reason.** `{"properties":{"b":{"$ref":"#/$defs/a"}},"$defs":{"a":{"$id":"a.json","type":"array"}}}` fails with `points to nothing in this schema`. NOTES.md says to refuse it, but the definition is there, and nothing mentions the `$id`.

## 2027-01-09, of fc37fcb
I found one bug, which is about time. I found no wrong verdict and no panic.

### What I tried
All of it went through an optimized caller that isn't committed.
- 270,000 random translations, from a generator of my own, judged from their JSON by Python's jsonschema. They had titles, recursion, odd names, small limits, and numbers at the ends of 64 bits.
- Separate random runs for these: a target that ignores integer formats with a residual's validator that doesn't, following the written notes to a part that fails, keeping `max_listed`, finding an exact substitute when only a feature or two is missing, and hangs.
- By hand: odd `$ref`s, repeated keys, escapes in titles, draft 7 and its own meta-schema, schemas 995 levels deep, a chain of 100,000 references, large unions and long lists of constants, and values with 999 levels, a million items or four million digits.

### Bug
**With a large `max_listed`, a few integer fields take minutes, even if nothing gets listed.**
- **Input.** `{"properties":{"p0":P,…,"p19":P}}`, 1.2 KB, where P is a port, `{"type":"integer","exclusiveMinimum":0,"maximum":65535}`. The target is `Target { features: [:types, :enums, :ranges, :properties], max_listed: 65535 }`. That's how many values a MySQL `ENUM` holds.
- **Right answer.** Each P becomes `{"type":"integer","maximum":65535,"minimum":1}`, within seconds. The same call gives that in under a millisecond with the default `max_listed`, and in 0.25 s without `enums`.
- **What it did.** It gave that answer after 168 s. One P alone takes 0.4 s with a `maximum` of 16,000, 1.9 s with 32,000 and 7.8 s with 64,000. README.md's remedy for slow schemas doesn't help: with `max_growth: 0`, one P still takes 8 s.
- **It's slow when the list is wanted, too.** 30 properties of `{"type":"integer","minimum":1,"maximum":65535}`, for that target without `ranges`, took 138 s to give 11 MB. Those two million listed values get no note about `max_growth`, which is 100,000.

### For the owner to decide
1. **A note can name a check that the author never wrote.** `{"type":"object","dependentRequired":{"card":["address"]}}`, for a target with `types`, `properties`, `required` and `alternatives`, has the one note `$.card: false needs boolean_schemas`. That reads as "a card is forbidden", and doesn't mention the address. It's about a part of the substitute, and the residual is right. But someone who enforces the notes by hand would reject `{"card":1,"address":2}`. Should the note give the rule that was lost?
2. **Other formats for numbers are dropped, and the result is called exact,** as README.md says. For a target with `types` and `ranges`, `{"type":"integer","format":"uint"}` gives `{"type":"integer"}` with no note, so -1 passes. `{"type":"number","format":"float"}` lets 1e300 pass. Should those get a note?
3. **Some large schemas are slow with the default limits,** as README.md warns.
   - An `anyOf` of 20,000 constants and `{"type":"string","pattern":"^x"}` takes 33 s, for a target with `types`, `enums`, `properties` and `items`.
   - Four levels of choices between about 20 definitions each, 32 KB, take 30 s for a target that has no choices or references. With `max_growth: 1000` that's 0.5 s.
   - One object with 20,000 required properties, each with a `maxLength` that the target lacks, takes 14 s, and 40,000 take 51 s. It has no choice in it, and README.md doesn't name this shape.
