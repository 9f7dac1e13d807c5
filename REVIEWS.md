# Reviews

## 2027-01-09, of fc37fcb
I found one bug, which is about time. I found no wrong verdict and no panic.

### What I tried
All of it went through an optimized caller that isn't committed.
- 270,000 random translations, from a generator of my own, judged from their JSON by Python's jsonschema. They had titles, recursion, odd names, small limits, and numbers at the ends of 64 bits.
- Separate random runs for these: a target that ignores integer formats with a residual's validator that doesn't, following the written notes to a part that fails, keeping `max_listed`, finding an exact substitute when only a feature or two is missing, and hangs.
- By hand: odd `$ref`s, repeated keys, escapes in titles, draft 7 and its own meta-schema, schemas 995 levels deep, a chain of 100,000 references, large unions and long lists of constants, and values with 999 levels, a million items or four million digits.

### Bug
**With a large `max_listed`, a few integer fields take minutes, even if nothing gets listed.**
- **Input.** `{"properties":{"p0":P,…,"p19":P}}`, 1.2 KB, where P is a port, `{"type":"integer","exclusiveMinimum":0,"maximum":65535}`. The target is `Target { features: [:types, :enums, :ranges, :properties], max_listed: 65535 }`. That's how many values a MySQL `ENUM` holds.
- **Right answer.** Each P becomes `{"type":"integer","maximum":65535,"minimum":1}`, within seconds. The same call gives that in under a millisecond with the default `max_listed`, and in 0.25 s without `enums`.
- **What it did.** It gave that answer after 168 s. One P alone takes 0.4 s with a `maximum` of 16,000, 1.9 s with 32,000 and 7.8 s with 64,000. README.md's remedy for slow schemas doesn't help: with `max_growth: 0`, one P still takes 8 s.
- **It's slow when the list is wanted, too.** 30 properties of `{"type":"integer","minimum":1,"maximum":65535}`, for that target without `ranges`, took 138 s to give 11 MB. Those two million listed values get no note about `max_growth`, which is 100,000.

### For the owner to decide
1. **A note can name a check that the author never wrote.** `{"type":"object","dependentRequired":{"card":["address"]}}`, for a target with `types`, `properties`, `required` and `alternatives`, has the one note `$.card: false needs boolean_schemas`. That reads as "a card is forbidden", and doesn't mention the address. It's about a part of the substitute, and the residual is right. But someone who enforces the notes by hand would reject `{"card":1,"address":2}`. Should the note give the rule that was lost?
2. **Other formats for numbers are dropped, and the result is called exact,** as README.md says. For a target with `types` and `ranges`, `{"type":"integer","format":"uint"}` gives `{"type":"integer"}` with no note, so -1 passes. `{"type":"number","format":"float"}` lets 1e300 pass. Should those get a note?
3. **Some large schemas are slow with the default limits,** as README.md warns.
   - An `anyOf` of 20,000 constants and `{"type":"string","pattern":"^x"}` takes 33 s, for a target with `types`, `enums`, `properties` and `items`.
   - Four levels of choices between about 20 definitions each, 32 KB, take 30 s for a target that has no choices or references. With `max_growth: 1000` that's 0.5 s.
   - One object with 20,000 required properties, each with a `maxLength` that the target lacks, takes 14 s, and 40,000 take 51 s. It has no choice in it, and README.md doesn't name this shape.
