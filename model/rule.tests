import json

import ./value { read }

fn passes(rule: Rule, source: Str) -> Bool { rule.accepts(read(json.parse(source).root())) }

expect passes(:types([:number]), "3") and passes(:types([:integer]), "3.0")
expect not passes(:types([:integer, :string]), "3.5")
expect passes(:at_most(:characters, 2), `"é😀"`) and not passes(:at_least(:characters, 3), `"é😀"`)
expect passes(:unique_items, "[1, true]") and not passes(:unique_items, "[1, 2, 1.0]")
expect passes(:required("a"), `{"a": null}`) and not passes(:required("a"), `{"b": 1}`)

test "only an exclusive bound rejects its own limit" {
  bound = Bound { side: each(Side.all), limit: :int(3), is_exclusive: each(false, true) }
  expect passes(:bound(bound), "3") == not bound.is_exclusive
  expect passes(:bound(bound), "3.001") == (bound.side == :lower)
}

test "a rule about one kind of value lets the others pass" {
  rules: List<Rule> = [:multiple_of(:int(2)), :at_least(:items, 1), :required("a")]
  expect rules.all(rule => passes(rule, `"text"`))
}
