import json

import ./constraint { anything, nothing }
import ./value { read }

fn has_prefix(check: TextCheck, text: Str) -> Bool {
  check is :pattern(prefix) and text.starts_with(prefix)
}

fn integer() -> Constraint { :rule(:types([:integer])) }

// The only definition is an integer, or an array of such things.
fn passes(constraint: Constraint, source: Str) -> Bool {
  nested: Constraint = :all_of([:rule(:types([:array])), :inside(:items_from(0), :reference(0))])
  context = Context {
    definitions: [:any_of([integer(), nested])],
    matcher: Matcher { matches: has_prefix },
  }

  context.accepts(constraint, read(json.parse(source).root()))
}

expect passes(anything(), "null") and not passes(nothing(), "null")
expect passes(:text(:pattern("a")), `"ab"`) and not passes(:text(:pattern("a")), `"b"`)
expect passes(:reference(0), "[1, [2, []]]") and not passes(:reference(0), "[1, [2, [null]]]")

test "exactly one alternative has to pass" {
  either: Constraint = :one_of([integer(), :rule(:types([:number]))])
  expect passes(either, "1.5") and not passes(either, "1") and not passes(either, "null")
}

test "a place that a value doesn't have is no obstacle" {
  place = each<Place>(:item(1), :items_from(1), :property("b"), :other_properties(["a"], []))
  expect passes(:inside(place, nothing()), each("[0]", `{"a": 0}`, "7"))
}

expect not passes(:inside(:items_from(1), integer()), "[null, 1, null]")
expect not passes(:inside(:other_properties(["a"], []), integer()), `{"a": 1, "b": null}`)
