// Substitutes for `false`. The writer needs no help to spell `true` as `{}`.

part of fit

fn Fitter.can_say_false(self) -> Bool { @has(:boolean_schemas) or @has(:negation) }

// Returns `{"not":{}}` in place of false, if the target needs that and can take it.
fn Fitter.false_spelled(self, take whole: Constraint) -> Constraint {
  claim @is_same(result, old whole)

  if whole.is_nothing() and @has(:negation) and not @has(:boolean_schemas) {
    :negation(anything())
  } else {
    whole
  }
}

// Spells a kept half that's false, or else leaves it over.
fn Fitter.as_schema(self, take split: Split) -> Split {
  if @has(:boolean_schemas) or split.kept is not :any_of([]) | :one_of([]) { return split }

  if @has(:negation) { return Split.exact(:negation(anything())) }

  Split.left_over(nothing(), :missing(:boolean_schemas))
}

// Returns a `maxItems` that stands in for a forbidden item.
fn Fitter.as_item_count(self, place: Place, inner: Constraint) -> Constraint? {
  claim if result is some(found) {
    @is_allowed(found) and @is_same(found, :inside(place, inner))
  }

  if not inner.is_nothing() or @has(:boolean_schemas) or not @has(:item_counts) { return none }

  :item(count) | :items_from(count) = place else return none
  :rule(:at_most(:items, count))
}

// Replaces as many as it can of the falses that are directly inside `whole`.
fn Fitter.without_false_parts(self, whole: Constraint) -> Constraint {
  claim @is_same(result, whole)

  if @has(:boolean_schemas) { return whole }

  all_of(without_forbidden_names(conjuncts(whole)).map(part => match part {
    :inside(place, inner) if place is not :other_properties(_, _) =>
      :inside(place, @false_spelled(inner))
    else => part
  }))
}

// A closed object forbids a property by not naming it. That isn't so if it has patterns, since the
// name may match one.
fn without_forbidden_names(parts: [read Constraint]) -> List<Constraint> {
  var forbidden = Set<Text>()
  if parts.any(part => part is :inside(:other_properties(_, []), :any_of([]))) {
    for part in parts {
      if part is :inside(:property(name), :any_of([])) { forbidden.add(name) }
    }
  }

  parts.map(part => match part {
    :inside(:property(name), _) if forbidden.has(name) => anything()
    :inside(:other_properties(names, []), :any_of([])) =>
      :inside(:other_properties(names.filter(name => not forbidden.has(name)), []), nothing())
    else => part
  })
}
