// Substitutes for `false`. The writer needs no help to spell `true` as `{}`.

part of fit

fn Fitter.can_say_false(self) -> Bool { @has(:boolean_schemas) or @has(:negation) }

// Returns `{"not":{}}` in place of false, if the target needs that and can take it.
fn Fitter.false_spelled(self, take whole: Constraint) -> Constraint {
  claim @is_same(result, old whole)
  claim if @is_allowed(old whole) { @is_allowed(result) }

  if whole.is_nothing() and @has(:negation) and not @has(:boolean_schemas) {
    :negation(anything())
  } else {
    whole
  }
}

// Spells a kept half that's false, or else leaves it over.
fn Fitter.as_schema(self, take split: Split) -> Split {
  proved require is_writable_within(@target, split.kept)
  claim is_writable(@target, result.kept)
  claim every whole: Constraint {
    if @is_fit(old split, whole) { @is_fit(result, whole) }
  }

  if @has(:boolean_schemas) or not split.kept.is_nothing() { return split }

  if @has(:negation) { return Split.exact(:negation(anything())) }

  Split.left_over(nothing(), :missing(:boolean_schemas))
}

// Returns a oneOf. A false branch is spelled, or else left out.
fn Fitter.exactly_one(self, take branches: List<Constraint>) -> Constraint {
  claim @is_same(result, :one_of(old branches))

  if not @can_say_false() { return one_of(branches) }

  :one_of(branches.map(branch => @false_spelled(branch)))
}

// Returns a `maxItems` that stands in for a forbidden item.
fn Fitter.as_item_count(self, place: Place, inner: Constraint) -> Constraint? {
  claim if result is some(found) {
    @is_allowed(found) and @is_same(found, :inside(place, inner))
  }

  if not inner.is_nothing() or @has(:boolean_schemas) or not @has(:item_counts) { return none }

  :item(count) | :items_from(count) = place else return none
  :rule(:at_most(:items, count))
}

// Replaces as many as it can of the falses that are directly inside `whole`.
fn Fitter.without_false_parts(self, whole: Constraint) -> Constraint {
  claim @is_same(result, whole)

  if @has(:boolean_schemas) { return whole }

  all_of(without_forbidden_names(conjuncts(whole)).map(part => match part {
    :inside(place, inner) if place is not :other_properties(_, _) =>
      :inside(place, @false_spelled(inner))
    else => part
  }))
}

// A closed object forbids a property by not naming it. That isn't so if it has patterns, since the
// name may match one.
fn without_forbidden_names(parts: [read Constraint]) -> List<Constraint> {
  claim every context: Context, value: Value {
    (every part in result { holds(context, part, value) })
      == every part in parts { holds(context, part, value) }
  }

  closed = parts.find_where(part => part is :inside(:other_properties(_, []), :any_of([])))
    else return parts.map(part => part)

  var forbidden = Set<Text>()
  for part in parts {
    invariant every context: Context, value: Value {
      if every each in parts { holds(context, each, value) } { lacks(value, forbidden) }
    }

    if part is :inside(:property(name), :any_of([])) { forbidden.add(name) }
  }

  shorter = parts.map(part => without_names(part, forbidden))
  prove every context: Context, value: Value {
    if holds(context, shorter[closed], value) { lacks(value, forbidden) }
  }

  shorter
}

spec fn lacks(value: Value, names: Set<Text>) -> Bool {
  if value is :object(members) {
    every member in members { not names.has(member.name) }
  } else {
    true
  }
}

fn without_names(part: Constraint, forbidden: Set<Text>) -> Constraint {
  claim every context: Context, value: Value {
    if lacks(value, forbidden) {
      holds(context, result, value) == holds(context, part, value)
    } else if part is :inside(:other_properties(_, []), :any_of([])) {
      not holds(context, result, value)
    } else {
      true
    }
  }

  match part {
    :inside(:property(name), _) if forbidden.has(name) => anything()
    :inside(:other_properties(names, []), :any_of([])) => {
      allowed = names.filter(name => not forbidden.has(name))
      proof closed_has_only(names)
      proof closed_has_only(allowed)
      :inside(:other_properties(allowed, []), nothing())
    }
    else => part
  }
}

proof fn closed_has_only(names: List<Text>) {
  claim every context: Context, value: Value {
    holds(context, :inside(:other_properties(names, []), :any_of([])), value)
      == if value is :object(members) {
        every member in members { names.has(member.name) }
      } else {
        true
      }
  }
}
