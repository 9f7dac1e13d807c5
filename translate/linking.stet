// Proves that the target and the residual fit together, once each has its own definitions.

part of definitions

// Every definition that's marked is exact, and refers only to others that are.
pub spec fn is_closed(splits: [Split], is_exact: [Bool]) -> Bool {
  splits.size == is_exact.size and every index in 0..splits.size {
    if is_exact[index] {
      splits[index].is_exact() and refers_within(splits[index].kept, is_exact)
    }
  }
}

pub spec fn has_leftovers(full: Context, is_exact: [Bool]) -> Bool {
  full.definitions.size == 2 * is_exact.size and is_ordered(full.definitions)
}

// What `gap` checks. The context is the residual's.
pub spec fn fills_gap(full: Context, is_exact: [Bool], kept: Constraint, value: Value) -> Bool {
  claim if refers_within(kept, is_exact) { result }

  match kept {
    :rule(_) | :text(_) | :one_of(_) | :negation(_) => true
    :inside(place, inner) => every child in found_at(full.matcher, place, value) {
      fills_gap(full, is_exact, inner, child)
    }
    :all_of(parts) => every part in parts { fills_gap(full, is_exact, part, value) }
    :any_of(_) => refers_within(kept, is_exact) or holds(full, kept, value)
    :conditional(test, yes, no) => if holds(full, test, value) {
      fills_gap(full, is_exact, yes, value)
    } else {
      fills_gap(full, is_exact, no, value)
    }
    :reference(index) => index < is_exact.size
      and (is_exact[index]
        or (is_exact.size + index < full.definitions.size
          and holds(full, full.definitions[is_exact.size + index], value)))
  }
}

// `weak` has each definition's kept half. `full` has the originals, and then their leftovers.
pub spec fn are_linked(weak: Context, full: Context, splits: [Split], is_exact: [Bool]) -> Bool {
  count = splits.size
  identical(weak.matcher, full.matcher)
    and weak.definitions.size == count
    and full.definitions.size == 2 * count
    and is_ordered(weak.definitions)
    and is_ordered(full.definitions)
    and is_closed(splits, is_exact)
    and every index in 0..count {
      weak.definitions[index] == splits[index].kept
        and is_monotone(splits[index].kept, is_exact)
        and every value: Value {
          divides(splits[index], full.definitions[index], full, value)
            and holds(full, full.definitions[count + index], value)
              == (holds(full, splits[index].rest, value)
                and fills_gap(full, is_exact, splits[index].kept, value))
        }
    }
}

// A kept constraint passes with the original definitions exactly when it passes with the loosened
// ones, and the gap is filled.
pub proof fn gap_is_exact(
  weak: Context,
  full: Context,
  splits: [Split],
  is_exact: [Bool],
  kept: Constraint,
  value: Value,
) {
  require are_linked(weak, full, splits, is_exact)
  require is_monotone(kept, is_exact) or refers_within(kept, is_exact)
  claim holds(full, kept, value)
    == (holds(weak, kept, value) and fills_gap(full, is_exact, kept, value))
  decreases (weight(value), rank(kept), height(kept))

  match kept {
    :rule(_) | :text(_) => {}
    :inside(place, inner) => {
      prove every child in found_at(full.matcher, place, value) {
        holds(full, inner, child)
          == (holds(weak, inner, child) and fills_gap(full, is_exact, inner, child))
      } by {
        gap_is_exact(weak, full, splits, is_exact, inner, child)
      }
    }
    :all_of(parts) | :any_of(parts) | :one_of(parts) => {
      prove every part in parts {
        holds(full, part, value)
          == (holds(weak, part, value) and fills_gap(full, is_exact, part, value))
      } by {
        gap_is_exact(weak, full, splits, is_exact, part, value)
      }
    }
    :negation(inner) => gap_is_exact(weak, full, splits, is_exact, inner, value)
    :conditional(test, yes, no) => {
      gap_is_exact(weak, full, splits, is_exact, test, value)
      gap_is_exact(weak, full, splits, is_exact, yes, value)
      gap_is_exact(weak, full, splits, is_exact, no, value)
    }
    :reference(index) => gap_is_exact(weak, full, splits, is_exact, splits[index].kept, value)
  }
}

// Adding definitions after a document's own doesn't change what its constraints mean.
pub proof fn more_change_nothing(
  own: Context,
  full: Context,
  constraint: Constraint,
  value: Value,
) {
  require identical(own.matcher, full.matcher) and extends(full, own.definitions)
  require is_complete(constraint, own.definitions)
  claim holds(full, constraint, value) == holds(own, constraint, value)
  decreases (weight(value), rank(constraint), height(constraint))

  match constraint {
    :rule(_) | :text(_) => {}
    :inside(place, inner) => {
      prove every child in found_at(full.matcher, place, value) {
        holds(full, inner, child) == holds(own, inner, child)
      } by {
        more_change_nothing(own, full, inner, child)
      }
    }
    :all_of(parts) | :any_of(parts) | :one_of(parts) => {
      prove every part in parts { holds(full, part, value) == holds(own, part, value) } by {
        more_change_nothing(own, full, part, value)
      }
    }
    :negation(inner) => more_change_nothing(own, full, inner, value)
    :conditional(test, yes, no) => {
      more_change_nothing(own, full, test, value)
      more_change_nothing(own, full, yes, value)
      more_change_nothing(own, full, no, value)
    }
    :reference(index) => more_change_nothing(own, full, own.definitions[index], value)
  }
}
