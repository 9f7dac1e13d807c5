// Merges the constraints on one value, for a target that has no allOf to hold them apart.

part of fit

// Merging comes first, since the result may have a substitute where its parts have none.
fn Fitter.fit_merged(self, whole: Constraint, position: Position, edit budget: Budget) -> Split {
  claim @is_fit(result, whole)

  var split = Split.exact(without_repeated_references(whole)), inner = position

  // allow(may-not-terminate): no reference leads back to itself directly.
  while split.kept is :all_of(parts) and parts.any(part => part is :reference(_)) {
    invariant @is_split_of(split, whole)

    // The definitions that are merged into one object count as one level of unrolling.
    at_outer_level = Position { ..inner, unrolled: position.unrolled }
    is_unrolled = parts.any(part => part is :reference(index) and @is_recursive[index])
    split = split.then(@each_inlined_to_merge(parts, at_outer_level, edit budget))
    split.kept = without_repeated_references(split.kept)
    inner = Position {
      nesting: inner.nesting + 1,
      depth: position.depth + 1,
      unrolled: if is_unrolled { position.unrolled + 1 } else { inner.unrolled },
    }
  }

  split = split.then(@widened(split.kept, inner, edit budget))
  merged = copied_conjuncts(@merged(split.kept))
  fitted = @fit_all(merged, inner, edit budget)
  if fitted.is_exact() or not merged.any(part => @needs_logic(part)) { return split.then(fitted) }

  split.then(@rejoined(fitted, inner, edit budget))
}

fn Fitter.needs_logic(self, part: Constraint) -> Bool {
  missing_for(@target, part)
    is some(:alternatives | :exclusive_alternatives | :negation | :conditionals)
}

// The substitute for a choice or a `not` is fitted apart from the other parts. If they leave only
// plain checks over, such as the two ends of a range, those may have a substitute together.
fn Fitter.rejoined(self, take split: Split, position: Position, edit budget: Budget) -> Split {
  claim every whole: Constraint {
    if @is_fit(old split, whole) { @is_fit(result, whole) }
  }

  if not conjuncts(split.rest).all(part => part is :rule(_) | :inside(_, _)) { return split }

  both: Constraint = :all_of([split.kept, split.rest])
  if not budget.spend(both.size(), position) { return split }

  again = @fit(both, position.after(budget).deeper(), edit budget)
  if again.is_exact() { again } else { split }
}

// Two models often share a base, or refer to one definition at the same place.
fn without_repeated_references(whole: Constraint) -> Constraint {
  claim every context: Context, value: Value {
    holds(context, result, value) == holds(context, whole, value)
  }

  var parts = List<Constraint>(), seen = Set<Size>()
  given = conjuncts(whole)
  for at, part in given {
    invariant every index in seen { parts.has(:reference(index)) }
    invariant every context: Context, value: Value {
      (every each in parts { holds(context, each, value) })
        == every done in given[..at] { holds(context, done, value) }
    }

    if part is :reference(index) {
      if seen.has(index) { continue }
      seen.add(index)
    }

    parts.push(part)
  }

  all_of(parts)
}

// Applies each `items` and `additionalProperties` to the places that only the other parts name.
fn Fitter.widened(self, whole: Constraint, position: Position, edit budget: Budget) -> Split {
  claim @is_split_of(result, whole)

  parts = conjuncts(whole)
  named = widening.named_in(parts.filter_map(part => @supported_place(part)))
  var splits = List<Split>()
  for done, part in parts {
    invariant splits.size == done and every at in 0..done { @is_split_of(splits[at], parts[at]) }

    splits.push(@widened_part(part, named, position, edit budget))
  }

  Split.all(splits)
}

fn Fitter.widened_part(
  self,
  part: Constraint,
  named: NamedPlaces,
  position: Position,
  edit budget: Budget,
) -> Split {
  claim @is_split_of(result, part)

  :inside(place, inner) = part else return Split.exact(part)
  if missing_at(@target, place) is not none { return Split.exact(part) }

  places = paid_spread(place, inner, named, position, edit budget)
    else return Split.left_over(part, :too_large)
  Split.exact(:all_of(places.map(each => Constraint.inside(each, inner))))
}

// Spreads a place, and pays for a copy of `inner` at each place that this adds. Returns none if
// that takes a copy that can't be paid for, or may not be made.
fn paid_spread(
  place: Place,
  inner: Constraint,
  named: NamedPlaces,
  position: Position,
  edit budget: Budget,
  may_copy: Bool = true,
) -> List<Place>? {
  claim if result is some(places) {
    every matcher: Matcher, value: Value, child: Value {
      found_at(matcher, place, value).has(child)
        == any each in places { found_at(matcher, each, value).has(child) }
    }
  }

  places = widening.spread(place, named)
  copies = places.size - 1
  is_paid = copies == 0 or (may_copy and budget.spend(copies * inner.size(), position))
  if is_paid { places } else { none }
}

// Adds each part to the first one in its slot, where one keyword can say both.
fn Fitter.merged(self, whole: Constraint) -> Constraint {
  claim @is_same(result, whole)

  var merged = List<Constraint>(), positions = Map<Slot, Size>()
  parts = conjuncts(whole)
  for at, part in parts {
    invariant every context: Context, value: Value {
      (every each in merged { holds(context, each, value) })
        == every done in parts[..at] { holds(context, done, value) }
    }

    if @is_worth_merging(part) {
      first = positions.get_or_insert(slot_of(part), merged.size)
      if first < merged.size and absorb(edit merged[first], part) { continue }
    }

    merged.push(part)
  }

  all_of(merged)
}

// What will be left over anyway stays as it was given, for its note. But fewer types or values
// may have a substitute.
fn Fitter.is_worth_merging(self, part: Constraint) -> Bool {
  match part {
    :rule(:types(_) | :values(_)) => true
    :rule(_) => @spelled(part) is not none
    else => @supported_place(part) is not none
  }
}

// Makes `first` say what both do, or else returns false.
fn absorb(edit first: Constraint, second: Constraint) -> Bool {
  claim every context: Context, value: Value {
    holds(context, first, value)
      == (holds(context, old first, value) and (not result or holds(context, second, value)))
  }

  if first == second { return true }

  if first is :inside(place, _) and second is :inside(same, _) and same == place {
    join(edit first, second)
    return true
  }

  (:rule(one), :rule(other)) = (first, second) else return false
  both = rule_logic.both(one, other) else return false
  first = if both is :types([]) | :values([]) { nothing() } else { :rule(both) }
  true
}

// Adds what `second` asks of a place to `first`, which has to be about the same place.
fn join(edit first: Constraint, take second: Constraint) {
  claim every context: Context, value: Value {
    holds(context, first, value)
      == (holds(context, old first, value) and holds(context, old second, value))
  }

  match take second {
    :inside(place, more) => if edit first is :inside(same, inner) and same == place {
      inner = all_of([replace(edit inner, anything()), more])
      return
    }
    else => {}
  }

  panic("they're on one place")
}
