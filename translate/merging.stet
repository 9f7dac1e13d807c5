// Merges the constraints on one value, for a target that has no allOf to hold them apart.

part of fit

// Merging comes first, since the result may have a substitute where its parts have none.
fn Fitter.fit_merged(self, whole: Constraint, position: Position, edit budget: Budget) -> Split {
  claim @is_fit(result, whole)

  @fit_all(parts_of(@merged(whole)), position, edit budget)
}

fn parts_of(whole: Constraint) -> List<Constraint> {
  claim every context: Context, value: Value {
    holds(context, whole, value) == every part in result { holds(context, part, value) }
  }

  conjuncts(whole).map(part => part)
}

// Adds each part to the first one in its slot, where one keyword can say both.
fn Fitter.merged(self, whole: Constraint) -> Constraint {
  claim @is_same(result, whole)

  var merged = List<Constraint>(), positions = Map<Slot, Size>()
  for part in conjuncts(whole) {
    if @is_worth_merging(part) {
      first = positions.get_or_insert(slot_of(part), merged.size)
      if first < merged.size and absorb(edit merged[first], part) { continue }
    }

    merged.push(part)
  }

  all_of(merged)
}

// What will be left over anyway stays as it was written, for its note. But fewer types or values
// may have a substitute.
fn Fitter.is_worth_merging(self, part: Constraint) -> Bool {
  match part {
    :rule(:types(_) | :values(_)) => true
    :rule(_) => @spelled(part) is not none
    else => false
  }
}

// Makes `first` say what both do, or else returns false.
fn absorb(edit first: Constraint, second: Constraint) -> Bool {
  claim every context: Context, value: Value {
    holds(context, first, value)
      == (holds(context, old first, value) and (not result or holds(context, second, value)))
  }

  if first == second { return true }

  (:rule(one), :rule(other)) = (first, second) else return false
  both = rule_logic.both(one, other) else return false
  first = if both is :types([]) | :values([]) { nothing() } else { :rule(both) }
  true
}
