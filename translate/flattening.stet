// Loosens a choice for a target that has no way to make one. A choice between kinds of object
// becomes one object, in which each property may be whatever any branch allows.

part of fit

fn Fitter.flattened(self, whole: Constraint, position: Position, edit budget: Budget) -> Split {
  claim @is_fit(result, whole)

  losses = [Loss.here(whole, :missing(:alternatives))]
  if not whole.direct_references().is_empty() {
    return @restated(@fit_inlined(whole, losses, position, edit budget), whole, losses)
  }

  outline = @loosened(whole, losses, edit budget)
  if outline.is_exact() { return outline }

  var kept: List<Constraint> = [outline.kept]
  for place in guesses.places(whole) {
    invariant every each in kept { @is_allowed(each) and @reasoner.entails(whole, each, true) }

    if missing_at(@target, place) is not none { continue }

    inner = projected(whole, place)
    if inner.is_anything() or not budget.spend(inner.size(), position) { continue }
    kept.push(inside(place, @fit_unless_false(inner, position.deeper(), edit budget).kept))
  }

  @restated(Split { kept: all_of(kept), rest: whole, losses: outline.losses }, whole, [])
}

// Returns a constraint that whatever is at this place must pass, if the value passes `whole`.
// allow(may-not-terminate): it walks a tree.
fn projected(whole: Constraint, place: Place) -> Constraint {
  claim is_projection(result, whole, place)

  match whole {
    :rule(rule) if verdict_by_kind(rule, place.kind()) == false => nothing()
    :inside(other, inner) if includes(other, place) => inner
    :all_of(parts) => {
      var found = List<Constraint>()
      for part in parts { found.push(projected(part, place)) }

      all_of(found)
    }
    :any_of(branches) | :one_of(branches) => {
      var found = List<Constraint>()
      for done, branch in branches {
        invariant found.size == done
          and every at in 0..done { is_projection(found[at], branches[at], place) }

        inner = projected(branch, place)
        if inner.is_anything() { return inner }
        found.push(inner)
      }

      // Branches often say the same of a place. If that's a reference to the choice itself, keeping
      // each copy would multiply the branches at every level that's inlined.
      any_of(Set.of(found).keys())
    }
    else => anything()
  }
}

spec fn is_projection(inner: Constraint, whole: Constraint, place: Place) -> Bool {
  every context: Context, value: Value {
    if holds(context, whole, value) {
      every child in found_at(context.matcher, place, value) { holds(context, inner, child) }
    }
  }
}

fn includes(wide: Place, narrow: Place) -> Bool {
  claim if result {
    every context: Context, value: Value {
      every child in found_at(context.matcher, narrow, value) {
        found_at(context.matcher, wide, value).has(child)
      }
    }
  }

  wide == narrow
    or (wide is :other_properties(names, []) and narrow is :property(name) and not names.has(name))
}
