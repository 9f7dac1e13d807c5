// Says a constraint with other keywords, where the target has everything that's inside it.

part of fit

// Returns a constraint that the target can take and that means the same, if one is at hand.
fn Fitter.spelled(self, whole: Constraint) -> Constraint? {
  claim if result is some(found) { @is_allowed(found) and @is_same(found, whole) }

  if @takes(whole) { return whole }

  respelled = match whole {
    :negation(inner) => @denial(inner)
    :any_of(branches) => @choice(branches)
    :rule(:types(types)) if types.size > 1 => @choice(one_for_each(types))
    :rule(_) => @denial(@without_false_parts(try rewrite.opposite(whole)))
    else => return none
  }

  if @takes(respelled) { respelled } else { none }
}

fn one_for_each(types: List<Type>) -> List<Constraint> {
  claim every context: Context, value: Value {
    (any branch in result { holds(context, branch, value) })
      == holds(context, :rule(:types(types)), value)
  }

  types.map(declared => Constraint.rule(:types([declared])))
}

// Any of three keywords can reject what a constraint accepts. With that, a choice can be made too.
fn Fitter.can_deny(self) -> Bool {
  @has(:negation) or @can_deny_with_if() or @has(:exclusive_alternatives)
}

fn Fitter.can_deny_with_if(self) -> Bool { @has(:conditionals) and @has(:boolean_schemas) }

fn Fitter.denial(self, take inner: Constraint) -> Constraint {
  claim every context: Context, value: Value {
    holds(context, result, value) == not holds(context, old inner, value)
  }

  if @has(:negation) or inner.is_anything() or inner.is_nothing() or inner is :negation(_) {
    return negation(inner)
  }

  if @can_deny_with_if() {
    :conditional(inner, nothing(), anything())
  } else {
    :one_of([inner, anything()])
  }
}

fn Fitter.choice(self, branches: List<Constraint>) -> Constraint {
  claim @is_same(result, :any_of(branches))

  if @has(:alternatives) { return :any_of(branches) }
  if @has(:exclusive_alternatives)
      and rewrite.overlap(@reasoner, branches, 0) is some(found)
      and found.is_nothing() {
    return :one_of(branches)
  }

  @denial(all_of(branches.map(branch => @denial(branch))))
}

// Returns an enum of just the values that pass, if there are few enough.
fn Fitter.listed(self, whole: Constraint, edit budget: Budget) -> Constraint? {
  claim if result is some(found) { @is_allowed(found) and @is_same(found, whole) }

  if not @pays_for_guesses(whole, edit budget) { return none }

  guess = try @listing(whole)
  if @allows(guess) and @reasoner.implies(guess, whole) { guess } else { none }
}

// A target that lacks enums can only use the news that no value passes.
fn Fitter.listing(self, whole: Constraint) -> Constraint? {
  claim if result is some(listed) { @reasoner.entails(whole, listed, true) }

  guesses.listing(@reasoner, whole, if @has(:enums) { @target.max_listed } else { 0 })
}

// Returns an enum of integers as a choice of ranges.
fn Fitter.as_ranges(self, whole: Constraint) -> Constraint? {
  claim if result is some(found) { @is_allowed(found) and @is_same(found, whole) }

  :rule(:values(values)) = whole else return none
  guess = guesses.runs(values)
  if @agree(guess, whole) { @spelled(guess) } else { none }
}

fn Fitter.agree(self, guess: Constraint, whole: Constraint) -> Bool {
  claim if result { @is_same(guess, whole) }

  @reasoner.implies(whole, guess) and @reasoner.implies(guess, whole)
}
