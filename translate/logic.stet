// Fits negations and conditionals.

part of fit

// Loosening what's inside a negation would reject more values, so only an exact fit will do there.
// Failing that, the negation is moved inward, where less has to be given up.
fn Fitter.fit_negation(self, inner: Constraint, position: Position, edit budget: Budget) -> Split {
  claim @is_fit(result, :negation(inner))

  whole: Constraint = :negation(inner)
  opposite = rewrite.opposite(inner)
  var losses = @own_loss(whole)
  if @has(:negation) or (opposite is none and @can_deny()) {
    split = @fit_unless_false(inner, position, edit budget)
    if split.is_exact() and @spelled(negation(split.kept)) is some(kept) {
      return Split.exact(kept)
    }

    losses = obstacles(whole, split.losses)
  }

  if opposite is some(substitute) {
    return @fit_instead(whole, substitute, losses, position, edit budget)
  }

  if inner is :reference(_) { return @fit_inlined(whole, losses, position, edit budget) }

  @loosened(whole, losses, edit budget)
}

// The branches may be loosened in place, but only if the test is exact.
fn Fitter.fit_conditional(
  self,
  test: Constraint,
  yes: Constraint,
  no: Constraint,
  position: Position,
  edit budget: Budget,
) -> Split {
  claim @is_fit(result, :conditional(test, yes, no))

  whole: Constraint = :conditional(test, yes, no)
  var losses = @own_loss(whole)
  if @has(:conditionals) {
    // A choice has no need of a false branch.
    if (yes.is_nothing() or no.is_nothing()) and not @can_say_false() {
      choice = rewrite.conditional_as_choice(test, yes, no)
      split = @fit_instead(whole, choice, [], position, edit budget)
      if split.is_exact() { return split }
    }

    asked = @fit_schema(test, position, edit budget)
    if asked.is_exact() and asked.kept.refers_only_to(@may_negate) {
      if_yes = @fit_schema(yes, position, edit budget)
      if_no = @fit_schema(no, position, edit budget)
      return Split {
        kept: conditional(asked.kept, if_yes.kept, if_no.kept),
        rest: conditional(test, if_yes.rest, if_no.rest),
        losses: if_yes.losses + if_no.losses,
      }
    }

    losses = obstacles(whole, asked.losses)
  }

  @fit_instead(whole, rewrite.conditional_as_choice(test, yes, no), losses, position, edit budget)
}

// Fits a substitute for `whole`. `losses` say why `whole` couldn't be kept as it was.
fn Fitter.fit_instead(
  self,
  whole: Constraint,
  substitute: Constraint,
  losses: [Loss],
  position: Position,
  edit budget: Budget,
) -> Split {
  proved require @is_same(substitute, whole)
  proved require losses.is_empty() or gives_up(losses, whole)
  claim @is_fit(result, whole)

  if not budget.spend(substitute.size(), position) {
    return @left_over(whole, :too_large, edit budget)
  }

  split = @fit(substitute, position.deeper(), edit budget)
  @restated(split, whole, losses)
}

// Words the split of a substitute in terms of `whole`, which is what the schema's author wrote.
fn Fitter.restated(self, take split: Split, whole: Constraint, losses: [Loss]) -> Split {
  proved require @is_fit(split, whole)
  proved require losses.is_empty() or gives_up(losses, whole)
  claim @is_fit(result, whole)

  if split.is_exact() { return split }
  if @reasoner.implies(split.kept, whole) { return Split.exact(split.kept) }

  if whole.size() <= split.rest.size() { split.rest = whole }
  if not losses.is_empty() and split.losses.any(is_about_logic) {
    split.losses = union(losses, split.losses.filter(loss => not is_about_logic(loss)))
  }

  split
}

// The two often share losses, and keeping both copies would double them at each level of nesting.
fn union(first: [Loss], second: [Loss]) -> List<Loss> {
  claim every loss in first { result.has(loss) }

  Set.of(first + second).keys()
}

fn is_about_logic(loss: Loss) -> Bool {
  loss.cause is :missing(:alternatives | :negation | :conditionals)
}

// Returns a loss for `whole` if the target lacks its keyword.
fn Fitter.own_loss(self, whole: Constraint) -> List<Loss> {
  claim if missing_for(@target, whole) is not none { gives_up(result, whole) }

  feature = missing_for(@target, whole) else return []
  [Loss.here(whole, :missing(feature))]
}

// Says why a keyword that needs its parts to be exact couldn't be kept. If they lost nothing
// themselves, one of them refers to a definition that did. The keyword gets a loss of its own,
// since giving it up can let through a value that passes every check that its parts lost.
fn obstacles(whole: Constraint, take losses: List<Loss>) -> List<Loss> {
  claim gives_up(result, whole)

  cause: Cause = losses.first()?.cause else :loosened_definition
  losses.push(Loss.here(whole, cause))
  losses
}
