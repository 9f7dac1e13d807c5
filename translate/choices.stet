// Fits anyOf and oneOf.

part of fit

fn Fitter.fit_any(
  self,
  branches: List<Constraint>,
  position: Position,
  edit budget: Budget,
) -> Split {
  claim @is_fit(result, :any_of(branches))

  whole: Constraint = :any_of(branches)
  if not @has(:alternatives) {
    if @listed(whole, edit budget) is some(kept) { return Split.exact(kept) }

    guess = guesses.one_schema_for(@reasoner, whole)
    if @agree(guess, whole) { return @fit_instead(whole, guess, [], position, edit budget) }

    if not @can_deny() { return @flattened(whole, position, edit budget) }
  }

  @joined(branches, @fit_branches(branches, position, edit budget), position, edit budget)
}

fn Fitter.fit_branches(
  self,
  branches: [Constraint],
  position: Position,
  edit budget: Budget,
) -> List<Split> {
  claim result.size == branches.size
  claim every at in 0..branches.size { @is_fit(result[at], branches[at]) }

  var splits = List<Split>()
  for branch in branches {
    splits.push(@fit_unless_false(branch, position, edit budget))
  }

  splits
}

// Once a branch is loosened, the target can't tell which branch a value really meets. So the whole
// choice is left over.
fn Fitter.joined(
  self,
  branches: List<Constraint>,
  splits: [Split],
  position: Position,
  edit budget: Budget,
) -> Split {
  proved require splits.size == branches.size
  proved require every at in 0..branches.size { @is_fit(splits[at], branches[at]) }
  claim @is_fit(result, :any_of(branches))

  whole: Constraint = :any_of(branches)
  choice = any_of(splits.map(split => split.kept))
  kept = if @reasoner.implies(anything(), choice) {
    anything()
  } else {
    @spelled(choice) else return @flattened(whole, position, edit budget)
  }

  if splits.all(split => split.is_exact()) { return Split.exact(kept) }

  Split { kept, rest: whole, losses: splits.flat_map(split => split.losses) }
}

// Loosened branches may overlap where the originals didn't, so a oneOf of them could reject a good
// value. It's fitted instead as an anyOf, and a rule that no two branches pass.
fn Fitter.fit_one(
  self,
  branches: List<Constraint>,
  position: Position,
  edit budget: Budget,
) -> Split {
  claim @is_fit(result, :one_of(branches))

  whole: Constraint = :one_of(branches)
  own_loss = @own_loss(whole)
  if not @has(:exclusive_alternatives) {
    if @listed(whole, edit budget) is some(kept) { return Split.exact(kept) }

    choice = @fit_any(branches, position, edit budget)
    return @made_exclusive(branches, choice, own_loss, position, edit budget)
  }

  splits = @fit_branches(branches, position, edit budget)
  kept = @exactly_one(splits.map(split => split.kept))
  if splits.all(split => split.is_exact()) and @allows(kept) {
    prove every at in 0..branches.size { @is_same(splits[at].kept, branches[at]) }
    prove @is_same(kept, whole)
    return Split.exact(kept)
  }

  choice = @joined(branches, splits, position, edit budget)
  losses = obstacles(whole, splits.flat_map(split => split.losses))
  @made_exclusive(branches, choice, losses, position, edit budget)
}

// Turns the split of an anyOf into that of a oneOf. `losses` say why the oneOf couldn't be kept.
fn Fitter.made_exclusive(
  self,
  branches: List<Constraint>,
  take choice: Split,
  losses: [Loss],
  position: Position,
  edit budget: Budget,
) -> Split {
  proved require @is_fit(choice, :any_of(branches))
  proved require gives_up(losses, :one_of(branches))
  claim @is_fit(result, :one_of(branches))

  whole: Constraint = :one_of(branches)
  overlap = rewrite.overlap(@reasoner, branches, budget.left)
  if overlap is some(found) and found.is_nothing() { return @restated(choice, whole, losses) }

  if choice.is_exact() and overlap is some(found) and budget.spend(found.size(), position) {
    apart = @fit(negation(found), position.deeper(), edit budget)
    if apart.is_exact() { return Split.exact(all_of([choice.kept, apart.kept])) }
  }

  is_stopped_by_size = overlap is none and choice.is_exact() and @can_deny()
  reasons = if is_stopped_by_size {
    [Loss.here(whole, :too_large)]
  } else {
    union(losses, choice.losses)
  }

  @restated(Split { kept: choice.kept, rest: whole, losses: reasons }, whole, losses)
}

// Leaves out the loosened choices that a value's types and required names already settle. Such a
// choice checks nothing, and copying it into others would double them. `kept` joins the kept
// halves.
fn Fitter.all_but_idle_choices(self, take kept: Constraint, splits: [Split]) -> Constraint {
  proved require @is_allowed(kept) and every context: Context, value: Value {
    holds(context, kept, value) == every split in splits { holds(context, split.kept, value) }
  }

  claim @is_allowed(result) and @is_same(result, old kept)

  if splits.all(split => split.is_exact()) { return kept }

  asked = asked_by(kept)
  is_affected = splits.map(split => not split.is_exact() and @has_idle_choice(split.kept, asked))
  if not is_affected.has(true) { return kept }

  var halves = List<Constraint>()
  for at, split in splits {
    invariant halves.size == at
      and every done in 0..at { @is_same_given(asked, halves[done], splits[done].kept) }

    halves.push(if is_affected[at] { @without_idle_choices(split.kept, asked) } else { split.kept })
  }

  // What was asked has to stay, since it now stands in for those choices.
  shorter = all_of(halves)
  if @allows(shorter) and @reasoner.implies(shorter, asked) { shorter } else { kept }
}

// Returns the types and the required names in `whole`, and the references that may have more.
fn asked_by(whole: Constraint) -> Constraint {
  claim every context: Context, value: Value {
    if holds(context, whole, value) { holds(context, result, value) }
  }

  :all_of(
    conjuncts(whole).filter(part => is_basic(part) or part is :reference(_)).map(part => part)
  )
}

// allow(may-not-terminate): it walks a tree.
fn Fitter.has_idle_choice(self, whole: Constraint, asked: Constraint) -> Bool {
  @is_idle_choice(whole, asked)
    or (whole is not :inside(_, _) and whole.parts().any(part => @has_idle_choice(part, asked)))
}

fn Fitter.is_idle_choice(self, whole: Constraint, asked: Constraint) -> Bool {
  claim if result { @reasoner.entails(asked, whole, true) }

  branches_of(whole)
      .any(branch => conjuncts(branch).all(is_basic) and @reasoner.implies(asked, branch))
    and @reasoner.implies(asked, whole)
}

// The two agree on any value that passes `asked`.
spec fn Fitter.is_same_given(self, asked: Constraint, one: Constraint, other: Constraint) -> Bool {
  every context: Context, value: Value {
    if extends(context, @reasoner.definitions) and holds(context, asked, value) {
      holds(context, one, value) == holds(context, other, value)
    }
  }
}

// allow(may-not-terminate): it walks a tree.
fn Fitter.without_idle_choices(self, whole: Constraint, asked: Constraint) -> Constraint {
  claim @is_same_given(asked, result, whole)

  shorter: Constraint = match whole {
    :rule(_) | :text(_) | :inside(_, _) | :reference(_) => whole
    :all_of(parts) => all_of(@each_without_idle_choices(parts, asked))
    :any_of(branches) => :any_of(@each_without_idle_choices(branches, asked))
    :one_of(branches) => :one_of(@each_without_idle_choices(branches, asked))
    :negation(inner) => negation(@without_idle_choices(inner, asked))
    :conditional(test, yes, no) =>
      conditional(test, @without_idle_choices(yes, asked), @without_idle_choices(no, asked))
  }

  if @is_idle_choice(shorter, asked) { anything() } else { shorter }
}

fn Fitter.each_without_idle_choices(
  self,
  parts: [Constraint],
  asked: Constraint,
) -> List<Constraint> {
  claim result.size == parts.size
  claim every at in 0..parts.size { @is_same_given(asked, result[at], parts[at]) }

  parts.map(part => @without_idle_choices(part, asked))
}

fn is_basic(part: Constraint) -> Bool { part is :rule(:types(_) | :required(_)) }

// Returns the branches of a choice, in any of the ways that `choice` spells one.
fn branches_of(whole: Constraint) -> List<read Constraint> {
  if denied_by(whole) is some(:all_of(denials)) { return denials.filter_map(denied_by) }

  if whole is :any_of(_) | :one_of(_) { whole.parts() } else { [] }
}

fn denied_by(whole: Constraint) -> read Constraint? {
  match whole {
    :negation(inner)
      | :conditional(inner, :any_of([]), :all_of([]))
      | :one_of([inner, :all_of([])]) => inner
    else => none
  }
}
