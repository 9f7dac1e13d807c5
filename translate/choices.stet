// Fits anyOf and oneOf.

part of fit

fn Fitter.fit_any(
  self,
  branches: List<Constraint>,
  position: Position,
  edit budget: Budget,
) -> Split {
  claim @is_fit(result, :any_of(branches))

  whole: Constraint = :any_of(branches)
  if not @has(:alternatives) {
    if @listed(whole, edit budget) is some(kept) { return Split.exact(kept) }

    guess = guesses.one_schema_for(@reasoner, whole)
    if @agree(guess, whole) { return @fit_instead(whole, guess, [], position, edit budget) }

    if not @can_deny() { return @flattened(whole, position, edit budget) }
  }

  @joined(branches, @fit_branches(branches, position, edit budget), position, edit budget)
}

fn Fitter.fit_branches(
  self,
  branches: [Constraint],
  position: Position,
  edit budget: Budget,
) -> List<Split> {
  claim result.size == branches.size
  claim every at in 0..branches.size { @is_fit(result[at], branches[at]) }

  var splits = List<Split>()
  for branch in branches {
    splits.push(@fit_unless_false(branch, position, edit budget))
  }

  splits
}

// Once a branch is loosened, the target can't tell which branch a value really meets. So the whole
// choice is left over.
fn Fitter.joined(
  self,
  branches: List<Constraint>,
  splits: [Split],
  position: Position,
  edit budget: Budget,
) -> Split {
  proved require splits.size == branches.size
  proved require every at in 0..branches.size { @is_fit(splits[at], branches[at]) }
  claim @is_fit(result, :any_of(branches))

  whole: Constraint = :any_of(branches)
  choice = any_of(splits.map(split => split.kept))
  kept = if @reasoner.implies(anything(), choice) {
    anything()
  } else {
    @spelled(choice) else return @flattened(whole, position, edit budget)
  }

  if splits.all(split => split.is_exact()) { return Split.exact(kept) }

  Split { kept, rest: whole, losses: splits.flat_map(split => split.losses) }
}

// Loosened branches may overlap where the originals didn't, so a oneOf of them could reject a good
// value. It's fitted instead as an anyOf, and a rule that no two branches pass.
fn Fitter.fit_one(
  self,
  branches: List<Constraint>,
  position: Position,
  edit budget: Budget,
) -> Split {
  claim @is_fit(result, :one_of(branches))

  whole: Constraint = :one_of(branches)
  own_loss = @own_loss(whole)
  if not @has(:exclusive_alternatives) {
    if @listed(whole, edit budget) is some(kept) { return Split.exact(kept) }

    choice = @fit_any(branches, position, edit budget)
    return @made_exclusive(branches, choice, own_loss, position, edit budget)
  }

  splits = @fit_branches(branches, position, edit budget)
  kept = @exactly_one(splits.map(split => split.kept))
  if splits.all(split => split.is_exact()) and @allows(kept) {
    prove every at in 0..branches.size { @is_same(splits[at].kept, branches[at]) }
    prove @is_same(kept, whole)
    return Split.exact(kept)
  }

  choice = @joined(branches, splits, position, edit budget)
  losses = obstacles(whole, splits.flat_map(split => split.losses))
  @made_exclusive(branches, choice, losses, position, edit budget)
}

// Turns the split of an anyOf into that of a oneOf. `losses` say why the oneOf couldn't be kept.
fn Fitter.made_exclusive(
  self,
  branches: List<Constraint>,
  take choice: Split,
  losses: [Loss],
  position: Position,
  edit budget: Budget,
) -> Split {
  proved require @is_fit(choice, :any_of(branches))
  proved require gives_up(losses, :one_of(branches))
  claim @is_fit(result, :one_of(branches))

  whole: Constraint = :one_of(branches)
  overlap = rewrite.overlap(@reasoner, branches, budget.left)
  if overlap is some(found) and found.is_nothing() { return @restated(choice, whole, losses) }

  if choice.is_exact() and overlap is some(found) and budget.spend(found.size(), position) {
    apart = @fit(negation(found), position.deeper(), edit budget)
    if apart.is_exact() { return Split.exact(all_of([choice.kept, apart.kept])) }
  }

  is_stopped_by_size = overlap is none and choice.is_exact() and @can_deny()
  reasons = if is_stopped_by_size {
    [Loss.here(whole, :too_large)]
  } else {
    union(losses, choice.losses)
  }

  @restated(Split { kept: choice.kept, rest: whole, losses: reasons }, whole, losses)
}
