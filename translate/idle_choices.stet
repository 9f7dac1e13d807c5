// Drops the loosened choices that a value's types and required names already settle. Such a choice
// is idle: it checks nothing, and copying it into others would double them.

part of fit

// Returns `kept`, which joins the kept halves of these splits, without their idle choices.
fn Fitter.all_but_idle_choices(self, take kept: Constraint, splits: [Split]) -> Constraint {
  proved require @is_allowed(kept) and every context: Context, value: Value {
    holds(context, kept, value) == every split in splits { holds(context, split.kept, value) }
  }

  claim @is_allowed(result) and @is_same(result, old kept)

  if splits.all(split => split.is_exact()) { return kept }

  asked = asked_by(kept)
  is_affected = splits.map(split => not split.is_exact() and @has_idle_choice(split.kept, asked))
  if not is_affected.has(true) { return kept }

  var halves = List<Constraint>()
  for at, split in splits {
    invariant halves.size == at
      and every done in 0..at { @is_same_given(asked, halves[done], splits[done].kept) }

    halves.push(if is_affected[at] { @without_idle_choices(split.kept, asked) } else { split.kept })
  }

  // What was asked has to stay, since it now stands in for those choices.
  shorter = all_of(halves)
  if @allows(shorter) and @reasoner.implies(shorter, asked) { shorter } else { kept }
}

// Returns the types and the required names in `whole`, and the references that may have more.
fn asked_by(whole: Constraint) -> Constraint {
  claim every context: Context, value: Value {
    if holds(context, whole, value) { holds(context, result, value) }
  }

  :all_of(
    conjuncts(whole).filter(part => is_basic(part) or part is :reference(_)).map(part => part)
  )
}

// allow(may-not-terminate): it walks a tree.
fn Fitter.has_idle_choice(self, whole: Constraint, asked: Constraint) -> Bool {
  @is_idle_choice(whole, asked)
    or (whole is not :inside(_, _) and whole.parts().any(part => @has_idle_choice(part, asked)))
}

fn Fitter.is_idle_choice(self, whole: Constraint, asked: Constraint) -> Bool {
  claim if result { @reasoner.entails(asked, whole, true) }

  branches_of(whole)
      .any(branch => conjuncts(branch).all(is_basic) and @reasoner.implies(asked, branch))
    and @reasoner.implies(asked, whole)
}

// The two agree on any value that passes `asked`.
spec fn Fitter.is_same_given(self, asked: Constraint, one: Constraint, other: Constraint) -> Bool {
  every context: Context, value: Value {
    if extends(context, @reasoner.definitions) and holds(context, asked, value) {
      holds(context, one, value) == holds(context, other, value)
    }
  }
}

// allow(may-not-terminate): it walks a tree.
fn Fitter.without_idle_choices(self, whole: Constraint, asked: Constraint) -> Constraint {
  claim @is_same_given(asked, result, whole)

  shorter: Constraint = match whole {
    :rule(_) | :text(_) | :inside(_, _) | :reference(_) => whole
    :all_of(parts) => all_of(@each_without_idle_choices(parts, asked))
    :any_of(branches) => :any_of(@each_without_idle_choices(branches, asked))
    :one_of(branches) => :one_of(@each_without_idle_choices(branches, asked))
    :negation(inner) => negation(@without_idle_choices(inner, asked))
    :conditional(test, yes, no) =>
      conditional(test, @without_idle_choices(yes, asked), @without_idle_choices(no, asked))
  }

  if @is_idle_choice(shorter, asked) { anything() } else { shorter }
}

fn Fitter.each_without_idle_choices(
  self,
  parts: [Constraint],
  asked: Constraint,
) -> List<Constraint> {
  claim result.size == parts.size
  claim every at in 0..parts.size { @is_same_given(asked, result[at], parts[at]) }

  parts.map(part => @without_idle_choices(part, asked))
}

fn is_basic(part: Constraint) -> Bool { part is :rule(:types(_) | :required(_)) }

// Returns the branches of a choice, in any of the ways that `choice` spells one.
fn branches_of(whole: Constraint) -> List<read Constraint> {
  if denied_by(whole) is some(:all_of(denials)) { return denials.filter_map(denied_by) }

  if whole is :any_of(_) | :one_of(_) { whole.parts() } else { [] }
}

fn denied_by(whole: Constraint) -> read Constraint? {
  match whole {
    :negation(inner)
      | :conditional(inner, :any_of([]), :all_of([]))
      | :one_of([inner, :all_of([])]) => inner
    else => none
  }
}
