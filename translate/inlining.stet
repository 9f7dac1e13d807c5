// Inlines a definition, which is to copy it to where its reference stands. `pay_to_inline` alone
// decides whether the target's limits allow that. Four jobs ask it, and these are their
// differences:
// - `fit_inlined` replaces references that the target can't take, and pays for all of them at once.
//   At a limit, the constraint that has them is left over.
// - `inlined_to_merge` replaces a reference that has constraints beside it. At a limit, just the
//   reference is left over.
// - `trimmed`, in integer_formats.stet, drops an idle range. It doesn't count levels of unrolling,
//   so it never asks for a recursive definition. At a limit, the reference stays.
// - fields.stet copies names, from a budget of its own. At a limit, the names go.
//
// Making room for a heading doesn't ask, since that copies one definition at most.

part of fit

// A Target's max_unrolling, max_nesting or max_growth.
type Limit = unrolling | nesting | growth

// Inlining these definitions takes a level of unrolling.
fn Fitter.unrolls(self, references: [Int]) -> Bool { references.any(index => @is_recursive[index]) }

// Pays for a copy of these definitions, or else returns the first limit that's in its way. Its size
// takes time to count, so that's only asked for last.
fn Fitter.pay_to_inline(
  self,
  references: [Int],
  size: fn() -> Int,
  position: Position,
  edit budget: Budget,
) -> Limit? {
  if @unrolls(references) and position.unrolled >= @target.max_unrolling { return :unrolling }
  if position.nesting > @target.max_nesting { return :nesting }

  if budget.spend(size(), position) { none } else { :growth }
}

// The same, for one definition. `body` is the form of it that would be copied.
fn Fitter.pay_for_definition(
  self,
  index: Size,
  body: Constraint,
  position: Position,
  edit budget: Budget,
) -> Limit? {
  @pay_to_inline([index], () => body.size(), position, edit budget)
}

// Inlines the definitions that `whole` refers to directly, and fits that. If recursion has been
// unrolled as far as it may be, `losses` say why it had to be.
fn Fitter.fit_inlined(
  self,
  whole: Constraint,
  losses: [Loss],
  position: Position,
  edit budget: Budget,
) -> Split {
  proved require gives_up(losses, whole)
  claim @is_fit(result, whole)

  references = whole.direct_references()
  limit = @pay_to_inline(
    references,
    () => whole.size() + references.sum(index => @reasoner.definitions[index].size()),
    position,
    edit budget,
  )

  match limit {
    some(:unrolling) => @loosened(whole, losses, edit budget)
    some(:nesting) => @left_over(whole, :too_deep, edit budget)
    some(:growth) => @left_over(whole, :too_large, edit budget)
    none => {
      unrolled = position.unrolled + if @unrolls(references) { 1 } else { 0 }
      deeper = Position { ..position.deeper(), unrolled }
      inlined = rewrite.inlined(@reasoner.definitions, whole)
      @fit(@without_idle_ranges(inlined, deeper, edit budget), deeper, edit budget)
    }
  }
}

fn Fitter.each_inlined_to_merge(
  self,
  parts: List<Constraint>,
  position: Position,
  edit budget: Budget,
) -> Split {
  claim @is_split_of(result, :all_of(parts))

  var splits = List<Split>()
  for done, part in parts {
    invariant splits.size == done and every at in 0..done { @is_split_of(splits[at], parts[at]) }

    splits.push(@inlined_to_merge(part, position, edit budget))
  }

  Split.all(splits)
}

// Replaces a reference that has constraints beside it with its definition, if the limits allow.
fn Fitter.inlined_to_merge(
  self,
  part: Constraint,
  position: Position,
  edit budget: Budget,
) -> Split {
  claim @is_split_of(result, part)

  :reference(index) = part else return Split.exact(part)
  body = @reasoner.definitions[index]
  limit = @pay_for_definition(index, body, position, edit budget) else return Split.exact(body)
  cause: Cause = match limit {
    :unrolling => :missing(if @allows(part) { :conjunctions } else { @lacking_for_reference() })
    :nesting => :too_deep
    :growth => :too_large
  }

  @left_over(part, cause, edit budget)
}
