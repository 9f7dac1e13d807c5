// Finishes a constraint that will be written as one schema. That has to wait until all of its parts
// are fitted, since what can be done about one depends on the others.

part of fit

// The substitutes for several parts may have to be merged in their turn, and so may any that are
// found for the result. What still clashes after that is left over.
const max_refits = 2

// Fits a document's root, or one of its definitions.
pub fn Fitter.fit_body(self, whole: Constraint, edit budget: Budget) -> Split {
  claim @is_fit(result, whole) and is_writable(@target, result.kept)

  @fit_schema(@without_idle_ranges(whole, Position {}, edit budget), Position {}, edit budget)
}

// Fits a constraint that has a schema to itself.
fn Fitter.fit_schema(self, whole: Constraint, position: Position, edit budget: Budget) -> Split {
  claim @is_fit(result, whole) and is_writable(@target, result.kept)

  @as_schema(@fit_unless_false(whole, position, edit budget))
}

// The same, except that the kept half may be false, for a caller that may not have to write that.
fn Fitter.fit_unless_false(
  self,
  whole: Constraint,
  position: Position,
  edit budget: Budget,
) -> Split {
  claim @is_fit(result, whole) and is_writable_within(@target, result.kept)

  elsewhere = replace(edit budget.most_unrolled, 0)
  split = @finished(@fit(whole, position, edit budget), position, edit budget)
  budget.most_unrolled = max(budget.most_unrolled, elsewhere)
  split
}

fn Fitter.finished(self, take split: Split, position: Position, edit budget: Budget) -> Split {
  proved require @is_allowed(split.kept)
  claim @is_allowed(result.kept) and is_writable_within(@target, result.kept)
  claim every whole: Constraint {
    if @is_split_of(old split, whole) { @is_split_of(result, whole) }
  }

  for _ in 0..max_refits {
    invariant @is_allowed(split.kept)
    invariant every whole: Constraint {
      if @is_split_of(old split, whole) { @is_split_of(split, whole) }
    }

    if can_write_within(@target, split.kept) { return split }

    again = @fit(split.kept, position.after(budget), edit budget)
    if again.kept == split.kept { break }
    split = split.then(again)
  }

  combined = @combined(split.kept, position.after(budget), edit budget)
  split.then(combined.then(@settled(@without_false_parts(combined.kept))))
}

// A kept half doesn't show where recursion was unrolled in it. If fitting it again started the
// count over, each level could unroll the ones below it further.
fn Position.after(self, budget: Budget) -> Position {
  Position { ..self, unrolled: budget.most_unrolled }
}

// Keeps each part that can be written beside the ones before it, and leaves over those of the
// others that say more.
fn Fitter.settled(self, whole: Constraint) -> Split {
  claim @is_fit(result, whole) and is_writable_within(@target, result.kept)

  var room = Room(), written = List<Constraint>(), unwritten = List<Constraint>()
  parts = conjuncts(whole)
  for at, part in parts {
    invariant every each in written { @is_allowed(each) and is_writable_within(@target, each) }
    invariant @has(:conjunctions)
      or (can_share(written) and every each in written { room.has(each) })
    invariant every context: Context, value: Value {
      ((every each in written { holds(context, each, value) })
          and every each in unwritten { holds(context, each, value) })
        == every done in parts[..at] { holds(context, done, value) }
    }

    if @takes(part) and (@has(:conjunctions) or room.admit(part)) {
      written.push(part)
    } else {
      unwritten.push(part)
    }
  }

  kept = all_of(written)
  unwritten.retain(part => not @reasoner.implies(kept, part))
  Split { kept, rest: all_of(unwritten), losses: unwritten.map(part => @loss_of_unwritten(part)) }
}

fn Fitter.loss_of_unwritten(self, part: Constraint) -> Loss {
  claim every context: Context, value: Value {
    holds(context, part, value) or fails_at(context, result.path, result.constraint, value)
  }

  if part is :inside(place, inner) and inner.is_nothing() and not @takes(part) {
    Loss { ..Loss.here(inner, :missing(:boolean_schemas)), path: [place] }
  } else {
    Loss.here(part, :missing(:conjunctions))
  }
}

// Several rules may each have been spelled as a `not`, say, and only `alternatives` could combine
// those. Here the later ones can still be loosened, and noted, as the rules that they were.
fn Fitter.without_rival_spellings(
  self,
  parts: [Constraint],
  take splits: List<Split>,
) -> List<Split> {
  proved require splits.size == parts.size
  proved require every at in 0..parts.size { @is_fit(splits[at], parts[at]) }
  claim result.size == parts.size
  claim every at in 0..parts.size { @is_fit(result[at], parts[at]) }

  if @has(:conjunctions) or @has(:alternatives) { return splits }

  var taken = Set<Slot>()
  for at, part in parts {
    slot = slot_of(splits[at].kept)
    if not logic_slots.has(slot) { continue }

    if taken.has(slot) and part is :rule(_) {
      guessed = guesses.outline(@reasoner, part).filter(guess => @takes(guess))
      kept = @pruned(all_of(@consequences(part, guessed, [])))
      splits[at] = Split { ..Split.left_over(part, :missing(:conjunctions)), kept }
    }

    taken.add(slot)
  }

  splits
}
