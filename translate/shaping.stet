// Finishes a constraint that will be written as one schema. That has to wait until all of its parts
// are fitted, since what can be done about one depends on the others.

part of fit

// Fits a constraint that has a schema to itself.
pub fn Fitter.fit_schema(
  self,
  whole: Constraint,
  position: Position,
  edit budget: Budget,
) -> Split {
  claim @is_fit(result, whole) and is_writable(@target, result.kept)

  @as_schema(@fit_unless_false(whole, position, edit budget))
}

// The same, except that the kept half may be false, for a caller that may not have to write that.
fn Fitter.fit_unless_false(
  self,
  whole: Constraint,
  position: Position,
  edit budget: Budget,
) -> Split {
  claim @is_fit(result, whole) and is_writable_within(@target, result.kept)

  split = @fit(whole, position, edit budget)
  if can_write_within(@target, split.kept) { return split }

  split.then(@settled(@without_false_parts(split.kept)))
}

// Keeps the parts that can be written, and leaves over those of the others that say more.
fn Fitter.settled(self, whole: Constraint) -> Split {
  claim @is_fit(result, whole) and is_writable_within(@target, result.kept)

  var written = List<Constraint>(), unwritten = List<Constraint>()
  for part in conjuncts(whole) {
    if @takes(part) { written.push(part) } else { unwritten.push(part) }
  }

  kept = all_of(written)
  unwritten.retain(part => not @reasoner.implies(kept, part))
  Split { kept, rest: all_of(unwritten), losses: unwritten.map(loss_of_unwritten) }
}

fn loss_of_unwritten(part: Constraint) -> Loss {
  cause: Cause = :missing(:boolean_schemas)
  :inside(place, inner) = part else return Loss.here(part, cause)
  Loss { ..Loss.here(inner, cause), path: [place] }
}
