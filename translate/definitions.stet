// Fits a document's definitions, for a target that can refer to them.
//
// Fitting treats a reference as exact, though in the target it leads to the definition's kept half.
// That is safe as long as a loosened definition is never negated, and the residual makes up for it.

part linking

import ../model/combine { all_of, conditional, inside }
import ../model/constraint { Constraint, anything, height, is_monotone, rank, refers_within }
import ../model/document { Document, is_complete }
import ../model/meaning { Context, extends, found_at, holds, is_ordered }
import ../model/shape { is_writable }
import ../model/target { Target, is_supported }
import ../model/value { Value, weight }
import ./fit { Budget, FieldRestorer, Setup }
import ./split { Loss, Split, divides, has_kept_halves, is_sound, is_unchanged, reports }

// A definition is exact if its own split is, and so is every definition that it leads to.
pub data Fitted { splits: List<Split>, is_exact: List<Bool> }

// Each definition has a split that's fit, and negates only the ones that are exact.
pub spec fn Fitted.is_fit(self, setup: Setup) -> Bool {
  @splits.size == setup.definitions().size
    and is_closed(@splits, @is_exact)
    and every index, split in @splits {
      is_fit_definition(setup.target, setup.definitions(), index, split)
        and is_monotone(split.kept, @is_exact)
    }
}

// The target can take the kept half of the definition at `index`, and nothing of it is lost, or
// weakened silently.
pub spec fn is_fit_definition(
  target: Target,
  bodies: [Constraint],
  index: Size,
  split: Split,
) -> Bool {
  index < bodies.size
    and is_supported(
      target,
      if target.features.has(:recursion) { bodies.size } else { index },
      split.kept,
    )
    and is_writable(target, split.kept)
    and every context: Context, value: Value {
      if extends(context, bodies) {
        divides(split, bodies[index], context, value)
          and reports(split, bodies[index], context, value)
      }
    }
}

pub fn fit_definitions(setup: Setup, edit budget: Budget) -> Fitted {
  claim result.is_fit(setup)

  target = setup.target
  bodies = setup.definitions()
  if not target.features.has(:references) {
    return Fitted {
      splits: bodies.map(body => Split {
        kept: anything(),
        rest: body,
        losses: [Loss.here(body, :missing(:references))],
      }),
      is_exact: List.filled(bodies.size, false),
    }
  }

  // Suppose at first that all are exact, and fit again any that negates one that turns out not to
  // be.
  var may_negate = List.filled(bodies.size, true)
  var splits = List<Split>()
  for index in 0..bodies.size {
    invariant splits.size == index
      and every at, split in splits { is_fit_definition(target, bodies, at, split) }

    splits.push(fit_definition(setup, index, may_negate, edit budget))
  }

  // allow(may-not-terminate): a split only goes stale again if `may_negate` has lost a definition.
  loop {
    invariant splits.size == bodies.size
      and every at, split in splits { is_fit_definition(target, bodies, at, split) }

    is_exact = exact_definitions(splits)
    if splits.all(split => split.kept.negates_only(is_exact)) { return Fitted { splits, is_exact } }

    for index, is_so in is_exact { may_negate[index] = may_negate[index] and is_so }
    for index in 0..bodies.size {
      if splits[index].kept.negates_only(is_exact) { continue }
      splits[index] = fit_definition(setup, index, may_negate, edit budget)
    }
  }
}

fn fit_definition(setup: Setup, index: Size, may_negate: [Bool], edit budget: Budget) -> Split {
  claim is_fit_definition(setup.target, setup.definitions(), index, result)

  setup.fitter(index, may_negate).fit_body(setup.definitions()[index], edit budget)
}

// Returns the restorer for the definition at `index`, or for the root after the last one.
pub fn Fitted.restorer(self, setup: Setup, original: Document, index: Size) -> FieldRestorer {
  FieldRestorer {
    fitter: setup.fitter(index, @is_exact),
    originals: original.definitions,
    splits: @splits,
  }
}

// Restores each definition's fields in its kept half.
pub fn definitions_with_fields(
  setup: Setup,
  fitted: Fitted,
  original: Document,
  edit budget: Budget,
) -> Fitted {
  proved require fitted.is_fit(setup)
  claim result.is_fit(setup) and result.is_exact == fitted.is_exact
  claim every index, split in result.splits {
    is_unchanged(fitted.splits, split.kept, fitted.splits[index].kept)
  }

  if not setup.target.features.has(:references) { return fitted }

  var splits = fitted.splits
  for index, split in fitted.splits {
    restorer = fitted.restorer(setup, original, index)
    restored = restorer.with_fields(split, original.definitions[index], edit budget)
    if not fitted.is_exact[index]
        or (restored.is_exact() and restored.kept.refers_only_to(fitted.is_exact)) {
      splits[index] = restored
    }
  }

  Fitted { splits, is_exact: fitted.is_exact }
}

fn exact_definitions(splits: [Split]) -> List<Bool> {
  claim is_closed(splits, result)

  var is_exact = splits.map(split => split.is_exact())

  // allow(may-not-terminate): each pass but the last clears a mark.
  loop {
    invariant is_exact.size == splits.size and every at in 0..splits.size {
      if is_exact[at] { splits[at].is_exact() }
    }

    var is_settled = true
    for index, split in splits {
      invariant if is_settled {
        every at in 0..index {
          if is_exact[at] { refers_within(splits[at].kept, is_exact) }
        }
      }

      if is_exact[index] and not split.kept.refers_only_to(is_exact) {
        is_exact[index] = false
        is_settled = false
      }
    }

    if is_settled { return is_exact }
  }
}

// While the kept half is only a reference, puts that definition's kept half in its place, and takes
// on its losses. At most one definition is copied, so no limit is asked.
pub fn without_lone_reference(take root: Split, splits: [Split]) -> Split {
  claim result.kept.lone_reference() is none
  claim result.kept == (old root).kept or any each in splits { result.kept == each.kept }

  // The target schema accepts what it did.
  claim every weak: Context, value: Value {
    if has_kept_halves(weak, splits) {
      holds(weak, result.kept, value) == holds(weak, (old root).kept, value)
    }
  }

  // The losses still account for what it lets through.
  claim every own: Context, whole: Constraint, value: Value {
    if is_sound(old root, whole, own, value) and are_sound(splits, own, value) {
      is_sound(result, whole, own, value)
    }
  }

  var split = root

  // allow(may-not-terminate): a definition that's only a reference leads to an earlier one.
  while split.kept.lone_reference() is some(index) { split = split.then(splits[index]) }

  split
}

pub spec fn are_sound(splits: [Split], own: Context, value: Value) -> Bool {
  every index, split in splits { is_sound(split, :reference(index), own, value) }
}

// Returns all that the residual has to check for a split.
pub fn residual_of(split: Split, is_exact: [Bool]) -> Constraint {
  claim every full: Context, value: Value {
    if has_leftovers(full, is_exact) {
      holds(full, result, value)
        == (holds(full, split.rest, value) and fills_gap(full, is_exact, split.kept, value))
    }
  }

  all_of([split.rest, gap(split.kept, is_exact)])
}

// Returns what the target misses of `kept` because definitions were loosened. In the residual, the
// original definitions come first, and then what's left over of each.
// allow(may-not-terminate): it walks a tree.
fn gap(kept: Constraint, is_exact: [Bool]) -> Constraint {
  claim every full: Context, value: Value {
    if has_leftovers(full, is_exact) {
      holds(full, result, value) == fills_gap(full, is_exact, kept, value)
    }
  }

  match kept {
    :rule(_) | :text(_) | :one_of(_) | :negation(_) => anything()
    :inside(place, inner) => inside(place, gap(inner, is_exact))
    :all_of(parts) => all_of(gaps(parts, is_exact))
    :any_of(_) => if kept.refers_only_to(is_exact) { anything() } else { kept }
    :conditional(test, yes, no) => conditional(test, gap(yes, is_exact), gap(no, is_exact))
    :reference(index) => if is_exact[index] {
      anything()
    } else {
      :reference(is_exact.size + index)
    }
  }
}

fn gaps(parts: [Constraint], is_exact: [Bool]) -> List<Constraint> {
  claim result.size == parts.size
  claim every full: Context, value: Value {
    if has_leftovers(full, is_exact) {
      every at in 0..parts.size {
        holds(full, result[at], value) == fills_gap(full, is_exact, parts[at], value)
      }
    }
  }

  parts.map(part => gap(part, is_exact))
}
