// Fits a document's definitions, for a target that can refer to them.
//
// Fitting treats a reference as exact, though in the target it leads to the definition's kept half.
// That is safe as long as a loosened definition is never negated, and the residual makes up for it.

import /model/combine { all_of, conditional, inside }
import /model/constraint { Constraint, anything }
import /model/target { Target }
import ./fit { Budget, Fitter, Position }
import ./reasoner { Reasoner }
import ./split { Split }

// A definition is exact if its own split is, and so is every definition that it leads to.
pub data Fitted { splits: List<Split>, is_exact: List<Bool> }

// How many definitions the one at `index` may refer to. The root counts as coming last.
pub fn reference_limit(target: Target, index: Size, count: Size) -> Size {
  if not target.features.has(:references) { return 0 }

  if target.features.has(:recursion) { count } else { index }
}

pub fn fit_definitions(
  target: Target,
  reasoner: Reasoner,
  is_recursive: [Bool],
  edit budget: Budget,
) -> Fitted {
  bodies = reasoner.definitions
  if not target.features.has(:references) {
    return Fitted {
      splits: bodies.map(body => Split { kept: anything(), rest: body, losses: [] }),
      is_exact: List.filled(bodies.size, false),
    }
  }

  // Suppose at first that all are exact, and fit again any that negates one that turns out not to
  // be.
  var may_negate = List.filled(bodies.size, true)
  var splits = List<Split>()
  for index in 0..bodies.size {
    splits.push(fit_definition(target, reasoner, is_recursive, may_negate, index, edit budget))
  }

  // allow(may-not-terminate): a split only goes stale again if `may_negate` has lost a definition.
  loop {
    is_exact = exact_definitions(splits)
    if splits.all(split => split.kept.negates_only(is_exact)) { return Fitted { splits, is_exact } }

    for index, is_so in is_exact { may_negate[index] = may_negate[index] and is_so }
    for index in 0..bodies.size {
      if splits[index].kept.negates_only(is_exact) { continue }
      splits[index] = fit_definition(target, reasoner, is_recursive, may_negate, index, edit budget)
    }
  }
}

fn fit_definition(
  target: Target,
  reasoner: Reasoner,
  is_recursive: [Bool],
  may_negate: [Bool],
  index: Size,
  edit budget: Budget,
) -> Split {
  limit = reference_limit(target, index, reasoner.definitions.size)
  fitter = Fitter { target, reasoner, is_recursive, may_negate, reference_limit: limit }
  fitter.fit(reasoner.definitions[index], Position {}, edit budget)
}

fn exact_definitions(splits: [Split]) -> List<Bool> {
  var is_exact = splits.map(split => split.is_exact())

  // allow(may-not-terminate): each pass but the last clears a mark.
  loop {
    var is_settled = true
    for index, split in splits {
      if is_exact[index] and not split.kept.refers_only_to(is_exact) {
        is_exact[index] = false
        is_settled = false
      }
    }

    if is_settled { return is_exact }
  }
}

// Returns all that the residual has to check for a split.
pub fn residual_of(split: Split, is_exact: [Bool]) -> Constraint {
  all_of([split.rest, gap(split.kept, is_exact)])
}

// Returns what the target misses of `kept` because definitions were loosened. In the residual, the
// original definitions come first, and then what's left over of each.
// allow(may-not-terminate): it walks a tree.
fn gap(kept: Constraint, is_exact: [Bool]) -> Constraint {
  match kept {
    :rule(_) | :text(_) | :one_of(_) | :negation(_) => anything()
    :inside(place, inner) => inside(place, gap(inner, is_exact))
    :all_of(parts) => all_of(parts.map(part => gap(part, is_exact)))
    :any_of(_) => if kept.refers_only_to(is_exact) { anything() } else { kept }
    :conditional(test, yes, no) => conditional(test, gap(yes, is_exact), gap(no, is_exact))
    :reference(index) => if is_exact[index] {
      anything()
    } else {
      :reference(is_exact.size + index)
    }
  }
}
