// Fits one constraint to a target: keeps what the target can check, and leaves the rest over.

import /model/combine { all_of, any_of, inside }
import /model/constraint { Constraint, Place, anything }
import /model/meaning { Context, holds }
import /model/target { Target, is_supported, missing_at, missing_for, supports }
import /model/value { Value }
import ./split { Cause, Loss, Split, divides, path_to }

pub data Fitter { target: Target }

// allow(may-not-terminate): it walks a tree.
pub fn Fitter.fit(self, whole: Constraint, path: Str) -> Split {
  claim is_supported(@target, 0, result.kept)
  claim every context: Context, value: Value { divides(result, whole, context, value) }

  if supports(@target, 0, whole) { return Split.exact(whole) }
  if missing_for(@target, whole) is some(feature) {
    return left_over(whole, :missing(feature), path)
  }

  match whole {
    :all_of(parts) => @fit_all(parts, path)
    :inside(place, inner) => @fit_inside(place, inner, path)
    :any_of(branches) => @fit_any(branches, path)
    :reference(_) => left_over(whole, :missing(:references), path)
    else => Split { kept: anything(), rest: whole, losses: @losses_in(whole, path) }
  }
}

fn Fitter.fit_each(self, parts: [Constraint], path: Str) -> List<Split> {
  claim result.size == parts.size
  claim every split in result { is_supported(@target, 0, split.kept) }
  claim every at, part in parts {
    every context: Context, value: Value { divides(result[at], part, context, value) }
  }

  parts.map(part => @fit(part, path))
}

fn Fitter.fit_all(self, parts: List<Constraint>, path: Str) -> Split {
  claim is_supported(@target, 0, result.kept)
  claim every context: Context, value: Value { divides(result, :all_of(parts), context, value) }

  splits = @fit_each(parts, path)
  Split {
    kept: all_of(splits.map(split => split.kept)),
    rest: all_of(splits.map(split => split.rest)),
    losses: splits.flat_map(split => split.losses),
  }
}

fn Fitter.fit_inside(self, place: Place, inner: Constraint, path: Str) -> Split {
  proved require missing_at(@target, place) is none
  claim is_supported(@target, 0, result.kept)
  claim every context: Context, value: Value {
    divides(result, :inside(place, inner), context, value)
  }

  Split { kept, rest, losses } = @fit(inner, path_to(path, place))
  Split { kept: inside(place, kept), rest: inside(place, rest), losses }
}

// Once a branch is loosened, the target can't tell which branch a value really meets. So the whole
// choice is left over.
fn Fitter.fit_any(self, branches: List<Constraint>, path: Str) -> Split {
  proved require @target.features.has(:alternatives)
  claim is_supported(@target, 0, result.kept)
  claim every context: Context, value: Value { divides(result, :any_of(branches), context, value) }

  splits = @fit_each(branches, path)
  kept = any_of(splits.map(split => split.kept))
  if splits.all(split => split.is_exact()) { return Split.exact(kept) }

  Split { kept, rest: :any_of(branches), losses: splits.flat_map(split => split.losses) }
}

fn Fitter.losses_in(self, whole: Constraint, path: Str) -> List<Loss> {
  whole.parts().flat_map(part => @fit(part, path).losses)
}

fn left_over(whole: Constraint, cause: Cause, path: Str) -> Split {
  Split { kept: anything(), rest: whole, losses: [Loss { path, constraint: whole, cause }] }
}
