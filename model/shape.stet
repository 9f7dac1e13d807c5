// Whether a constraint can be written without `allOf` or `false`, for a target that lacks them.
// Unlike the other features, that depends on where each part stands, and not just on its keyword.

import ./constraint { Constraint }
import ./sharing { are_sharing, can_share }
import ./target { Target }

// It can be written as a schema of its own.
pub spec fn is_writable(target: Target, constraint: Constraint) -> Bool {
  (target.features.has(:boolean_schemas) or not constraint.is_nothing())
    and is_writable_within(target, constraint)
}

// The same, except that it may itself be false. What to do about that depends on what it's in.
pub spec fn is_writable_within(target: Target, constraint: Constraint) -> Bool {
  has_conjunctions = target.features.has(:conjunctions)
  if has_conjunctions and target.features.has(:boolean_schemas) { return true }
  if not has_conjunctions and constraint is :all_of(parts) and not can_share(parts) { return false }

  match constraint {
    :rule(_) | :text(_) | :reference(_) => true
    :inside(:other_properties(_, _), inner) => is_writable_within(target, inner)
    :inside(_, inner) | :negation(inner) => is_writable(target, inner)
    :one_of([]) => false  // It would be written as false.
    :all_of(parts) | :any_of(parts) | :one_of(parts) => every part in parts {
      is_writable(target, part)
    }
    :conditional(test, yes, no) =>
      is_writable(target, test) and is_writable(target, yes) and is_writable(target, no)
  }
}

pub fn can_write(target: Target, constraint: Constraint) -> Bool {
  claim if result { is_writable(target, constraint) }

  (target.features.has(:boolean_schemas) or not constraint.is_nothing())
    and can_write_within(target, constraint)
}

pub fn can_write_within(target: Target, constraint: Constraint) -> Bool {
  claim if result { is_writable_within(target, constraint) }
  claim result or constraint is not :rule(_) | :text(_)

  has_conjunctions = target.features.has(:conjunctions)
  if has_conjunctions and target.features.has(:boolean_schemas) { return true }
  if not has_conjunctions and constraint is :all_of(parts) and not are_sharing(parts) {
    return false
  }

  match constraint {
    :rule(_) | :text(_) | :reference(_) => true
    :inside(:other_properties(_, _), inner) => can_write_within(target, inner)
    :inside(_, inner) | :negation(inner) => can_write(target, inner)
    :one_of([]) => false
    :all_of(parts) | :any_of(parts) | :one_of(parts) => parts.all(part => can_write(target, part))
    :conditional(test, yes, no) =>
      can_write(target, test) and can_write(target, yes) and can_write(target, no)
  }
}
