// Builds constraints from others, and leaves out the parts that say nothing.

import ./constraint { Constraint, Place, anything, has_text_check, is_monotone, nothing }
import ./meaning { Context, found_at, holds }
import ./shape { is_writable, is_writable_within }
import ./sharing { can_share }
import ./target { Target, is_supported }
import ./value { Value }

pub fn all_of(take parts: List<Constraint>) -> Constraint {
  claim every context: Context, value: Value {
    holds(context, result, value) == every part in old parts { holds(context, part, value) }
  }

  claim every target: Target, limit: Size {
    if every part in old parts { is_supported(target, limit, part) } {
      is_supported(target, limit, result)
    }
  }

  claim every exact: List<Bool> {
    if every part in old parts { is_monotone(part, exact) } { is_monotone(result, exact) }
  }

  claim if has_text_check(result) {
    any part in old parts { has_text_check(part) }
  }

  claim every target: Target {
    if (target.features.has(:conjunctions) or (old parts).size <= 1 or can_share(old parts))
        and every part in old parts { is_writable_within(target, part) } {
      is_writable_within(target, result)
        and (is_writable(target, result) or any part in old parts { part.is_nothing() })
    }
  }

  var kept = List<Constraint>()
  for at, part in take parts {
    invariant if at == 0 or can_share(old parts) { kept == (old parts)[..at] }
    invariant every context: Context, value: Value {
      (every item in kept { holds(context, item, value) })
        == every done in (old parts)[..at] { holds(context, done, value) }
    }

    if part.is_nothing() { return nothing() }
    match take part {
      :all_of(inner) => kept.append(inner)
      other => kept.push(other)
    }
  }

  if kept.size == 1 { kept.remove(0) } else { :all_of(kept) }
}

// Returns the constraints that must all pass for `whole` to. None of them is an `all_of`.
// allow(may-not-terminate): it walks a tree.
pub fn conjuncts(whole: Constraint) -> List<read Constraint> {
  claim every context: Context, value: Value {
    holds(context, whole, value) == every part in result { holds(context, part, value) }
  }

  claim every target: Target, limit: Size {
    if is_supported(target, limit, whole) {
      every part in result { is_supported(target, limit, part) }
    }
  }

  claim every part in result { part is not :all_of(_) }
  claim every target: Target {
    if is_writable(target, whole) {
      every part in result { is_writable(target, part) }
    }
  }

  claim whole is :all_of(_) or (result.size == 1 and result[0] == whole)
  claim if whole is :all_of(parts) and can_share(parts) {
    result.size == parts.size and every at in 0..parts.size { result[at] == parts[at] }
  }

  var found = List<read Constraint>()
  if whole is :all_of(parts) {
    for at, part in parts {
      invariant every context: Context, value: Value {
        (every each in found { holds(context, each, value) })
          == every done in parts[..at] { holds(context, done, value) }
      }

      found.append(conjuncts(part))
    }
  } else {
    found.push(whole)
  }

  found
}

// Returns copies of those.
pub fn copied_conjuncts(whole: Constraint) -> List<Constraint> {
  claim every context: Context, value: Value {
    holds(context, whole, value) == every part in result { holds(context, part, value) }
  }

  conjuncts(whole).map(part => part)
}

pub fn any_of(take parts: List<Constraint>) -> Constraint {
  claim every context: Context, value: Value {
    holds(context, result, value) == any part in old parts { holds(context, part, value) }
  }

  claim every target: Target, limit: Size {
    if target.features.has(:alternatives)
        and every part in old parts { is_supported(target, limit, part) } {
      is_supported(target, limit, result)
    }
  }

  claim every exact: List<Bool> {
    if every part in old parts { is_monotone(part, exact) } { is_monotone(result, exact) }
  }

  var kept = List<Constraint>()
  for at, part in take parts {
    invariant every exact: List<Bool> {
      if every done in old parts { is_monotone(done, exact) } {
        every item in kept { is_monotone(item, exact) }
      }
    }

    invariant every context: Context, value: Value {
      (any item in kept { holds(context, item, value) })
        == any done in (old parts)[..at] { holds(context, done, value) }
    }

    if part.is_anything() { return anything() }
    match take part {
      :any_of(inner) => kept.append(inner)
      other => kept.push(other)
    }
  }

  if kept.size == 1 { kept.remove(0) } else { :any_of(kept) }
}

pub fn one_of(take parts: List<Constraint>) -> Constraint {
  claim every context: Context, value: Value {
    holds(context, result, value) == holds(context, :one_of(old parts), value)
  }

  parts.retain(part => not part.is_nothing())
  if parts.is_empty() { nothing() } else { :one_of(parts) }
}

pub fn negation(take inner: Constraint) -> Constraint {
  claim every context: Context, value: Value {
    holds(context, result, value) == not holds(context, old inner, value)
  }

  if inner.is_anything() { return nothing() }
  if inner.is_nothing() { return anything() }
  match take inner {
    :negation(twice) => twice
    other => :negation(other)
  }
}

pub fn inside(place: Place, take inner: Constraint) -> Constraint {
  claim every context: Context, value: Value {
    holds(context, result, value)
      == every child in found_at(context.matcher, place, value) { holds(context, old inner, child) }
  }

  if inner.is_anything() { anything() } else { :inside(place, inner) }
}

pub fn conditional(take test: Constraint, take yes: Constraint, take no: Constraint) -> Constraint {
  if yes.is_anything() and no.is_anything() { anything() } else { :conditional(test, yes, no) }
}
