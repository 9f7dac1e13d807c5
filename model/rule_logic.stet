// What one rule says about another.

import ./number { Number }
import ./rule { Bound, Rule, Type, covers, is_within, satisfies }
import ./value { Kind, Value }

// An enum of this many values is quicker to compare with another directly than through a Set.
const max_compared = 32

// Returns the verdict that a rule gives on every value of a kind, if the kind alone decides it.
pub fn verdict_by_kind(rule: Rule, kind: Kind) -> Bool? {
  claim if result is some(verdict) {
    every value: Value {
      if value.kind() == kind { satisfies(value, rule) == verdict }
    }
  }

  is_about_kind = match rule {
    :types(types) => return types.any(declared => covers(declared, kind))
    :values(values) => return if values.any(value => value.kind() == kind) { none } else { false }
    :bound(_) | :multiple_of(_) | :multiple_of_all(_, _) => kind is :integer | :fraction
    :at_least(measure, _) | :at_most(measure, _) => kind == measure.kind()
    :unique_items => kind == :array
    :required(_) => kind == :object
  }

  if is_about_kind { none } else { true }
}

// Returns true only if `goal` gives this verdict on every value of the kind that passes `given`.
pub fn settles(kind: Kind, given: Rule, goal: Rule, verdict: Bool) -> Bool {
  claim if result {
    every value: Value {
      if value.kind() == kind and satisfies(value, given) { satisfies(value, goal) == verdict }
    }
  }

  match (given, goal) {
    (:values(values), :values(asked)) if values.size > max_compared => {
      listed = Set.of(asked)
      values.all(value => value.kind() != kind or listed.has(value) == verdict)
    }
    (:values(values), _) =>
      values.all(value => value.kind() != kind or goal.accepts(value) == verdict)
    (_, :values(values)) =>
      not verdict and values.all(value => value.kind() != kind or not given.accepts(value))
    (:bound(known), :bound(asked)) => {
      wanted = if verdict { asked } else { opposite(asked) }
      match kind {
        :integer => is_as_tight(for_integers(known), for_integers(wanted))
        :fraction => is_as_tight(known, wanted)
        else => false
      }
    }
    (:at_least(measure, least), :at_least(asked, count)) =>
      measure == asked and verdict and least >= count
    (:at_most(measure, most), :at_most(asked, count)) =>
      measure == asked and verdict and most <= count
    (:at_least(measure, least), :at_most(asked, most))
      | (:at_most(measure, most), :at_least(asked, least)) =>
        measure == asked and kind == measure.kind() and not verdict and least > most
    else => false
  }
}

// Returns one rule that says what two of the same sort do. Its list may be empty.
pub fn both(first: Rule, second: Rule) -> Rule? {
  claim if result is some(rule) {
    every value: Value {
      satisfies(value, rule) == (satisfies(value, first) and satisfies(value, second))
    }
  }

  match (first, second) {
    (:types(one), :types(other)) => Rule.types(shared_types(one, other))
    (:values(one), :values(other)) => {
      allowed = Set.of(other)
      Rule.values(one.filter(value => allowed.has(value)))
    }
    (:bound(one), :bound(other)) if is_as_tight(one, other) => first
    (:bound(one), :bound(other)) if is_as_tight(other, one) => second
    (:at_least(measure, one), :at_least(same, other)) if measure == same =>
      Rule.at_least(measure, max(one, other))
    (:at_most(measure, one), :at_most(same, other)) if measure == same =>
      Rule.at_most(measure, min(one, other))
    else => {
      (steps, least) = try steps_of(first)
      (other_steps, other_least) = try steps_of(second)
      common = try least.least_common_multiple(other_least)
      Rule.multiple_of_all(steps + other_steps, Frozen.of(common))
    }
  }
}

fn shared_types(one: [Type], other: [Type]) -> List<Type> {
  claim every kind: Kind {
    (any declared in result { covers(declared, kind) })
      == ((any declared in one { covers(declared, kind) })
        and any declared in other { covers(declared, kind) })
  }

  var shared = one.filter(declared => other.has(declared))
  has_integers = [one, other].all(types => types.has(:integer) or types.has(:number))
  if has_integers and not shared.has(:number) { shared.push_unique(:integer) }
  shared
}

// Returns what a rule asks a number to be a multiple of, and the one step that it's written with.
fn steps_of(rule: Rule) -> (List<Number>, Number)? {
  match rule {
    :multiple_of(step) => some(([step], step))
    :multiple_of_all(steps, least) => some((steps, least.value))
    else => none
  }
}

// Returns the bound that admits just the numbers that this one doesn't.
pub fn opposite(bound: Bound) -> Bound {
  claim every amount: Number { is_within(amount, result) == not is_within(amount, bound) }

  Bound {
    side: if bound.side == :lower { :upper } else { :lower },
    limit: bound.limit,
    is_exclusive: not bound.is_exclusive,
  }
}

// Returns a bound that admits the same integers. Its limit is the first of them, if that's an Int.
pub fn for_integers(bound: Bound) -> Bound {
  claim result.side == bound.side
  claim every amount: Number {
    if amount.is_whole() { is_within(amount, result) == is_within(amount, bound) }
  }

  floor = bound.limit.floor() else return bound
  is_on_floor = bound.limit is :int(_)
  step = match bound.side {
    :lower => if is_on_floor and not bound.is_exclusive { 0 } else { 1 }
    :upper => if is_on_floor and bound.is_exclusive { -1 } else { 0 }
  }

  first = floor.checked_add(step) else return bound
  Bound { side: bound.side, limit: :int(first) }
}

fn is_as_tight(known: Bound, asked: Bound) -> Bool {
  claim if result {
    every amount: Number {
      if is_within(amount, known) { is_within(amount, asked) }
    }
  }

  if known.side != asked.side { return false }
  if known.limit == asked.limit { return known.is_exclusive or not asked.is_exclusive }

  match known.side {
    :lower => asked.limit.is_below(known.limit)
    :upper => known.limit.is_below(asked.limit)
  }
}
