// Puts the range of each integer format beside it, since not every validator checks that. From
// there on it's a range like any other. This is done when a schema is read, and again before each
// translation, since an earlier one may have parted a format from its range.

import ./combine { all_of }
import ./constraint { Constraint, rank }
import ./document { Document }
import ./format { is_integer_format, number_rules }
import ./meaning { Context, Matcher, found_at, holds, is_ordered }
import ./rule { Rule, Type, satisfies }
import ./rule_logic { settles, verdict_by_kind }
import ./value { Kind, Value, weight }

const only_strings: Rule = :types([:string])

// Any validator gives the result the verdict that ours gives the document.
pub fn with_all_ranges(document: Document) -> Document {
  claim every value: Value, matcher: Matcher {
    result.passes(value, matcher) == document.passes(value, Matcher { matches: matcher.matches })
  }

  definitions = each_with_ranges(document.definitions, [])
  ranged = Document.new(with_ranges(document.root), definitions, document.names)
  prove every value: Value, matcher: Matcher {
    ranged.passes(value, matcher) == document.passes(value, Matcher { matches: matcher.matches })
  } by {
    lax = Context { definitions: ranged.definitions, matcher }
    strict = Context {
      definitions: document.definitions,
      matcher: Matcher { matches: matcher.matches },
    }

    definitions_agree(lax, strict, value, rank(document.root))
  }

  ranged
}

// `strict` applies the integer formats to numbers, and `lax` may not. Their first `count`
// definitions agree on the value, and all of them agree on anything inside it.
spec fn agree(lax: Context, strict: Context, value: Value, count: Int) -> Bool {
  identical(strict.matcher, Matcher { matches: lax.matcher.matches })
    and every index: Size, other: Value {
      if weight(other) < weight(value) or (other == value and index < count) {
        holds(lax, :reference(index), other) == holds(strict, :reference(index), other)
      }
    }
}

// On a value that passes the rules `around` it, `ranged` needs no help to say what `whole` does.
spec fn has_ranges(ranged: Constraint, whole: Constraint, around: [Rule]) -> Bool {
  every lax: Context, strict: Context, value: Value {
    if agree(lax, strict, value, rank(whole)) and every rule in around { satisfies(value, rule) } {
      holds(lax, ranged, value) == holds(strict, whole, value)
    }
  }
}

proof fn definitions_agree(lax: Context, strict: Context, value: Value, count: Int) {
  require identical(strict.matcher, Matcher { matches: lax.matcher.matches }) and count >= 0
  require is_ordered(lax.definitions) and is_ordered(strict.definitions)
  require lax.definitions.size == strict.definitions.size
  require every index, body in lax.definitions { has_ranges(body, strict.definitions[index], []) }
  claim agree(lax, strict, value, count)
  decreases (weight(value), count)

  prove every index: Size, other: Value {
    if index < strict.definitions.size
        and (weight(other) < weight(value) or (other == value and index < count)) {
      holds(lax, :reference(index), other) == holds(strict, :reference(index), other)
    }
  } by {
    definitions_agree(lax, strict, other, rank(strict.definitions[index]))
  }
}

// `around` has rules that the value must pass anyway. What they cover isn't added, so a schema for
// strings gets no range, and neither does one that already has it.
// allow(may-not-terminate): it walks a tree.
fn with_ranges(whole: Constraint, around: [read Rule] = []) -> Constraint {
  claim has_ranges(result, whole, around)
  claim if whole is :rule(_) { result == whole }

  match whole {
    :rule(_) | :reference(_) => whole
    :text(check) => {
      needed = number_rules(check).filter(rule => not is_covered(rule, around))
      all_of([whole] + needed.map(rule => Constraint.rule(rule)))
    }
    :inside(:names, inner) => :inside(:names, with_ranges(inner, [only_strings]))
    :inside(place, inner) => :inside(place, with_ranges(inner))
    :all_of(parts) if parts.any(is_integer_format) =>
      all_with_ranges(all_without_fractions(parts), around)
    :all_of(parts) => all_with_ranges(parts, around)
    :any_of(parts) => :any_of(each_with_ranges(parts, around))
    :one_of(parts) => :one_of(each_with_ranges(parts, around))
    :negation(inner) => :negation(with_ranges(inner, around))
    :conditional(test, yes, no) =>
      :conditional(with_ranges(test, around), with_ranges(yes, around), with_ranges(no, around))
  }
}

fn each_with_ranges(parts: [Constraint], around: [read Rule]) -> List<Constraint> {
  claim result.size == parts.size
  claim every at in 0..parts.size {
    has_ranges(result[at], parts[at], around)
      and (parts[at] is not :rule(_) or result[at] == parts[at])
  }

  parts.map(part => with_ranges(part, around))
}

fn all_with_ranges(parts: List<Constraint>, around: [read Rule]) -> Constraint {
  claim has_ranges(result, :all_of(parts), around)

  var rules = copy around
  for part in parts {
    invariant every known in rules { around.has(known) or parts.has(:rule(known)) }

    if part is :rule(rule) { rules.push(rule) }
  }

  all_of(each_with_ranges(parts, rules))
}

// Narrowing the `type` that's there saves adding a second, which would be a list.
fn all_without_fractions(parts: List<Constraint>) -> List<Constraint> {
  proved require any part in parts { is_integer_format(part) }
  claim rank(:all_of(result)) <= rank(:all_of(parts))
  claim every strict: Context, value: Value {
    if strict.matcher.checks_numbers {
      holds(strict, :all_of(result), value) == holds(strict, :all_of(parts), value)
    }
  }

  parts.map(without_fractions)
}

fn without_fractions(part: Constraint) -> Constraint {
  claim rank(result) == rank(part) and (part is :rule(_) or result == part)
  claim every context: Context, value: Value {
    if holds(context, result, value) {
      holds(context, part, value)
    } else {
      value.kind() == :fraction or not holds(context, part, value)
    }
  }

  :rule(:types(types)) = part else return part
  narrowed = types.map(declared => if declared == :number { Type.integer } else { declared })
  :rule(:types(Set.of(narrowed).keys()))
}

// Returns true only if every number that passes the known rules passes this one.
fn is_covered(rule: Rule, known: [read Rule]) -> Bool {
  claim if result {
    every value: Value {
      if value is :number(_) and every other in known { satisfies(value, other) } {
        satisfies(value, rule)
      }
    }
  }

  [Kind.integer, Kind.fraction].all(kind => {
    verdict_by_kind(rule, kind) == true
      or known.any(
        other => verdict_by_kind(other, kind) == false or settles(kind, other, rule, true)
      )
  })
}
