// Puts the range of each integer format beside it, since not every validator checks that. From
// there on it's a range like any other.

import ../model/combine { all_of }
import ../model/constraint { Constraint }
import ../model/format { is_integer_format, number_rules }
import ../model/rule { Rule, Type }
import ../model/value { Kind }
import ../translate/rule_logic { settles, verdict_by_kind }

const only_strings: Rule = :types([:string])

// `around` has rules that the value must pass anyway. What they cover isn't added, so a schema for
// strings gets no range, and neither does one that already has it.
// allow(may-not-terminate): it walks a tree.
pub fn with_ranges(whole: Constraint, around: [read Rule] = []) -> Constraint {
  match whole {
    :rule(_) | :reference(_) => whole
    :text(check) => {
      needed = number_rules(check).filter(rule => not is_covered(rule, around))
      all_of([whole] + needed.map(rule => Constraint.rule(rule)))
    }
    :inside(:names, inner) => :inside(:names, with_ranges(inner, [only_strings]))
    :inside(place, inner) => :inside(place, with_ranges(inner))
    :all_of(parts) if parts.any(is_integer_format) =>
      all_with_ranges(parts.map(without_fractions), around)
    :all_of(parts) => all_with_ranges(parts, around)
    :any_of(parts) => :any_of(parts.map(part => with_ranges(part, around)))
    :one_of(parts) => :one_of(parts.map(part => with_ranges(part, around)))
    :negation(inner) => :negation(with_ranges(inner, around))
    :conditional(test, yes, no) =>
      :conditional(with_ranges(test, around), with_ranges(yes, around), with_ranges(no, around))
  }
}

fn all_with_ranges(parts: [Constraint], around: [read Rule]) -> Constraint {
  var rules = copy around
  for part in parts {
    if part is :rule(rule) { rules.push(rule) }
  }

  all_of(parts.map(part => with_ranges(part, rules)))
}

// Narrowing the `type` that's there saves adding a second, which would be a list.
fn without_fractions(part: Constraint) -> Constraint {
  :rule(:types(types)) = part else return part
  narrowed = types.map(declared => if declared == :number { Type.integer } else { declared })
  :rule(:types(Set.of(narrowed).keys()))
}

// Returns true only if every number that passes the known rules passes this one.
fn is_covered(rule: Rule, known: [read Rule]) -> Bool {
  [Kind.integer, Kind.fraction].all(kind => {
    verdict_by_kind(rule, kind) == true
      or known.any(
        other => verdict_by_kind(other, kind) == false or settles(kind, other, rule, true)
      )
  })
}
