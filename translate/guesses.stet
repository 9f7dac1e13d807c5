// Proposes simple constraints that may follow from a richer one. Nothing here has to be right,
// since the reasoner checks each guess before it's used.

import ../model/combine { all_of, any_of, conjuncts }
import ../model/constraint { Constraint, Place, nothing }
import ../model/number { Number }
import ../model/rule { Bound, Measure, Rule, Type, covers }
import ../model/rule_logic { for_integers }
import ../model/value { Kind, Value }
import ./reasoner { Reasoner }

// Returns what might stand in for a constraint that the target can't take, the plainest first.
pub fn outline(reasoner: Reasoner, whole: Constraint) -> List<Constraint> {
  var guesses: List<Constraint> = [possible_types(reasoner, whole)]
  for piece in pieces(reasoner, whole) {
    guesses.push(piece)
    match piece {
      :rule(:bound(bound)) => guesses.push(:rule(:bound(Bound { ..bound, is_exclusive: false })))
      :rule(:values(values)) => guesses.append(extremes(values).map(rule => Constraint.rule(rule)))
      else => {}
    }
  }

  guesses + in_context(reasoner, whole)
}

// Returns what several constraints may add up to, such as a type and a range.
pub fn in_context(reasoner: Reasoner, whole: Constraint) -> List<Constraint> {
  var guesses = List<Constraint>()
  for piece in pieces(reasoner, whole) {
    if piece is :rule(:bound(bound)) and bound.is_exclusive {
      guesses.push(:rule(:bound(for_integers(bound))))
    }
  }

  guesses
}

// Returns an enum that has every value that passes, if at most `max_listed` of them come from
// ranges.
pub fn listing(reasoner: Reasoner, whole: Constraint, max_listed: Size) -> Constraint? {
  claim if result is some(listed) { reasoner.entails(whole, listed, true) }

  var not_ranged = Set<Value>.of([:null, :boolean(false), :boolean(true)])
  for piece in pieces(reasoner, whole) {
    if piece is :rule(:values(listed)) { not_ranged.extend(listed) }
  }

  // Counting a long range is far quicker than listing it.
  if reasoner.long_range(whole) is some(range) {
    ranged = all_of([whole, :negation(:rule(:values(not_ranged.keys())))])
    if reasoner.count_in(range, ranged, max_listed) is none { return none }
  }

  values = try reasoner.passing_values(whole, not_ranged.size + max_listed)
  if values.count(value => not not_ranged.has(value)) > max_listed { return none }

  if values.is_empty() { nothing() } else { :rule(:values(values)) }
}

// Joins branches that are of different types, such as a string and null, into one schema. That
// works because a constraint on one type lets the others pass.
pub fn one_schema_for(reasoner: Reasoner, choice: Constraint) -> Constraint {
  var parts: List<Constraint> = [possible_types(reasoner, choice)]
  for branch in choice.parts() {
    for part in conjuncts(branch) {
      if part is not :rule(:types(_) | :values(_)) { parts.push(part) }
    }
  }

  all_of(parts)
}

// Returns a choice with a range for each run of integers, and a branch for null and the booleans.
pub fn runs(values: [Value]) -> Constraint {
  var ranges = List<(Int, Int)>()
  for number in sorted_numbers(values) {
    :int(whole) = number else continue
    if edit ranges.last() is some(range) and range.1.checked_add(1) == whole {
      range.1 = whole
    } else {
      ranges.push((whole, whole))
    }
  }

  var branches = ranges.map(((low, high)) => all_of([
    :rule(:types([:integer])),
    :rule(:bound(Bound { side: :lower, limit: :int(low) })),
    :rule(:bound(Bound { side: :upper, limit: :int(high) })),
  ]))
  if values.has(:null) { branches.push(:rule(:types([:null]))) }
  if values.has(:boolean(true)) { branches.push(:rule(:types([:boolean]))) }
  any_of(branches)
}

pub fn possible_types(reasoner: Reasoner, whole: Constraint) -> Constraint {
  kinds = Kind.all.filter(kind => not reasoner.rules_out(whole, kind))
  var types = Type.all.filter(declared => kinds.any(kind => covers(declared, kind)))
  needless: Type = if kinds.has(:fraction) { :integer } else { :number }
  types.retain(declared => declared != needless)
  if types.is_empty() { nothing() } else { :rule(:types(types)) }
}

// Returns the places inside a value that `whole` says something about.
// allow(may-not-terminate): it walks a tree.
pub fn places(whole: Constraint) -> List<Place> {
  if whole is :inside(place, _) { return [place] }

  Set.of(whole.parts().flat_map(part => places(part))).keys()
}

// Returns roughly how much the guesses about `whole` may copy from definitions.
pub fn copied_size(reasoner: Reasoner, whole: Constraint) -> Int {
  if whole.direct_references().is_empty() { return 0 }

  plain_parts(reasoner, whole).sum(part => part.size())
}

fn pieces(reasoner: Reasoner, whole: Constraint) -> List<Constraint> {
  var found = Set<Constraint>()
  for part in plain_parts(reasoner, whole) { found.add(part) }
  found.keys()
}

// Returns the plain constraints that `whole` may ask the value itself to pass.
fn plain_parts(reasoner: Reasoner, whole: Constraint) -> List<read Constraint> {
  var found = List<read Constraint>(), seen = Set<Size>()
  var waiting: List<read Constraint> = [whole]
  var done: Size = 0

  // allow(may-not-terminate): it visits each definition at most once.
  while waiting.get(done) is some(next) {
    done += 1
    match next {
      :rule(_) | :text(_) => found.push(next)
      :inside(_, _) | :negation(_) => {}
      :reference(index) => if not seen.has(index) {
        seen.add(index)
        waiting.push(reasoner.definitions[index])
      }
      :all_of(_) | :any_of(_) | :one_of(_) | :conditional(_, _, _) => waiting.append(next.parts())
    }
  }

  found
}

// Returns the tightest range and sizes that all of these values have.
fn extremes(values: [Value]) -> List<Rule> {
  var rules = List<Rule>(), numbers = sorted_numbers(values)
  if numbers.first() is some(limit) { rules.push(:bound(Bound { side: :lower, limit })) }
  if numbers.last() is some(limit) { rules.push(:bound(Bound { side: :upper, limit })) }
  for measure in Measure.all {
    sizes = values.filter_map(value => measure.of(value))
    if sizes.min() is some(least) and least > 0 { rules.push(:at_least(measure, least)) }
    if sizes.max() is some(most) { rules.push(:at_most(measure, most)) }
  }

  rules
}

fn sorted_numbers(values: [Value]) -> List<Number> {
  var numbers =
    values.filter_map(value => if value is :number(amount) { some(amount) } else { none })
  numbers.sort_with((a, b) => a.is_below(b))
  numbers
}
