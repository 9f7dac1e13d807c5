// Other ways to say the same thing. Each of these accepts exactly what it replaces.

import ../model/combine { all_of, any_of, inside, negation }
import ../model/constraint { Constraint, nothing }
import ../model/meaning { Context, extends, holds }
import ../model/rule { Measure, Rule, Type, covers, satisfies }
import ../model/rule_logic
import ../model/value { Value }
import ./reasoner { Reasoner }

// Replaces each direct reference with its definition.
// allow(may-not-terminate): it walks a tree.
pub fn inlined(definitions: [Constraint], whole: Constraint) -> Constraint {
  claim every context: Context, value: Value {
    if extends(context, definitions) {
      holds(context, result, value) == holds(context, whole, value)
    }
  }

  match whole {
    :rule(_) | :text(_) | :inside(_, _) => whole
    :all_of(parts) => :all_of(each_inlined(definitions, parts))
    :any_of(parts) => :any_of(each_inlined(definitions, parts))
    :one_of(parts) => :one_of(each_inlined(definitions, parts))
    :negation(inner) => :negation(inlined(definitions, inner))
    :conditional(test, yes, no) =>
      :conditional(inlined(definitions, test), inlined(definitions, yes), inlined(definitions, no))
    :reference(index) => definitions[index]
  }
}

fn each_inlined(definitions: [Constraint], parts: [Constraint]) -> List<Constraint> {
  claim result.size == parts.size
  claim every context: Context, value: Value {
    if extends(context, definitions) {
      every at in 0..parts.size {
        holds(context, result[at], value) == holds(context, parts[at], value)
      }
    }
  }

  parts.map(part => inlined(definitions, part))
}

// Returns the opposite of `inner`, with the negation moved a level inward or gone altogether.
pub fn opposite(inner: Constraint) -> Constraint? {
  claim if result is some(found) {
    every context: Context, value: Value {
      holds(context, found, value) == not holds(context, inner, value)
    }
  }

  match inner {
    :rule(rule) => opposite_of_rule(rule)
    :inside(:property(name), part) =>
      only(:object, [:rule(:required(name)), inside(:property(name), negation(part))])
    :inside(:item(at), part) =>
      only(:array, [:rule(:at_least(:items, at + 1)), inside(:item(at), negation(part))])
    :all_of(parts) => any_of(parts.map(part => negation(part)))
    :any_of(parts) => all_of(parts.map(part => negation(part)))
    :negation(twice) => twice
    :conditional(test, yes, no) => Constraint.conditional(test, negation(yes), negation(no))
    :text(_) | :inside(_, _) | :one_of(_) | :reference(_) => none
  }
}

fn opposite_of_rule(rule: Rule) -> Constraint? {
  claim if result is some(found) {
    every context: Context, value: Value {
      holds(context, found, value) == not satisfies(value, rule)
    }
  }

  match rule {
    :types(types) => {
      // No type names just the numbers that aren't integers.
      if types.has(:integer) and not types.has(:number) { return none }

      others = Type.all.filter(other => other != :integer and not types.has(other))
      if others.is_empty() { nothing() } else { Constraint.rule(:types(others)) }
    }
    :bound(bound) => only(:number, [:rule(:bound(rule_logic.opposite(bound)))])
    :at_least(measure, count) if count > 0 =>
      only(type_of(measure), [:rule(:at_most(measure, count - 1))])
    :at_most(measure, count) =>
      only(type_of(measure), [:rule(:at_least(measure, try count.checked_add(1)))])
    :required(name) => only(:object, [:inside(:property(name), nothing())])
    else => none
  }
}

// A constraint lets other kinds of value pass, so its opposite has to keep them out.
fn only(declared: Type, take parts: List<Constraint>) -> Constraint {
  claim every context: Context, value: Value {
    holds(context, result, value)
      == (covers(declared, value.kind())
        and every part in old parts { holds(context, part, value) })
  }

  parts.insert(0, :rule(:types([declared])))
  all_of(parts)
}

table type_of(measure: Measure) -> Type {
  :characters => :string
  :items      => :array
  :properties => :object
}

pub fn conditional_as_choice(test: Constraint, yes: Constraint, no: Constraint) -> Constraint {
  claim every context: Context, value: Value {
    holds(context, result, value) == holds(context, :conditional(test, yes, no), value)
  }

  if no.is_anything() { return any_of([negation(test), yes]) }
  if yes.is_anything() { return any_of([test, no]) }

  any_of([all_of([test, yes]), all_of([negation(test), no])])
}

pub fn in_each_branch(shared: Constraint, branches: [Constraint]) -> Constraint {
  claim every context: Context, value: Value {
    holds(context, result, value)
      == (holds(context, shared, value)
        and any branch in branches { holds(context, branch, value) })
  }

  any_of(branches.map(branch => all_of([shared, branch])))
}

// Returns a constraint that accepts what passes two or more of the branches, or none if its size
// would be over the limit. It's `nothing` if the branches are known to be apart.
pub fn overlap(reasoner: Reasoner, branches: [Constraint], max_size: Int) -> Constraint? {
  claim if result is some(found) {
    every context: Context, value: Value {
      if extends(context, reasoner.definitions) {
        holds(context, found, value) == any later in 0..branches.size {
          holds(context, branches[later], value)
            and any earlier in 0..later { holds(context, branches[earlier], value) }
        }
      }
    }
  }

  var clashes = List<Constraint>(), size = 0
  for at, branch in branches {
    invariant every context: Context, value: Value {
      if extends(context, reasoner.definitions) {
        (any clash in clashes { holds(context, clash, value) }) == any later in 0..at {
          holds(context, branches[later], value)
            and any earlier in 0..later { holds(context, branches[earlier], value) }
        }
      }
    }

    clash = clash_with(reasoner, branch, branches[..at])
    if clash.is_nothing() { continue }

    size += clash.size()
    if size > max_size { return none }
    clashes.push(clash)
  }

  any_of(clashes)
}

// Returns a constraint that accepts what passes `branch` and one of the others.
fn clash_with(reasoner: Reasoner, branch: Constraint, others: [Constraint]) -> Constraint {
  claim every context: Context, value: Value {
    if extends(context, reasoner.definitions) {
      holds(context, result, value)
        == (holds(context, branch, value) and any other in others { holds(context, other, value) })
    }
  }

  rivals = others.filter(
    other => not reasoner.excludes(branch, other) and not reasoner.excludes(other, branch)
  )
  if rivals.is_empty() { nothing() } else { all_of([branch, any_of(rivals)]) }
}
