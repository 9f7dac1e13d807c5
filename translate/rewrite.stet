// Other ways to say the same thing. Each of these accepts exactly what it replaces.

import /model/constraint { Constraint }
import /model/meaning { Context, extends, holds }
import /model/value { Value }

// Replaces each direct reference with its definition.
// allow(may-not-terminate): it walks a tree.
pub fn inlined(definitions: [Constraint], whole: Constraint) -> Constraint {
  claim every context: Context, value: Value {
    if extends(context, definitions) {
      holds(context, result, value) == holds(context, whole, value)
    }
  }

  match whole {
    :rule(_) | :text(_) | :inside(_, _) => whole
    :all_of(parts) => :all_of(each_inlined(definitions, parts))
    :any_of(parts) => :any_of(each_inlined(definitions, parts))
    :one_of(parts) => :one_of(each_inlined(definitions, parts))
    :negation(inner) => :negation(inlined(definitions, inner))
    :conditional(test, yes, no) =>
      :conditional(inlined(definitions, test), inlined(definitions, yes), inlined(definitions, no))
    :reference(index) => definitions[index]
  }
}

fn each_inlined(definitions: [Constraint], parts: [Constraint]) -> List<Constraint> {
  claim result.size == parts.size
  claim every context: Context, value: Value {
    if extends(context, definitions) {
      every at in 0..parts.size {
        holds(context, result[at], value) == holds(context, parts[at], value)
      }
    }
  }

  parts.map(part => inlined(definitions, part))
}
