// What a constraint means. Every claim about accepted values is stated in terms of `holds`.

part checking

import ./constraint { Constraint, Place, TextCheck, height, rank }
import ./format { number_rules }
import ./rule { satisfies }
import ./value { Member, Value, weight }

// What a validator makes of patterns and formats. `matches` says whether a string meets one. Ours
// also applies an integer format to a number, but a target may not, so the claims cover both.
pub data Matcher { matches: fn(TextCheck, Str) -> Bool, checks_numbers: Bool = true }

// What gives references, patterns and formats their meaning.
pub data Context { definitions: List<Constraint>, matcher: Matcher }

pub spec fn holds(context: Context, constraint: Constraint, value: Value) -> Bool {
  decreases (weight(value), rank(constraint), height(constraint))

  match constraint {
    :rule(rule) => satisfies(value, rule)
    :text(check) => match value {
      :string(text) => context.matcher.matches(check, text)
      :number(_) if context.matcher.checks_numbers => every rule in number_rules(check) {
        satisfies(value, rule)
      }
      else => true
    }
    :inside(place, inner) => every child in found_at(context.matcher, place, value) {
      holds(context, inner, child)
    }
    :all_of(parts) => every part in parts { holds(context, part, value) }
    :any_of(parts) => any part in parts { holds(context, part, value) }
    :one_of(parts) => (any part in parts { holds(context, part, value) })
      and every later in 0..parts.size {
        every earlier in 0..later {
          not (holds(context, parts[earlier], value) and holds(context, parts[later], value))
        }
      }
    :negation(inner) => not holds(context, inner, value)
    :conditional(test, yes, no) => if holds(context, test, value) {
      holds(context, yes, value)
    } else {
      holds(context, no, value)
    }
    :reference(index) => index < context.definitions.size
      and rank(context.definitions[index]) <= index
      and holds(context, context.definitions[index], value)
  }
}

pub spec fn found_at(matcher: Matcher, place: Place, value: Value) -> [Value] {
  claim every child in result { weight(child) < weight(value) }

  match (place, value) {
    (:item(at), :array(items)) if at < items.size => [items[at]]
    (:items_from(start), :array(items)) if start < items.size => items[start..]
    (:property(name), :object(members)) => {
      at = members.find_where(member => member.name == name) else return []
      [members[at].value]
    }
    (:names, :object(members)) => names_of(members)
    (_, :object(members)) => selected_values(matcher, place, members)
    else => []
  }
}

spec fn names_of(members: [Member]) -> [Value] { members.map(member => Value.string(member.name)) }

spec fn selected_values(matcher: Matcher, place: Place, members: [Member]) -> [Value] {
  claim every child in result {
    any member in members {
      member.value == child and is_selected(matcher, place, member.name)
    }
  }

  claim every member in members {
    if is_selected(matcher, place, member.name) { result.has(member.value) }
  }

  last = members.last() else return []
  earlier = selected_values(matcher, place, members[..members.size - 1])
  if is_selected(matcher, place, last.name) { earlier + [last.value] } else { earlier }
}

// Whether a place that stands for many properties has the one of this name.
spec fn is_selected(matcher: Matcher, place: Place, name: Text) -> Bool {
  match place {
    :matching(pattern) => matcher.matches(:pattern(pattern), name)
    :other_properties(names, patterns) => not names.has(name)
      and every pattern in patterns { not matcher.matches(:pattern(pattern), name) }
    else => false
  }
}

// Whether a place has the property of this name.
pub spec fn has_name(matcher: Matcher, place: Place, name: Text) -> Bool {
  place == :property(name) or is_selected(matcher, place, name)
}

pub spec fn is_by_name(place: Place) -> Bool {
  place is :property(_) | :matching(_) | :other_properties(_, _)
}

// A definition may lead back to itself only by way of an item or a property. So that this is easy
// to see, those that it applies to the value itself come before it.
pub spec fn is_ordered(definitions: [Constraint]) -> Bool {
  every index, definition in definitions { rank(definition) <= index }
}

// The context gives these definitions their meaning. It may have more after them.
pub spec fn extends(context: Context, definitions: [Constraint]) -> Bool {
  definitions.size <= context.definitions.size and every index in 0..definitions.size {
    context.definitions[index] == definitions[index] and rank(definitions[index]) <= index
  }
}
