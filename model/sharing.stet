// Which constraints can be written in one object, with no `allOf`.

import ./constraint { Constraint, Place }
import ./rule { Measure, Side }
import ./value { Kind }

// An object has room for one constraint in each slot.
pub type Slot =
  | types
  | values
  | bound(Side)  // An inclusive and an exclusive bound could both be written, but one says it all.
  | multiple
  | size(Side, Measure)
  | unique_items
  | required(Text)
  | pattern
  | format
  | place(Place)
  | rest(Kind)  // items or additionalProperties
  | all_of
  | any_of
  | one_of
  | negation
  | conditional
  | reference

pub fn slot_of(constraint: Constraint) -> Slot {
  match constraint {
    :rule(:types(_)) => :types
    :rule(:values(_)) => :values
    :rule(:bound(bound)) => :bound(bound.side)
    :rule(:multiple_of(_) | :multiple_of_all(_, _)) => :multiple
    :rule(:at_least(measure, _)) => :size(:lower, measure)
    :rule(:at_most(measure, _)) => :size(:upper, measure)
    :rule(:unique_items) => :unique_items
    :rule(:required(name)) => :required(name)
    :text(:pattern(_)) => :pattern
    :text(:format(_)) => :format
    :inside(place, _) => if is_rest(place) { :rest(place.kind()) } else { :place(place) }
    :all_of(_) => :all_of
    :any_of(_) => :any_of
    :one_of(_) => :one_of
    :negation(_) => :negation
    :conditional(_, _, _) => :conditional
    :reference(_) => :reference
  }
}

pub fn is_rest(place: Place) -> Bool { place is :items_from(_) | :other_properties(_, _) }

// Writing `named` beside `rest` would take it out of what `rest` applies to.
pub spec fn is_among_rest(named: Place, rest: Place) -> Bool {
  match (named, rest) {
    (:item(at), :items_from(start)) => at >= start
    (:property(name), :other_properties(names, _)) => not names.has(name)
    (:matching(pattern), :other_properties(_, patterns)) => not patterns.has(pattern)
    else => false
  }
}

pub spec fn crowds(one: Constraint, other: Constraint) -> Bool {
  slot_of(one) == slot_of(other)
    or one is :reference(_)
    or (one is :inside(named, _) and other is :inside(rest, _) and is_among_rest(named, rest))
}

pub spec fn can_share(parts: [Constraint]) -> Bool {
  (every part in parts { part is not :all_of(_) }) and every one in 0..parts.size {
    every other in 0..parts.size { one == other or not crowds(parts[one], parts[other]) }
  }
}

pub fn are_sharing(parts: [Constraint]) -> Bool {
  claim if result { can_share(parts) }

  var room = Room()
  for at, part in parts {
    invariant can_share(parts[..at]) and every done in parts[..at] { room.has(done) }

    if not room.admit(part) { return false }
  }

  true
}

// An object that's being filled. `named` has its items, properties and patterns, and `before_rest`
// has those that its `items` and its `additionalProperties` leave out.
pub type Room { slots: Set<Slot>, named: List<Place>, before_rest: Set<Place> }
  claim every place: Place {
    if @before_rest.has(place) { @slots.has(:rest(place.kind())) }
  }

// The room has what it needs to turn away whatever would crowd this constraint.
pub spec fn Room.has(self, part: Constraint) -> Bool {
  @slots.has(slot_of(part))
    and if part is :inside(place, _) and place != :names {
      if is_rest(place) {
        every named: Place {
          not (@before_rest.has(named) and is_among_rest(named, place))
        }
      } else {
        @named.has(place)
      }
    } else {
      true
    }
}

pub fn Room.new() -> Room { Room { slots: Set(), named: [], before_rest: Set() } }

// Adds a constraint, unless it can't share the object with those that are there.
pub fn Room.admit(edit self, part: Constraint) -> Bool {
  claim if result { @has(part) and part is not :all_of(_) }
  claim every other: Constraint {
    if (old self).has(other) {
      @has(other) and not (result and (crowds(part, other) or crowds(other, part)))
    }
  }

  slot = slot_of(part)
  if slot == :all_of or @slots.has(slot) or @slots.has(:reference) { return false }
  if slot == :reference and not @slots.is_empty() { return false }

  if part is :inside(place, _) and place != :names {
    if is_rest(place) {
      before_rest = Set.of(places_before(place))
      if @named.any(named => named.kind() == place.kind() and not before_rest.has(named)) {
        return false
      }

      @before_rest.add_all(before_rest)
    } else {
      if @slots.has(:rest(place.kind())) and not @before_rest.has(place) { return false }
      @named.push(place)
    }
  }

  @slots.add(slot)
  true
}

// Returns the places that come before "the rest".
fn places_before(rest: Place) -> List<Place> {
  claim every place in result {
    place.kind() == rest.kind() and not is_among_rest(place, rest)
  }

  match rest {
    :items_from(start) => List.filled_by(start, at => Place.item(at))
    :other_properties(names, patterns) =>
      names.map(name => Place.property(name)) + patterns.map(pattern => Place.matching(pattern))
    else => []
  }
}
