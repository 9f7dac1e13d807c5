// Chooses the keywords that a constraint is written with.

import ../model/combine { all_of, conjuncts }
import ../model/constraint { Constraint, Place, refers_to }
import ../model/document { Document }
import ../model/heading { Heading }
import ../model/meaning { Context, found_at, holds }
import ../model/rule { satisfies }
import ../model/shape { is_writable }
import ../model/sharing { can_share, is_rest, is_among_rest, slot_of }
import ../model/target { Target, is_supported, missing_at }
import ../model/value { Value }
import ./layout {
  Group, Layout, SchemasByName, Object, Outline, accepts, accepts_at, all_accept, all_use_only,
  are_in_different_slots, group_accepts, group_uses_only, need_no_all_of, uses_only,
}

// The constraints on each place inside a value that have yet to be laid out.
type Places = Map<Place, List<Constraint>>

spec fn suits(target: Target, limit: Int, constraint: Constraint) -> Bool {
  is_supported(target, limit, constraint) and is_writable(target, constraint)
}

spec fn are_supported(target: Target, limit: Int, places: Places) -> Bool {
  every place, constraints in places {
    missing_at(target, place) is none
      and (target.features.has(:conjunctions) or constraints.size <= 1)
      and every each in constraints {
        suits(target, limit, each) or (place is :other_properties(_, _) and each.is_nothing())
      }
  }
}

// One `items` and one `properties` can hold them all.
spec fn are_before_rests(places: Places) -> Bool {
  every one: Place, other: Place {
    if places.has(one) and places.has(other) and is_rest(other) {
      not is_among_rest(one, other)
        and (one == other or not is_rest(one) or one.kind() != other.kind())
    }
  }
}

// The group has the keyword for this place.
spec fn is_for(group: Group, place: Place) -> Bool {
  match place {
    :item(_) | :items_from(_) => group is :items(_, _)
    :property(_) | :matching(_) | :other_properties(_, _) => group is :properties(_, _, _)
    :names => group is :property_names(_)
  }
}

spec fn all_hold(context: Context, places: Places, value: Value) -> Bool {
  every place, constraints in places { hold_at(context, place, constraints, value) }
}

spec fn hold_at(context: Context, place: Place, constraints: [Constraint], value: Value) -> Bool {
  every child in found_at(context.matcher, place, value) {
    every each in constraints { holds(context, each, child) }
  }
}

spec fn is_waiting(places: Places, place: Place) -> Bool {
  places.get(place) is some(constraints) and constraints.size > 0
}

// The layout accepts just what the constraint does, and needs no more of a target.
pub spec fn stands_for(layout: Layout, constraint: Constraint) -> Bool {
  (every context: Context, value: Value {
    accepts(context, layout, value) == holds(context, constraint, value)
  })
    and every target: Target, limit: Size {
      if suits(target, limit, constraint) { uses_only(target, limit, layout) }
    }
}

proof fn reference_needs_feature(target: Target, limit: Int, constraint: Constraint, index: Int) {
  claim if is_supported(target, limit, constraint) and refers_to(constraint, index) {
    target.features.has(:references)
  }

  match constraint {
    :rule(_) | :text(_) | :reference(_) => {}
    :inside(_, inner) | :negation(inner) => reference_needs_feature(target, limit, inner, index)
    :all_of(parts) | :any_of(parts) | :one_of(parts) => if parts.first_where(
      part => refers_to(part, index)
    ) is some(part) {
      reference_needs_feature(target, limit, part, index)
    }
    :conditional(test, yes, no) => {
      reference_needs_feature(target, limit, test, index)
      reference_needs_feature(target, limit, yes, index)
      reference_needs_feature(target, limit, no, index)
    }
  }
}

// Definitions that the root doesn't lead to are left out.
pub fn outline(document: Document, heading: Heading) -> Outline {
  // A heading changes no verdict, and only false goes without it.
  claim every context: Context, value: Value {
    accepts(context, result.root, value) == holds(context, document.root, value)
  }

  claim if result.root is :object(_) {
    result.heading == heading
  } else {
    result.heading.is_empty() and (heading.is_empty() or result.root is :boolean(false))
  }

  claim every target: Target, limit: Size {
    if suits(target, limit, document.root) and document.can_have(heading, target) {
      uses_only(target, limit, result.root)
    }
  }

  claim result.definitions.size == document.definitions.size
  claim every index, written in result.definitions {
    if written is some(body) { stands_for(body, document.definitions[index]) }
  }

  claim every target: Target {
    if document.suits(target) and document.can_have(heading, target) { result.suits(target) }
  }

  prove every target: Target, index: Int {
    if document.suits(target) and refers_to(document.root, index) {
      target.features.has(:references)
    }
  } by {
    reference_needs_feature(target, document.definitions.size, document.root, index)
  }

  var definitions = List<Layout?>()
  marks = document.used_definitions()
  for index, is_used in marks {
    invariant definitions.size == index and every at in 0..index {
      if definitions[at] is some(body) { marks[at] and stands_for(body, document.definitions[at]) }
    }

    definitions.push(if is_used { lay_out(document.definitions[index]) } else { none })
  }

  root = lay_out(document.root)
  if not heading.is_empty() and root.with_room_for_heading() is some(roomy) {
    return Outline { heading, root: roomy, definitions }
  }

  Outline { heading: Heading {}, root, definitions }
}

// allow(may-not-terminate): it walks a tree.
pub fn lay_out(constraint: Constraint) -> Layout {
  claim stands_for(result, constraint)
  claim if constraint.is_nothing() { result is :boolean(false) }
  claim every target: Target {
    if result.is_reference() and is_writable(target, constraint) {
      target.features.has(:conjunctions) or constraint.lone_reference() is not none
    }
  }

  if constraint.is_anything() { return :boolean(true) }

  var groups = List<Group>(), required = Set<Text>(), places = Places()
  parts = conjuncts(constraint)
  for at, part in parts {
    invariant every context: Context, value: Value {
      (every done in parts[..at] { holds(context, done, value) })
        == (all_accept(context, groups, value)
          and all_hold(context, places, value)
          and every name in required { satisfies(value, :required(name)) })
    }

    invariant every target: Target, limit: Size {
      if suits(target, limit, constraint) {
        all_use_only(target, limit, groups)
          and are_supported(target, limit, places)
          and (required.size == 0 or target.features.has(:required))
      }
    }

    invariant every group in groups {
      group.slot() is not :all_of | :required(_) | :rest(_) | :place(_)
        and any done in 0..at { slot_of(parts[done]) == group.slot() }
    }

    invariant every place: Place {
      if places.has(place) {
        any done in 0..at { parts[done] is :inside(same, _) and same == place }
      }
    }

    invariant if can_share(parts) {
      are_in_different_slots(groups)
        and are_before_rests(places)
        and (every _, constraints in places { constraints.size <= 1 })
        and every group in groups {
          group is not :reference(_)
            or (groups.size == 1 and required.size == 0 and places.size == 0)
        }
    }

    invariant at > 0 or (groups.size == 0 and required.size == 0 and places.size == 0)

    match part {
      :rule(:required(name)) => required.add(name)
      :inside(place, inner) => places.get_or_insert(place, []).push(inner)

      // JSON Schema allows no empty list here.
      :any_of([]) | :one_of([]) => return :boolean(false)
      else => groups.push(group_of(part))
    }
  }

  if required.size > 0 { groups.push(:required(required.keys())) }
  groups.append(place_groups(places))
  prove if can_share(parts) { need_no_all_of(groups) }
  :object(Object(groups))
}

fn place_groups(take places: Places) -> List<Group> {
  claim every context: Context, value: Value {
    all_accept(context, result, value) == all_hold(context, old places, value)
  }

  claim every target: Target, limit: Size {
    if are_supported(target, limit, old places) { all_use_only(target, limit, result) }
  }

  claim every group in result {
    group is :items(_, _) | :properties(_, _, _) | :property_names(_)
  }

  claim (old places).size > 0 or result.size == 0
  claim if are_before_rests(old places) { are_in_different_slots(result) }

  closed = closed_groups(edit places)
  closed + open_groups(places)
}

fn group_of(part: Constraint) -> Group {
  proved require part is not :any_of([]) | :one_of([])
  claim every context: Context, value: Value {
    group_accepts(context, result, value) == holds(context, part, value)
  }

  claim every target: Target, limit: Size {
    if suits(target, limit, part) { group_uses_only(target, limit, result) }
  }

  claim part is :rule(:required(_)) or result.slot() == slot_of(part)

  match part {
    :rule(rule) => :rule(rule)
    :text(check) => :text(check)
    :all_of(_) | :inside(_, _) => panic("these have no group of their own")
    :any_of(branches) => :any_of(each_laid_out(branches))
    :one_of(branches) => :one_of(each_laid_out(branches))
    :negation(inner) => :negation(lay_out(inner))
    :conditional(test, yes, no) => :conditional(lay_out(test), branch(yes), branch(no))
    :reference(index) => :reference(index)
  }
}

fn each_laid_out(parts: [Constraint]) -> List<Layout> {
  claim result.size == parts.size
    and every at in 0..parts.size { stands_for(result[at], parts[at]) }

  parts.map(part => lay_out(part))
}

fn branch(constraint: Constraint) -> Layout? {
  claim if result is some(layout) {
    stands_for(layout, constraint)
  } else {
    constraint.is_anything()
  }

  if constraint.is_anything() { none } else { lay_out(constraint) }
}

// `items` and `additionalProperties` apply to what the keyword beside them doesn't name. So each
// gets exactly the places that it was read with, and any other place is left for `open_groups`.
fn closed_groups(edit places: Places) -> List<Group> {
  claim every place: Place {
    if is_waiting(places, place) { place is :item(_) | :property(_) | :matching(_) }
  }

  claim every context: Context, value: Value {
    all_hold(context, old places, value)
      == (all_hold(context, places, value) and all_accept(context, result, value))
  }

  claim every target: Target, limit: Size {
    if are_supported(target, limit, old places) {
      are_supported(target, limit, places) and all_use_only(target, limit, result)
    }
  }

  claim every place: Place {
    is_waiting(old places, place) or not is_waiting(places, place)
  }

  claim every group in result {
    any place: Place { (old places).has(place) and is_for(group, place) }
  }

  claim if are_before_rests(old places) {
    are_in_different_slots(result) and every group in result {
      every place: Place { not (is_waiting(places, place) and is_for(group, place)) }
    }
  }

  var groups = List<Group>()
  keys = places.keys()
  for at, place in keys {
    invariant every other: Place {
      if is_waiting(places, other) {
        other is :item(_) | :property(_) | :matching(_) or keys[at..].has(other)
      }
    }

    invariant every other: Place {
      is_waiting(old places, other) or not is_waiting(places, other)
    }

    invariant every group in groups {
      any done in 0..at {
        is_for(group, keys[done]) and (is_rest(keys[done]) or keys[done] == :names)
      }
    }

    invariant if are_before_rests(old places) {
      are_in_different_slots(groups) and every group in groups {
        every other: Place { not (is_waiting(places, other) and is_for(group, other)) }
      }
    }

    if closed_group(edit places, place) is some(group) { groups.push(group) }
  }

  groups
}

fn closed_group(edit places: Places, place: Place) -> Group? {
  claim result is none or not is_waiting(places, place)
  claim if result is some(group) {
    is_for(group, place) and (is_rest(place) or place == :names) and every other: Place {
      if is_waiting(places, other) and is_for(group, other) {
        is_rest(other) or is_among_rest(other, place)
      }
    }
  }

  claim every other: Place {
    is_waiting(old places, other) or not is_waiting(places, other)
  }

  claim every context: Context, value: Value {
    all_hold(context, old places, value)
      == (all_hold(context, places, value)
        and if result is some(group) { group_accepts(context, group, value) } else { true })
  }

  claim every target: Target, limit: Size {
    if are_supported(target, limit, old places) and missing_at(target, place) is none {
      are_supported(target, limit, places)
        and if result is some(group) { group_uses_only(target, limit, group) } else { true }
    }
  }

  match place {
    :items_from(start) => {
      prefix = take_places(edit places, first_items(start))
      Group.items(prefix, take_place(edit places, place))
    }
    :other_properties(names, patterns) => {
      (by_name, by_pattern) = take_properties(edit places, names, patterns)
      Group.properties(by_name, by_pattern, take_place(edit places, place))
    }
    :names => Group.property_names(take_place(edit places, place))
    :item(_) | :property(_) | :matching(_) => none
  }
}

fn open_groups(take places: Places) -> List<Group> {
  proved require every place: Place {
    if is_waiting(places, place) { place is :item(_) | :property(_) | :matching(_) }
  }

  claim every context: Context, value: Value {
    all_accept(context, result, value) == all_hold(context, old places, value)
  }

  claim every target: Target, limit: Size {
    if are_supported(target, limit, old places) { all_use_only(target, limit, result) }
  }

  claim are_in_different_slots(result)
  claim every group in result {
    any place: Place { is_waiting(old places, place) and is_for(group, place) }
  }

  var item_count: Size = 0, names = List<Text>(), patterns = List<Text>()
  for place, constraints in places {
    invariant every done: Place {
      if is_waiting(places, done) and not _rest.has(done) {
        (done is :item(at) and at < item_count)
          or (done is :property(name) and names.has(name))
          or (done is :matching(pattern) and patterns.has(pattern))
      }
    }

    invariant every target: Target, limit: Size {
      if are_supported(target, limit, places) {
        (item_count == 0 or target.features.has(:tuples))
          and (names.size == 0 or target.features.has(:properties))
          and (patterns.size == 0 or target.features.has(:pattern_properties))
      }
    }

    invariant item_count == 0 or any done: Place { is_waiting(places, done) and done is :item(_) }
    invariant names.size + patterns.size == 0 or any done: Place {
      is_waiting(places, done) and done is :property(_) | :matching(_)
    }

    if constraints.is_empty() { continue }
    if place is :item(at) { item_count = max(item_count, at + 1) }
    if place is :property(name) { names.push(name) }
    if place is :matching(pattern) { patterns.push(pattern) }
  }

  var groups = List<Group>()
  if item_count > 0 {
    groups.push(:items(take_places(edit places, first_items(item_count)), none))
  }

  if names.size + patterns.size > 0 {
    (by_name, by_pattern) = take_properties(edit places, names, patterns)
    groups.push(:properties(by_name, by_pattern, none))
  }

  prove every place: Place { not is_waiting(places, place) }
  prove every context: Context, value: Value { all_hold(context, places, value) }
  groups
}

fn first_items(count: Size) -> List<Place> {
  claim every place: Place { result.has(place) == (place is :item(at) and at < count) }

  List.filled_by(count, at => Place.item(at))
}

fn take_properties(
  edit places: Places,
  names: List<Text>,
  patterns: List<Text>,
) -> (SchemasByName, SchemasByName) {
  claim every other: Place {
    if is_waiting(places, other) {
      is_waiting(old places, other)
        and not (other is :property(name) and names.has(name))
        and not (other is :matching(pattern) and patterns.has(pattern))
    }
  }

  claim every context: Context, value: Value {
    all_hold(context, old places, value)
      == (all_hold(context, places, value)
        and group_accepts(context, :properties(result.0, result.1, none), value))
  }

  claim result.0.names == names and result.1.names == patterns
  claim every target: Target, limit: Size {
    if are_supported(target, limit, old places) {
      are_supported(target, limit, places)
        and (every each in result.0.schemas { uses_only(target, limit, each) })
        and every each in result.1.schemas { uses_only(target, limit, each) }
    }
  }

  by_name = take_places(edit places, names.map(name => Place.property(name)))
  by_pattern = take_places(edit places, patterns.map(pattern => Place.matching(pattern)))
  (
    SchemasByName { names, schemas: by_name },
    SchemasByName { names: patterns, schemas: by_pattern },
  )
}

fn take_places(edit places: Places, wanted: [Place]) -> List<Layout> {
  proved require every place in wanted { place is not :other_properties(_, _) }
  claim every other: Place {
    is_waiting(places, other) == (is_waiting(old places, other) and not wanted.has(other))
  }

  claim every context: Context, value: Value {
    all_hold(context, old places, value)
      == (all_hold(context, places, value)
        and every at in 0..wanted.size { accepts_at(context, wanted[at], result[at], value) })
  }

  claim result.size == wanted.size
  claim every target: Target, limit: Size {
    if are_supported(target, limit, old places) {
      are_supported(target, limit, places)
        and every each in result { uses_only(target, limit, each) }
    }
  }

  var schemas = List<Layout>()
  for place in wanted { schemas.push(take_place(edit places, place)) }

  schemas
}

// Lays out the constraints on a place, and clears them so that they aren't written twice.
fn take_place(edit places: Places, place: Place) -> Layout {
  claim every other: Place {
    is_waiting(places, other) == (is_waiting(old places, other) and other != place)
  }

  claim every context: Context, value: Value {
    all_hold(context, old places, value)
      == (all_hold(context, places, value) and accepts_at(context, place, result, value))
  }

  claim every target: Target, limit: Size {
    if are_supported(target, limit, old places) {
      are_supported(target, limit, places)
        and (uses_only(target, limit, result)
          or (place is :other_properties(_, _) and result is :boolean(false)))
    }
  }

  edit constraints = places.get(place) else return :boolean(true)
  lay_out(all_of(replace(edit constraints, [])))
}
