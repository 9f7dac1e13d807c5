// Chooses the keywords that a constraint is written with.

import ../model/combine { all_of }
import ../model/constraint { Constraint, Place }
import ../model/document { Document }
import ./layout { Group, Layout, Named, Object, Outline }

// The constraints on each place inside a value that have yet to be laid out.
type Places = Map<Place, List<Constraint>>

// Definitions that the root doesn't lead to are left out.
pub fn outline(document: Document) -> Outline {
  var definitions = List<Layout?>()
  for index, is_used in document.used_definitions() {
    definitions.push(if is_used { lay_out(document.definitions[index]) } else { none })
  }

  Outline { root: lay_out(document.root), definitions }
}

// allow(may-not-terminate): it walks a tree.
pub fn lay_out(constraint: Constraint) -> Layout {
  if constraint.is_anything() { return :boolean(true) }

  var groups = List<Group>(), required = Set<Text>(), places = Places()
  for part in constraint.conjuncts() {
    match part {
      :rule(:required(name)) => required.add(name)
      :inside(place, inner) => places.get_or_insert(place, []).push(inner)

      // JSON Schema allows no empty list here.
      :any_of([]) | :one_of([]) => return :boolean(false)
      else => groups.push(group_of(part))
    }
  }

  if required.size > 0 { groups.push(:required(required.keys())) }
  groups.append(closed_groups(edit places))
  groups.append(open_groups(places))
  :object(Object(groups))
}

fn group_of(part: Constraint) -> Group {
  match part {
    :rule(rule) => :rule(rule)
    :text(check) => :text(check)
    :all_of(_) | :inside(_, _) => panic("these have no group of their own")
    :any_of(branches) => :any_of(each_laid_out(branches))
    :one_of(branches) => :one_of(each_laid_out(branches))
    :negation(inner) => :negation(lay_out(inner))
    :conditional(test, yes, no) => :conditional(lay_out(test), branch(yes), branch(no))
    :reference(index) => :reference(index)
  }
}

fn each_laid_out(parts: [Constraint]) -> List<Layout> { parts.map(part => lay_out(part)) }

fn branch(constraint: Constraint) -> Layout? {
  if constraint.is_anything() { none } else { lay_out(constraint) }
}

// `items` and `additionalProperties` apply to what the keyword beside them doesn't list. So each
// gets exactly the list that it was read with, and any other place is left for `open_groups`.
fn closed_groups(edit places: Places) -> List<Group> {
  var groups = List<Group>()
  for place in places.keys() {
    if closed_group(edit places, place) is some(group) { groups.push(group) }
  }

  groups
}

fn closed_group(edit places: Places, place: Place) -> Group? {
  match place {
    :items_from(start) => {
      prefix = take_places(edit places, first_items(start))
      Group.items(prefix, take_place(edit places, place))
    }
    :other_properties(names, patterns) => {
      (by_name, by_pattern) = take_properties(edit places, names, patterns)
      Group.properties(by_name, by_pattern, take_place(edit places, place))
    }
    :names => Group.property_names(take_place(edit places, place))
    :item(_) | :property(_) | :matching(_) => none
  }
}

fn open_groups(take places: Places) -> List<Group> {
  var item_count: Size = 0, names = List<Text>(), patterns = List<Text>()
  for place, constraints in places {
    if constraints.is_empty() { continue }
    if place is :item(at) { item_count = max(item_count, at + 1) }
    if place is :property(name) { names.push(name) }
    if place is :matching(pattern) { patterns.push(pattern) }
  }

  var groups = List<Group>()
  if item_count > 0 {
    groups.push(:items(take_places(edit places, first_items(item_count)), none))
  }

  if names.size + patterns.size > 0 {
    (by_name, by_pattern) = take_properties(edit places, names, patterns)
    groups.push(:properties(by_name, by_pattern, none))
  }

  groups
}

fn first_items(count: Size) -> List<Place> { List.filled_by(count, at => Place.item(at)) }

fn take_properties(edit places: Places, names: List<Text>, patterns: List<Text>) -> (Named, Named) {
  by_name = take_places(edit places, names.map(name => Place.property(name)))
  by_pattern = take_places(edit places, patterns.map(pattern => Place.matching(pattern)))
  (Named { names, schemas: by_name }, Named { names: patterns, schemas: by_pattern })
}

fn take_places(edit places: Places, wanted: [Place]) -> List<Layout> {
  var schemas = List<Layout>()
  for place in wanted { schemas.push(take_place(edit places, place)) }
  schemas
}

// Lays out the constraints on a place, and clears them so that they aren't written twice.
fn take_place(edit places: Places, place: Place) -> Layout {
  edit constraints = places.get(place) else return :boolean(true)
  lay_out(all_of(replace(edit constraints, [])))
}
