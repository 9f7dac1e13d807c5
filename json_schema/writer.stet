// Writes a Document as a JSON Schema of draft 2020-12.

import json

import ../model/combine { all_of }
import ../model/constraint { Constraint, Place }
import ../model/document { Document }
import ../model/rule { Measure, Rule, Side }

// A member of a JSON object. Its value is already JSON.
data Keyword { name: Text, json: Text }

// Keywords that are read together, as `if` is with `then`, and so have to share an object.
type Group = List<Keyword>

// The constraints on each place inside a value.
type Places = Map<Place, List<Constraint>>

// Definitions that the root doesn't lead to are left out.
pub fn write(document: Document) -> Text {
  is_used = document.used_definitions()
  var definitions = List<Keyword>()
  for index, body in document.definitions {
    if is_used[index] {
      definitions.push(keyword(document.names[index], write_part(body, document.names)))
    }
  }

  if definitions.is_empty() { return write_part(document.root, document.names) }
  object(keywords(document.root, document.names) + [keyword("$defs", object(definitions))])
}

// Writes one constraint, given the names of its document's definitions.
// allow(may-not-terminate): it walks a tree.
pub fn write_part(constraint: Constraint, names: [Text]) -> Text {
  if constraint.is_anything() { return "true" }
  if constraint.is_nothing() { return "false" }

  object(keywords(constraint, names))
}

// Puts as many groups as it can in one object, and the others in its `allOf`.
fn keywords(constraint: Constraint, names: [Text]) -> List<Keyword> {
  groups = groups_of(constraint.conjuncts(), names)
  var shared = List<Keyword>(), families = Set<Text>(), apart = List<Text>()
  for group in groups {
    family = family_of(group[0].name)

    // Validators of older drafts ignore whatever stands beside a `$ref`.
    if families.has(family) or (family == "$ref" and groups.size > 1) {
      apart.push(object(group))
    } else {
      families.add(family)
      shared.extend(group)
    }
  }

  if not apart.is_empty() { shared.push(keyword("allOf", array(apart))) }
  shared
}

// Two groups of one family would clash in an object, or change each other's meaning.
fn family_of(name: Str) -> Text {
  match name {
    "patternProperties" | "additionalProperties" => "properties"
    "prefixItems" => "items"
    else => name
  }
}

fn groups_of(parts: [read Constraint], names: [Text]) -> List<Group> {
  var groups = List<Group>(), required = Set<Text>(), places = Places()
  for part in parts {
    match part {
      :rule(:required(name)) => required.add(name)
      :rule(rule) => groups.push([rule_keyword(rule)])
      :text(:pattern(pattern)) => groups.push([keyword("pattern", json.quote(pattern))])
      :text(:format(format)) => groups.push([keyword("format", json.quote(format))])
      :inside(place, inner) => places.get_or_insert(place, []).push(inner)
      :all_of(_) => panic("the conjuncts are flat")
      :any_of(listed) => groups.push([choice("anyOf", listed, names)])
      :one_of(listed) => groups.push([choice("oneOf", listed, names)])
      :negation(inner) => groups.push([keyword("not", write_part(inner, names))])
      :conditional(test, yes, no) => {
        var group: Group = [keyword("if", write_part(test, names))]
        if not yes.is_anything() { group.push(keyword("then", write_part(yes, names))) }
        if not no.is_anything() { group.push(keyword("else", write_part(no, names))) }
        groups.push(group)
      }
      :reference(index) => groups.push([keyword("$ref", json.quote(uri_of(names[index])))])
    }
  }

  if required.size > 0 {
    groups.push([keyword("required", json.encode(required.keys()))])
  }

  groups + place_groups(places, names)
}

// `items` and `additionalProperties` apply to what the keyword beside them doesn't list. So each
// gets exactly the list that it was read with, and any other place goes in a group of its own.
fn place_groups(take places: Places, names: [Text]) -> List<Group> {
  var groups = List<Group>()
  for place in places.keys() {
    match place {
      :items_from(start) => groups.push(
        prefix_items(edit places, start, names)
          + [keyword("items", take_place(edit places, place, names))]
      )
      :other_properties(listed, patterns) => groups.push(
        properties(edit places, listed, patterns, names)
          + [keyword("additionalProperties", take_place(edit places, place, names))]
      )
      :names => groups.push([keyword("propertyNames", take_place(edit places, place, names))])
      :item(_) | :property(_) | :matching(_) => {}
    }
  }

  var item_count: Size = 0, listed = List<Text>(), patterns = List<Text>()
  for place, constraints in places {
    if constraints.is_empty() { continue }
    if place is :item(at) { item_count = max(item_count, at + 1) }
    if place is :property(name) { listed.push(name) }
    if place is :matching(pattern) { patterns.push(pattern) }
  }

  groups.push(prefix_items(edit places, item_count, names))
  groups.push(properties(edit places, listed, patterns, names))
  groups.retain(group => not group.is_empty())
  groups
}

fn prefix_items(edit places: Places, count: Size, names: [Text]) -> Group {
  if count == 0 { return [] }

  [
    keyword(
      "prefixItems",
      array(List.filled_by(count, at => take_place(edit places, :item(at), names))),
    ),
  ]
}

fn properties(edit places: Places, listed: [Text], patterns: [Text], names: [Text]) -> Group {
  by_name = listed.map(name => keyword(name, take_place(edit places, :property(name), names)))
  by_pattern =
    patterns.map(pattern => keyword(pattern, take_place(edit places, :matching(pattern), names)))

  var group = Group()
  if not by_name.is_empty() { group.push(keyword("properties", object(by_name))) }
  if not by_pattern.is_empty() { group.push(keyword("patternProperties", object(by_pattern))) }
  group
}

// Writes the constraints on a place, and clears them so that they aren't written twice.
fn take_place(edit places: Places, place: Place, names: [Text]) -> Text {
  edit constraints = places.get(place) else return "true"
  write_part(all_of(replace(edit constraints, [])), names)
}

fn choice(name: Str, parts: [Constraint], names: [Text]) -> Keyword {
  // JSON Schema allows no empty list here.
  if parts.is_empty() { return keyword("not", "true") }

  keyword(name, array(parts.map(part => write_part(part, names))))
}

fn rule_keyword(rule: Rule) -> Keyword {
  match rule {
    :types([only]) => keyword("type", json.quote(only.name))
    :types(types) => keyword("type", array(types.map(declared => json.quote(declared.name))))
    :values(values) => keyword("enum", array(values.map(value => value.json())))
    :bound(bound) => keyword(bound_name(bound.side, bound.is_exclusive), bound.limit.json())
    :multiple_of(step) => keyword("multipleOf", step.json())
    :at_least(measure, count) => keyword("min{measure_name(measure)}", "{count}")
    :at_most(measure, count) => keyword("max{measure_name(measure)}", "{count}")
    :unique_items => keyword("uniqueItems", "true")
    :required(name) => keyword("required", array([json.quote(name)]))
  }
}

table bound_name(side: Side, is_exclusive: Bool) -> Str {
  :lower | false => "minimum"
  :lower | true  => "exclusiveMinimum"
  :upper | false => "maximum"
  :upper | true  => "exclusiveMaximum"
}

table measure_name(measure: Measure) -> Str {
  :characters => "Length"
  :items      => "Items"
  :properties => "Properties"
}

pub fn uri_of(name: Str) -> Text {
  "#/$defs/{name.replace("~", "~0").replace("/", "~1").percent_encode()}"
}

fn keyword(name: Str, take written: Text) -> Keyword { Keyword { name, json: written } }

fn object(members: [Keyword]) -> Text {
  "\{{members.map(member => "{json.quote(member.name)}:{member.json}").join(",")}}"
}

fn array(items: [Text]) -> Text { "[{items.join(",")}]" }
