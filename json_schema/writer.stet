// Writes a Document as a JSON Schema of draft 2020-12. It only spells out what arrange.stet chose.

import json

import ../model/constraint { Constraint }
import ../model/document { Document }
import ../model/rule { Rule }
import ./arrange
import ./layout { Group, Layout, Named, Object }

pub fn write(document: Document) -> Text {
  outline = arrange.outline(document)
  var definitions = List<Text>()
  for index, written in outline.definitions {
    if written is some(body) {
      definitions.push(member(document.names[index], schema(body, document.names)))
    }
  }

  if outline.root is :object(root) and not definitions.is_empty() {
    object(keywords(root, document.names) + [member("$defs", object(definitions))])
  } else {
    schema(outline.root, document.names)
  }
}

// Writes one constraint, given the names of its document's definitions.
pub fn write_part(constraint: Constraint, names: [Text]) -> Text {
  schema(arrange.lay_out(constraint), names)
}

// allow(may-not-terminate): it walks a tree.
fn schema(layout: Layout, names: [Text]) -> Text {
  match layout {
    :boolean(verdict) => "{verdict}"
    :object(written) => object(keywords(written, names))
  }
}

fn keywords(written: Object, names: [Text]) -> List<Text> {
  written.groups.flat_map(group => members(group, names))
}

fn members(group: Group, names: [Text]) -> List<Text> {
  keyword = group.family()
  match group {
    :rule(rule) => [member(keyword, argument_of(rule))]
    :required(listed) => [member(keyword, json.encode(listed))]
    :text(:pattern(text) | :format(text)) => [member(keyword, json.quote(text))]
    :items(prefix, rest) => list("prefixItems", prefix, names) + optional(keyword, rest, names)
    :properties(by_name, by_pattern, rest) => named(keyword, by_name, names)
      + named("patternProperties", by_pattern, names)
      + optional("additionalProperties", rest, names)
    :property_names(inner) | :negation(inner) => [member(keyword, schema(inner, names))]
    :all_of(parts) | :any_of(parts) | :one_of(parts) => list(keyword, parts, names)
    :conditional(test, yes, no) => [member(keyword, schema(test, names))]
      + optional("then", yes, names)
      + optional("else", no, names)
    :reference(index) => [member(keyword, json.quote(uri_of(names[index])))]
  }
}

fn optional(keyword: Str, layout: Layout?, names: [Text]) -> List<Text> {
  if layout is some(given) { [member(keyword, schema(given, names))] } else { [] }
}

fn list(keyword: Str, parts: [Layout], names: [Text]) -> List<Text> {
  if parts.is_empty() { return [] }

  [member(keyword, array(parts.map(part => schema(part, names))))]
}

fn named(keyword: Str, parts: Named, names: [Text]) -> List<Text> {
  if parts.names.is_empty() { return [] }

  written = List.filled_by(
    parts.names.size,
    at => member(parts.names[at], schema(parts.schemas[at], names)),
  )
  [member(keyword, object(written))]
}

fn argument_of(rule: Rule) -> Text {
  match rule {
    :types([only]) => json.quote(only.name)
    :types(types) => array(types.map(declared => json.quote(declared.name)))
    :values(values) => array(values.map(value => value.json()))
    :bound(bound) => bound.limit.json()
    :multiple_of(step) => step.json()
    :at_least(_, count) | :at_most(_, count) => "{count}"
    :unique_items => "true"
    :required(name) => array([json.quote(name)])
  }
}

fn uri_of(name: Str) -> Text {
  "#/$defs/{name.replace("~", "~0").replace("/", "~1").percent_encode()}"
}

fn member(name: Str, written: Str) -> Text { "{json.quote(name)}:{written}" }

fn object(members: [Text]) -> Text { "\{{members.join(",")}}" }

fn array(items: [Text]) -> Text { "[{items.join(",")}]" }
