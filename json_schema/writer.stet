// Writes a Document as a JSON Schema of draft 2020-12. It only spells out what arrange.stet chose.

import json

import ../model/constraint { Constraint }
import ../model/document { Document }
import ../model/heading { Heading }
import ../model/rule { Rule }
import ./arrange
import ./layout { Group, Layout, SchemasByName, Object }

// `names` are those of the definitions.
data Style { names: [Text], may_write_true: Bool = true }

pub fn write(document: Document, heading: Heading, may_write_true: Bool) -> Text {
  style = Style { names: document.names, may_write_true }
  outline = arrange.outline(document, heading)
  :object(root) = outline.root else return schema(outline.root, style)

  var definitions = List<Text>()
  for index, written in outline.definitions {
    if written is some(body) {
      definitions.push(member(document.names[index], schema(body, style)))
    }
  }

  var written = optional_text("title", outline.heading.title)
    + optional_text("description", outline.heading.description)
    + keywords(root, style)
  if not definitions.is_empty() { written.push(member("$defs", object(definitions))) }
  object(written)
}

// Writes one constraint, given the names of its document's definitions.
pub fn write_part(constraint: Constraint, names: [Text]) -> Text {
  schema(arrange.lay_out(constraint), Style { names })
}

// allow(may-not-terminate): it walks a tree.
fn schema(layout: Layout, style: Style) -> Text {
  match layout {
    :boolean(true) if not style.may_write_true => object([])
    :boolean(verdict) => "{verdict}"
    :object(written) => object(keywords(written, style))
  }
}

fn keywords(written: Object, style: Style) -> List<Text> {
  written.groups.flat_map(group => members(group, style))
}

fn members(group: Group, style: Style) -> List<Text> {
  keyword = group.family()
  match group {
    :rule(rule) => [member(keyword, argument_of(rule))]
    :required(listed) => [member(keyword, json.encode(listed))]
    :text(:pattern(text) | :format(text)) => [member(keyword, json.quote(text))]
    :items(prefix, rest) => list("prefixItems", prefix, style) + optional(keyword, rest, style)
    :properties(by_name, by_pattern, rest) => named(keyword, by_name, style)
      + named("patternProperties", by_pattern, style)
      + optional("additionalProperties", rest, style)
    :property_names(inner) | :negation(inner) => [member(keyword, schema(inner, style))]
    :all_of(parts) | :any_of(parts) | :one_of(parts) => list(keyword, parts, style)
    :conditional(test, yes, no) => [member(keyword, schema(test, style))]
      + optional("then", yes, style)
      + optional("else", no, style)
    :reference(index) => [member(keyword, json.quote(uri_of(style.names[index])))]
  }
}

fn optional(keyword: Str, layout: Layout?, style: Style) -> List<Text> {
  if layout is some(given) { [member(keyword, schema(given, style))] } else { [] }
}

fn optional_text(keyword: Str, text: Text?) -> List<Text> {
  if text is some(given) { [member(keyword, json.quote(given))] } else { [] }
}

fn list(keyword: Str, parts: [Layout], style: Style) -> List<Text> {
  if parts.is_empty() { return [] }

  [member(keyword, array(parts.map(part => schema(part, style))))]
}

fn named(keyword: Str, parts: SchemasByName, style: Style) -> List<Text> {
  if parts.names.is_empty() { return [] }

  written = List.filled_by(
    parts.names.size,
    at => member(parts.names[at], schema(parts.schemas[at], style)),
  )
  [member(keyword, object(written))]
}

fn argument_of(rule: Rule) -> Text {
  match rule {
    :types([only]) => json.quote(only.name)
    :types(types) => array(types.map(declared => json.quote(declared.name)))
    :values(values) => array(values.map(value => value.json()))
    :bound(bound) => bound.limit.json()
    :multiple_of(step) => step.json()
    :multiple_of_all(_, least) => least.json()
    :at_least(_, count) | :at_most(_, count) => "{count}"
    :unique_items => "true"
    :required(name) => array([json.quote(name)])
  }
}

fn uri_of(name: Str) -> Text {
  "#/$defs/{name.replace("~", "~0").replace("/", "~1").percent_encode()}"
}

fn member(name: Str, written: Str) -> Text { "{json.quote(name)}:{written}" }

fn object(members: [Text]) -> Text { "\{{members.join(",")}}" }

fn array(items: [Text]) -> Text { "[{items.join(",")}]" }
