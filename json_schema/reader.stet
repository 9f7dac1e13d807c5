// Reads a JSON Schema. A keyword that isn't understood is refused, since skipping it could let
// through values that the author meant to reject.

import graph
import json { Tree }

import ../model/combine { all_of, any_of, inside, negation }
import ../model/constraint { Constraint, Place, anything, nothing }
import ../model/document { Document, unique_names }
import ../model/format_ranges { with_all_ranges }
import ../model/heading { Heading }
import ../model/number { Number }
import ../model/rule { Bound, Measure, Side, Type }
import ../model/value { Value }

// `pointer` is the place in the schema, as in #/properties/age/minimum.
pub data InvalidSchema { pointer: Text, reason: Text }

pub InvalidSchema is Shown {
  fn text(self) -> Text { "{@pointer}: {@reason}" }
}

// These don't affect which values pass.
const annotations: List<Text> = [
  "title", "description", "default", "examples", "deprecated", "readOnly", "writeOnly",
  "contentEncoding", "contentMediaType", "$comment", "$defs", "definitions",
]

// What becomes of a property that checks nothing. It's kept for a form's sake, but no form is drawn
// from a schema that only gives a verdict, such as one inside a choice, a `not` or an `if`.
type EmptyFields = kept | dropped

// Each place that a `$ref` points to becomes a definition, and `pointers` has them in order.
type Reader {
  source: read Tree,
  is_draft_7: Bool,
  pointers: List<Text> = [],
  positions: Map<Text, Size> = Map(),
}

pub fn read(source: Tree) -> Document fails InvalidSchema {
  // The first reading finds the definitions, and the second numbers them in a Document's order.
  var scout = Reader { source, is_draft_7: is_draft_7(source) }
  _ = scout.schema(source, "#", :kept)
  order = scout.in_order(scout.definitions())

  var reader = Reader { source, is_draft_7: scout.is_draft_7 }
  for position in order { _ = reader.position_of(scout.pointers[position]) }
  root = if reader.positions.get("#") is some(position) {
    :reference(position)
  } else {
    reader.schema(source, "#", :kept)
  }

  definitions = reader.definitions()
  with_all_ranges(Document.new(root, definitions, unique_names(reader.pointers.map(name_of))))
}

// A title or a description that isn't a string is dropped.
pub fn read_heading(source: Tree) -> Heading {
  Heading {
    title: source.get("title")?.as_text(),
    description: source.get("description")?.as_text(),
  }
}

fn Reader.definitions(edit self) -> List<Constraint> {
  var definitions = List<Constraint>()

  // allow(may-not-terminate): reading one may find more, but the source has only so many places.
  while @pointers.get(definitions.size) is some(pointer) {
    node = find(@source, pointer) else panic("a pointer is checked before it's kept")
    definitions.push(@schema(node, pointer, :kept))
  }

  definitions
}

// Puts each definition after those that it refers to. In a cycle, that's only possible for those
// that it applies to the value itself.
fn Reader.in_order(self, definitions: [Constraint]) -> List<Size> {
  direct = graph.Graph.of_lists(definitions.map(body => body.direct_references()))
  var order = direct.reverse_toposort() catch cycle {
    fail invalid(@pointers[cycle.nodes[0]], "refers to itself with no item or property in between")
  }

  cycles =
    graph.Graph.of_lists(definitions.map(body => body.references())).strongly_connected_components()
  order.sort_by(position => cycles.labels[position])
  order.map(position => Size(position))
}

fn Reader.reference(edit self, uri: Str, parent: Tree, pointer: Str) -> Constraint {
  if not (uri == "#" or uri.starts_with("#/")) {
    fail invalid(pointer, "must point into this schema, as #/$defs/name does")
  }

  // Draft 7 ignores the keywords beside a `$ref`, and later drafts don't, so its author and the
  // readers of our output could disagree.
  if @is_draft_7 and parent is :object(fields) {
    if fields.names.any(name => not (name is "$ref" | "$schema" | "$id" or is_annotation(name))) {
      fail invalid(pointer, "has constraints beside it, which draft 7 ignores")
    }
  }

  target = uri.percent_decode() else fail invalid(pointer, "has a malformed % escape")
  if find(@source, target) is none { fail invalid(pointer, "points to nothing in this schema") }
  :reference(@position_of(target))
}

fn Reader.position_of(edit self, pointer: Str) -> Size {
  if @positions.get(pointer) is some(position) { return position }

  position = @pointers.size
  @positions[pointer] = position
  @pointers.push(pointer)
  position
}

fn find(source: Tree, pointer: Str) -> read Tree? {
  from source

  var node: read Tree = source
  for step in pointer.split('/').list()[1..] {
    node = match node {
      :list(items) => try items.get(try step.to_int())
      else => try node.get(unescaped(step))
    }

    // An `$id` begins another schema, in which # means something else.
    if node.get("$id") is some(:text(_)) { return none }
  }

  node
}

fn name_of(pointer: Str) -> Text { unescaped(pointer.cut_last('/').1 else "root") }

fn unescaped(step: Str) -> Text { step.replace("~1", "/").replace("~0", "~") }

fn is_annotation(keyword: Str) -> Bool { annotations.has(keyword) or keyword.starts_with("x-") }

fn is_draft_7(source: Tree) -> Bool {
  dialect = source.get("$schema") else return false
  match text_of(dialect, "#/$schema").trim_suffix("#").cut(':').1 else "" {
    "//json-schema.org/draft/2020-12/schema" => false
    "//json-schema.org/draft-07/schema" => true
    else => fail invalid("#/$schema", "must be draft 2020-12 or draft 7")
  }
}

// allow(may-not-terminate): it walks a JSON tree, whose depth the parser has limited.
fn Reader.schema(edit self, node: Tree, pointer: Str, empty_fields: EmptyFields) -> Constraint {
  if node is :bool(accepts_all) {
    return if accepts_all { anything() } else { nothing() }
  }

  :object(fields) = node else fail invalid(pointer, "must be an object, true or false")

  var parts = List<Constraint>()
  for at, keyword in fields.names {
    is_header = pointer == "#" and keyword is "$schema" | "$id"
    if is_header or is_annotation(keyword) { continue }

    parts.push(@keyword(keyword, fields.values[at], node, pointer, empty_fields))
  }

  all_of(parts)
}

fn Reader.keyword(
  edit self,
  keyword: Str,
  argument: Tree,
  parent: Tree,
  parent_pointer: Str,
  empty_fields: EmptyFields,
) -> Constraint {
  pointer = below(parent_pointer, keyword)

  // To check one of these would reject values that a validator of draft 7 accepts, and to skip it
  // could let through what the author meant to reject.
  if @is_draft_7 and keyword is "prefixItems" | "dependentRequired" | "dependentSchemas" {
    fail invalid(pointer, "is from a later draft, and draft 7 ignores it")
  }

  match keyword {
    "type" => :rule(:types(types_of(argument, pointer)))
    "const" => :rule(:values([value_of(argument, pointer)]))
    "enum" => {
      values = items_of(argument, pointer).map(item => value_of(item, pointer))
      if values.is_empty() { nothing() } else { :rule(:values(Set.of(values).keys())) }
    }
    "minimum" => bound(:lower, false, argument, pointer)
    "maximum" => bound(:upper, false, argument, pointer)
    "exclusiveMinimum" => bound(:lower, true, argument, pointer)
    "exclusiveMaximum" => bound(:upper, true, argument, pointer)
    "multipleOf" => {
      step = number_of(argument, pointer)
      if not Number.int(0).is_below(step) { fail invalid(pointer, "must be more than 0") }
      :rule(:multiple_of(step))
    }
    "minLength" => at_least(:characters, count_of(argument, pointer))
    "maxLength" => :rule(:at_most(:characters, count_of(argument, pointer)))
    "minItems" => at_least(:items, count_of(argument, pointer))
    "maxItems" => :rule(:at_most(:items, count_of(argument, pointer)))
    "minProperties" => at_least(:properties, count_of(argument, pointer))
    "maxProperties" => :rule(:at_most(:properties, count_of(argument, pointer)))
    "pattern" => :text(:pattern(text_of(argument, pointer)))
    "format" => :text(:format(text_of(argument, pointer)))
    "uniqueItems" => {
      is_on = argument.as_bool() else fail invalid(pointer, "must be true or false")
      if is_on { :rule(:unique_items) } else { anything() }
    }
    "required" => required(argument, pointer)
    "prefixItems" => {
      schemas = @schemas(argument, pointer, empty_fields)
      all_of(List.filled_by(schemas.size, at => inside(:item(at), schemas[at])))
    }
    "items" => {
      start = parent.list_at("prefixItems")?.size else 0
      inside(:items_from(start), @schema(argument, pointer, empty_fields))
    }
    "contains" => {
      has_none = inside(:items_from(0), negation(@schema(argument, pointer, :dropped)))
      negation(all_of([:rule(:types([:array])), has_none]))
    }
    "properties" | "patternProperties" | "dependentRequired" | "dependentSchemas" =>
      @by_name(keyword, argument, pointer, empty_fields)
    "additionalProperties" => {
      others: Place =
        :other_properties(names_in(parent, "properties"), names_in(parent, "patternProperties"))
      inside(others, @schema(argument, pointer, empty_fields))
    }
    "propertyNames" => inside(:names, @schema(argument, pointer, :dropped))
    "$ref" => @reference(text_of(argument, pointer), parent, pointer)
    "allOf" => all_of(@schemas(argument, pointer, empty_fields))
    "anyOf" => any_of(@schemas(argument, pointer, :dropped))
    "oneOf" => :one_of(@schemas(argument, pointer, :dropped))
    "not" => negation(@schema(argument, pointer, :dropped))
    "if" => :conditional(
      @schema(argument, pointer, :dropped),
      @branch("then", parent, parent_pointer),
      @branch("else", parent, parent_pointer),
    )
    "then" | "else" => anything()  // These are read with their `if`, and mean nothing without one.
    else => fail invalid(pointer, "isn't a keyword that this package understands")
  }
}

fn Reader.schemas(
  edit self,
  list: Tree,
  pointer: Str,
  empty_fields: EmptyFields,
) -> List<Constraint> {
  items = items_of(list, pointer)
  if items.is_empty() { fail invalid(pointer, "must have at least one schema") }

  var schemas = List<Constraint>()
  for at, item in items { schemas.push(@schema(item, "{pointer}/{at}", empty_fields)) }
  schemas
}

fn Reader.branch(edit self, keyword: Str, parent: Tree, parent_pointer: Str) -> Constraint {
  @schema(parent.get(keyword) else return anything(), below(parent_pointer, keyword), :dropped)
}

// Reads a keyword that says something for each of several properties.
fn Reader.by_name(
  edit self,
  keyword: Str,
  argument: Tree,
  keyword_pointer: Str,
  empty_fields: EmptyFields,
) -> Constraint {
  :object(fields) = argument else fail invalid(keyword_pointer, "must be an object")
  var parts = List<Constraint>()
  for at, name in fields.names {
    member = fields.values[at]
    pointer = below(keyword_pointer, name)
    parts.push(match keyword {
      "dependentRequired" => if_present(name, required(member, pointer))
      "dependentSchemas" => if_present(name, @schema(member, pointer, :dropped))
      "patternProperties" => inside(:matching(name), @schema(member, pointer, empty_fields))
      else => property(name, @schema(member, pointer, empty_fields), empty_fields)
    })
  }

  all_of(parts)
}

fn property(name: Str, take inner: Constraint, empty_fields: EmptyFields) -> Constraint {
  match empty_fields {
    :kept => :inside(:property(name), inner)
    :dropped => inside(:property(name), inner)
  }
}

fn names_in(parent: Tree, keyword: Str) -> List<Text> {
  if parent.get(keyword) is some(:object(listed)) { listed.names } else { [] }
}

fn bound(side: Side, is_exclusive: Bool, limit: Tree, pointer: Str) -> Constraint {
  :rule(:bound(Bound { side, is_exclusive, limit: number_of(limit, pointer) }))
}

fn at_least(measure: Measure, count: Int) -> Constraint {
  if count == 0 { anything() } else { :rule(:at_least(measure, count)) }
}

fn required(names: Tree, pointer: Str) -> Constraint {
  all_of(items_of(names, pointer).map(name => Constraint.rule(:required(text_of(name, pointer)))))
}

fn if_present(name: Str, take then: Constraint) -> Constraint {
  :conditional(all_of([:rule(:types([:object])), :rule(:required(name))]), then, anything())
}

fn types_of(node: Tree, pointer: Str) -> List<Type> {
  if node is :text(_) { return [type_of(node, pointer)] }

  types = items_of(node, pointer).map(name => type_of(name, pointer))
  if types.is_empty() { fail invalid(pointer, "must name a type") }
  Set.of(types).keys()
}

fn type_of(node: Tree, pointer: Str) -> Type {
  name = text_of(node, pointer)
  Type.from_name(name) else fail invalid(pointer, "{json.quote(name)} isn't a type")
}

fn count_of(node: Tree, pointer: Str) -> Int {
  if number_of(node, pointer) is :int(count) and count >= 0 { return count }
  fail invalid(pointer, "must be a whole number from 0 to {Int.max_value()}")
}

fn number_of(node: Tree, pointer: Str) -> Number {
  :number(amount) = value_of(node, pointer) else fail invalid(pointer, "must be a number")
  amount
}

fn value_of(node: Tree, pointer: Str) -> Value {
  value.read(node.root()) catch error { fail invalid(pointer, "{error.reason}") }
}

fn text_of(node: Tree, pointer: Str) -> Str {
  from node

  node.as_text() else fail invalid(pointer, "must be a string")
}

fn items_of(node: Tree, pointer: Str) -> [Tree] {
  from node

  :list(items) = node else fail invalid(pointer, "must be an array")
  items
}

fn below(pointer: Str, name: Str) -> Text {
  "{pointer}/{name.replace("~", "~0").replace("/", "~1")}"
}

fn invalid(pointer: Str, reason: Str) -> InvalidSchema { InvalidSchema { pointer, reason } }
