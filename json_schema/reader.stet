// Reads a JSON Schema. A keyword that isn't understood is refused, since skipping it could let
// through values that the author meant to reject.

import json { Tree }

import /model/combine { all_of, any_of, inside, negation }
import /model/constraint { Constraint, anything, nothing }
import /model/document { Document }
import /model/number { Number }
import /model/rule { Bound, Measure, Side, Type }
import /model/value { Value }

// `pointer` is the place in the schema, as in #/properties/age/minimum.
pub data InvalidSchema { pointer: Text, reason: Text }

pub InvalidSchema is Shown {
  fn text(self) -> Text { "{@pointer}: {@reason}" }
}

// These don't affect which values pass.
const annotations: List<Text> = [
  "title", "description", "default", "examples", "deprecated", "readOnly", "writeOnly",
  "contentEncoding", "contentMediaType", "$comment", "$defs", "definitions",
]

type Reader { is_draft_7: Bool }

pub fn read(source: Tree) -> Document fails InvalidSchema {
  var reader = Reader { is_draft_7: is_draft_7(source) }
  Document.new(reader.schema(source, "#"), [], [])
}

fn is_draft_7(source: Tree) -> Bool {
  dialect = source.get("$schema") else return false
  match text_of(dialect, "#/$schema").trim_suffix("#").cut(':').1 else "" {
    "//json-schema.org/draft/2020-12/schema" => false
    "//json-schema.org/draft-07/schema" => true
    else => fail invalid("#/$schema", "must be draft 2020-12 or draft 7")
  }
}

// allow(may-not-terminate): it walks a JSON tree, whose depth the parser has limited.
fn Reader.schema(edit self, node: Tree, pointer: Str) -> Constraint {
  if node is :bool(accepts_all) {
    return if accepts_all { anything() } else { nothing() }
  }

  :object(fields) = node else fail invalid(pointer, "must be an object, true or false")

  var parts = List<Constraint>()
  for at, keyword in fields.names {
    is_header = pointer == "#" and keyword is "$schema" | "$id"
    if is_header or annotations.has(keyword) or keyword.starts_with("x-") { continue }

    parts.push(@keyword(keyword, fields.values[at], node, pointer))
  }

  all_of(parts)
}

fn Reader.keyword(
  edit self,
  keyword: Str,
  argument: Tree,
  parent: Tree,
  parent_pointer: Str,
) -> Constraint {
  pointer = below(parent_pointer, keyword)
  match keyword {
    "type" => :rule(:types(types_of(argument, pointer)))
    "const" => :rule(:values([value_of(argument, pointer)]))
    "enum" => {
      values = items_of(argument, pointer).map(item => value_of(item, pointer))
      if values.is_empty() { nothing() } else { :rule(:values(Set.of(values).keys())) }
    }
    "minimum" => bound(:lower, false, argument, pointer)
    "maximum" => bound(:upper, false, argument, pointer)
    "exclusiveMinimum" => bound(:lower, true, argument, pointer)
    "exclusiveMaximum" => bound(:upper, true, argument, pointer)
    "multipleOf" => {
      step = number_of(argument, pointer)
      if not Number.int(0).is_below(step) { fail invalid(pointer, "must be more than 0") }
      :rule(:multiple_of(step))
    }
    "minLength" => at_least(:characters, count_of(argument, pointer))
    "maxLength" => :rule(:at_most(:characters, count_of(argument, pointer)))
    "minItems" => at_least(:items, count_of(argument, pointer))
    "maxItems" => :rule(:at_most(:items, count_of(argument, pointer)))
    "minProperties" => at_least(:properties, count_of(argument, pointer))
    "maxProperties" => :rule(:at_most(:properties, count_of(argument, pointer)))
    "pattern" => :text(:pattern(text_of(argument, pointer)))
    "format" => :text(:format(text_of(argument, pointer)))
    "uniqueItems" => {
      is_on = argument.as_bool() else fail invalid(pointer, "must be true or false")
      if is_on { :rule(:unique_items) } else { anything() }
    }
    "required" => required(argument, pointer)
    "prefixItems" => {
      schemas = @schemas(argument, pointer)
      all_of(List.filled_by(schemas.size, at => inside(:item(at), schemas[at])))
    }
    "items" => {
      start = parent.list_at("prefixItems")?.size else 0
      inside(:items_from(start), @schema(argument, pointer))
    }
    "contains" => {
      has_none = inside(:items_from(0), negation(@schema(argument, pointer)))
      negation(all_of([:rule(:types([:array])), has_none]))
    }
    "properties" => each_member(argument, pointer, (name, member, member_pointer) => {
      inside(:property(name), @schema(member, member_pointer))
    })
    "additionalProperties" => {
      names: List<Text> = if parent.get("properties") is some(:object(listed)) {
        listed.names
      } else {
        []
      }

      inside(:other_properties(names), @schema(argument, pointer))
    }
    "dependentRequired" => each_member(argument, pointer, (name, member, member_pointer) => {
      if_present(name, required(member, member_pointer))
    })
    "dependentSchemas" => each_member(argument, pointer, (name, member, member_pointer) => {
      if_present(name, @schema(member, member_pointer))
    })
    "allOf" => all_of(@schemas(argument, pointer))
    "anyOf" => any_of(@schemas(argument, pointer))
    "oneOf" => :one_of(@schemas(argument, pointer))
    "not" => negation(@schema(argument, pointer))
    "if" => :conditional(
      @schema(argument, pointer),
      @branch("then", parent, parent_pointer),
      @branch("else", parent, parent_pointer),
    )
    "then" | "else" => anything()  // These are read with their `if`, and mean nothing without one.
    else => fail invalid(pointer, "isn't a keyword that this package understands")
  }
}

fn Reader.schemas(edit self, list: Tree, pointer: Str) -> List<Constraint> {
  items = items_of(list, pointer)
  if items.is_empty() { fail invalid(pointer, "must have at least one schema") }

  var schemas = List<Constraint>()
  for at, item in items { schemas.push(@schema(item, "{pointer}/{at}")) }
  schemas
}

fn Reader.branch(edit self, keyword: Str, parent: Tree, parent_pointer: Str) -> Constraint {
  @schema(parent.get(keyword) else return anything(), below(parent_pointer, keyword))
}

// Joins the constraints that `read_member` makes of each member's name, value and pointer.
fn each_member(
  node: Tree,
  pointer: Str,
  read_member: fn(Str, Tree, Str) -> Constraint fails InvalidSchema,
) -> Constraint {
  :object(fields) = node else fail invalid(pointer, "must be an object")
  var parts = List<Constraint>()
  for at, name in fields.names {
    parts.push(read_member(name, fields.values[at], below(pointer, name)))
  }

  all_of(parts)
}

fn bound(side: Side, is_exclusive: Bool, limit: Tree, pointer: Str) -> Constraint {
  :rule(:bound(Bound { side, is_exclusive, limit: number_of(limit, pointer) }))
}

fn at_least(measure: Measure, count: Int) -> Constraint {
  if count == 0 { anything() } else { :rule(:at_least(measure, count)) }
}

fn required(names: Tree, pointer: Str) -> Constraint {
  all_of(items_of(names, pointer).map(name => Constraint.rule(:required(text_of(name, pointer)))))
}

fn if_present(name: Str, take then: Constraint) -> Constraint {
  :conditional(all_of([:rule(:types([:object])), :rule(:required(name))]), then, anything())
}

fn types_of(node: Tree, pointer: Str) -> List<Type> {
  if node is :text(_) { return [type_of(node, pointer)] }

  types = items_of(node, pointer).map(name => type_of(name, pointer))
  if types.is_empty() { fail invalid(pointer, "must name a type") }
  Set.of(types).keys()
}

fn type_of(node: Tree, pointer: Str) -> Type {
  name = text_of(node, pointer)
  Type.from_name(name) else fail invalid(pointer, "{json.quote(name)} isn't a type")
}

fn count_of(node: Tree, pointer: Str) -> Int {
  if number_of(node, pointer) is :int(count) and count >= 0 { return count }
  fail invalid(pointer, "must be a whole number from 0 to {Int.max_value()}")
}

fn number_of(node: Tree, pointer: Str) -> Number {
  :number(amount) = value_of(node, pointer) else fail invalid(pointer, "must be a number")
  amount
}

fn value_of(node: Tree, pointer: Str) -> Value {
  value.read(node.root()) catch error { fail invalid(pointer, "{error.reason}") }
}

fn text_of(node: Tree, pointer: Str) -> Str {
  from node

  node.as_text() else fail invalid(pointer, "must be a string")
}

fn items_of(node: Tree, pointer: Str) -> [Tree] {
  from node

  :list(items) = node else fail invalid(pointer, "must be an array")
  items
}

fn below(pointer: Str, name: Str) -> Text {
  "{pointer}/{name.replace("~", "~0").replace("/", "~1")}"
}

fn invalid(pointer: Str, reason: Str) -> InvalidSchema { InvalidSchema { pointer, reason } }
