// A slow, plain validator that works straight from a schema's JSON, as the drafts describe it.
// It shares no code with the package, and has to stay that way.

import big { Nat }
import json { Tree }

import ./samples { matches }

// References are followed in `root`. Many validators apply a format such as int32 to strings alone.
pub data Plain { root: Tree, knows_integer_formats: Bool = true }

// A schema, and a value that it's applied to.
pub data Check { schema: Tree, value: Tree }

pub fn tree_of(source: Text) -> Tree {
  json.parse_with(source, json.Options { max_depth: 10_000 }).tree()
}

pub fn Plain.of(source: Text) -> Plain { Plain { root: tree_of(source) } }

pub fn Plain.accepts(self, value: Text) -> Bool { @passes(@root, tree_of(value)) }

// allow(may-not-terminate): the schemas that it's given have no empty loops.
pub fn Plain.passes(self, schema: Tree, value: Tree) -> Bool {
  if schema is :bool(verdict) { return verdict }
  if @is_draft_7() and schema.get("$ref") is some(uri) { return @passes(@resolve(uri), value) }

  members(schema).all(((keyword, argument)) => {
    is_ignored =
      @is_draft_7() and keyword is "prefixItems" | "dependentRequired" | "dependentSchemas"
    is_ignored or @meets(keyword, argument, schema, value)
  })
}

fn Plain.is_draft_7(self) -> Bool { (@root.at("$schema").as_text() else "").contains("draft-07") }

pub fn Plain.resolve(self, uri: Tree) -> Tree {
  pointer = text(uri).percent_decode() else panic("a bad escape")
  var node: read Tree = @root
  for step in pointer.split('/').list()[1..] {
    node = node.get(step.replace("~1", "/").replace("~0", "~")) else panic("{pointer} is missing")
  }

  node
}

fn Plain.meets(self, keyword: Str, argument: Tree, schema: Tree, value: Tree) -> Bool {
  match (keyword, value) {
    ("$ref", _) => @passes(@resolve(argument), value)
    ("allOf", _) => items(argument).all(part => @passes(part, value))
    ("anyOf", _) => items(argument).any(part => @passes(part, value))
    ("oneOf", _) => items(argument).count(part => @passes(part, value)) == 1
    ("not", _) => not @passes(argument, value)
    ("if", _) => {
      branch = if @passes(argument, value) { "then" } else { "else" }
      @passes(schema.get(branch) else return true, value)
    }
    ("format", :number(_)) => not @knows_integer_formats or fits(value, text(argument))
    ("contains", :list(found)) => found.any(item => @passes(argument, item))
    ("dependentSchemas", :object(_)) =>
      members(argument).all(((name, then)) => value.get(name) is none or @passes(then, value))
    else => meets_plain(keyword, argument, value)
      and @checks_inside(keyword, schema, value).all(check => @passes(check.schema, check.value))
  }
}

// Returns what one of the schema's keywords asks of the value's items, properties or names.
pub fn Plain.checks_inside(self, keyword: Str, schema: Tree, value: Tree) -> List<Check> {
  argument = schema.get(keyword) else panic("the schema has this keyword")
  prefix = if not @is_draft_7() and schema.get("prefixItems") is some(listed) {
    items(listed)
  } else {
    List<Tree>()
  }

  var checks = List<Check>()
  for at, item in items(value) {
    if keyword == "prefixItems" and at < prefix.size {
      checks.push(Check { schema: prefix[at], value: item })
    }

    if keyword == "items" and at >= prefix.size {
      checks.push(Check { schema: argument, value: item })
    }
  }

  for (name, member) in members(value) {
    by_name = members(schema.get("properties") else :null).filter(entry => entry.0 == name)
    by_pattern = members(schema.get("patternProperties") else :null)
      .filter(entry => matches(:pattern(entry.0), name))
    match keyword {
      "properties" => for (_, part) in by_name {
        checks.push(Check { schema: part, value: member })
      }
      "patternProperties" => for (_, part) in by_pattern {
        checks.push(Check { schema: part, value: member })
      }
      "additionalProperties" if by_name.is_empty() and by_pattern.is_empty() =>
        checks.push(Check { schema: argument, value: member })
      "propertyNames" => checks.push(Check { schema: argument, value: :text(name) })
      else => {}
    }
  }

  checks
}

// Judges the keywords that have no schema in them. Any other passes.
fn meets_plain(keyword: Str, argument: Tree, value: Tree) -> Bool {
  match (keyword, value) {
    ("type", _) =>
      ([argument] + items(argument)).any(name => has_type(value, name.as_text() else ""))
    ("const", _) => is_same(argument, value)
    ("enum", _) => items(argument).any(listed => is_same(listed, value))
    ("minimum", :number(_)) => order(value, argument) >= 0
    ("maximum", :number(_)) => order(value, argument) <= 0
    ("exclusiveMinimum", :number(_)) => order(value, argument) > 0
    ("exclusiveMaximum", :number(_)) => order(value, argument) < 0
    ("multipleOf", :number(amount)) => is_multiple(amount.source, argument.json())
    ("minLength", :text(string)) => string.char_count() >= count(argument)
    ("maxLength", :text(string)) => string.char_count() <= count(argument)
    ("pattern", :text(string)) => matches(:pattern(text(argument)), string)
    ("format", :text(string)) => matches(:format(text(argument)), string)
    ("minItems", :list(found)) => found.size >= count(argument)
    ("maxItems", :list(found)) => found.size <= count(argument)
    ("uniqueItems", :list(found)) =>
      argument == :bool(false) or found.all(item => found.count(other => is_same(item, other)) == 1)
    ("minProperties", :object(fields)) => fields.names.size >= count(argument)
    ("maxProperties", :object(fields)) => fields.names.size <= count(argument)
    ("required", :object(_)) => has_all(value, argument)
    ("dependentRequired", :object(_)) =>
      members(argument).all(((name, needed)) => value.get(name) is none or has_all(value, needed))
    else => true
  }
}

// Says whether a number meets a format, going by the sign and the bits in its name.
fn fits(value: Tree, format: Str) -> Bool {
  digits = format.trim_prefix("u").strip_prefix("int") else return true
  bits = [8, 16, 32, 64].first_where(each => "{each}" == digits) else return true
  count = i128(1) << bits
  first = if format.starts_with("u") { 0 } else { -count / 2 }
  has_type(value, "integer")
    and order(value, tree_of("{first}")) >= 0
    and order(value, tree_of("{first + count}")) < 0
}

fn has_type(value: Tree, name: Str) -> Bool {
  match value {
    :null => name == "null"
    :bool(_) => name == "boolean"
    :number(amount) => name == "number" or (name == "integer" and is_multiple(amount.source, "1"))
    :text(_) => name == "string"
    :list(_) => name == "array"
    :object(_) => name == "object"
  }
}

fn has_all(value: Tree, names: Tree) -> Bool {
  items(names).all(name => value.get(text(name)) is not none)
}

fn is_same(a: Tree, b: Tree) -> Bool { json.normalize(a.json()) == json.normalize(b.json()) }

fn order(a: Tree, b: Tree) -> Int {
  (:number(left), :number(right)) = (a, b) else panic("only numbers have an order")
  left.compare(right) else panic("the exponent is too long")
}

// Writes both out as whole numbers of the finer one's unit, and divides.
fn is_multiple(amount: Str, step: Str) -> Bool {
  (digits, power) = scaled(amount)
  (step_digits, step_power) = scaled(step)
  unit = min(power, step_power)
  dividend = natural(digits + "0".repeat(power - unit))
  divisor = natural(step_digits + "0".repeat(step_power - unit))
  (dividend.div_rem(divisor) else panic("the step is zero")).remainder.is_zero()
}

// Returns a number's digits, and the power of ten that the last one stands for.
fn scaled(number: Str) -> (Text, Int) {
  lower = number.lower_ascii()
  (mantissa, exponent) = lower.trim_prefix("-").cut('e')
  (whole, fraction) = mantissa.cut('.')
  power = (exponent else "0").to_int() else panic("the exponent is too long")
  (whole + (fraction else ""), power - (fraction else "").size)
}

fn natural(digits: Str) -> Nat {
  Nat.parse_decimal(digits) else panic("{digits} isn't a number")
}

fn count(node: Tree) -> Int { node.as_int() else panic("a count is an integer") }

fn text(node: Tree) -> Text { node.as_text() else panic("it has to be a string") }

// Anything but an array has none.
pub fn items(node: Tree) -> List<Tree> {
  if node is :list(found) { found } else { [] }
}

// Anything but an object has none.
pub fn members(node: Tree) -> List<(Text, Tree)> {
  :object(fields) = node else return []
  List.filled_by(fields.names.size, at => (fields.names[at], fields.values[at]))
}
