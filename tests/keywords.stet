// Works out which features a written schema uses, going only by its JSON and README.md's table.
// It shares no code with the package, and has to stay that way.

import json { Tree }
import schemafit { Feature }

// Panics at anything that a validator could reject or misread, such as an unknown keyword.
pub fn features_in(root: Tree) -> Set<Feature> {
  var used = Set<Feature>()
  for fields in subschemas(root) {
    for at, keyword in fields.names {
      used.add(feature_of(keyword))
      if keyword == "type" and fields.values[at] is :list(_) { used.add(:type_lists) }
      if keyword == "$ref" and fields.names.any(other => other is not "$ref" | "$defs") {
        panic("older validators ignore what's beside a $ref")
      }
    }
  }

  if is_recursive(root) { used.add(:recursion) }
  if root is :bool(_) or subschemas(root).any(has_boolean_schema) { used.add(:boolean_schemas) }
  used
}

fn has_boolean_schema(fields: json.Fields) -> Bool {
  for at, keyword in fields.names {
    argument = fields.values[at]
    if keyword == "additionalProperties" and argument == :bool(false) { continue }
    if schemas_in(keyword, argument).any(schema => schema is :bool(_)) { return true }
  }

  false
}

fn feature_of(keyword: Str) -> Feature {
  match keyword {
    "type" => :types
    "enum" => :enums
    "minimum" | "maximum" => :ranges
    "exclusiveMinimum" | "exclusiveMaximum" => :exclusive_ranges
    "multipleOf" => :multiples
    "minLength" | "maxLength" => :lengths
    "pattern" => :patterns
    "format" => :formats
    "items" => :items
    "prefixItems" => :tuples
    "minItems" | "maxItems" => :item_counts
    "uniqueItems" => :unique_items
    "properties" => :properties
    "required" => :required
    "additionalProperties" => :additional_properties
    "patternProperties" => :pattern_properties
    "propertyNames" => :property_names
    "minProperties" | "maxProperties" => :property_counts
    "allOf" => :conjunctions
    "anyOf" => :alternatives
    "oneOf" => :exclusive_alternatives
    "not" => :negation
    "if" | "then" | "else" => :conditionals
    "$ref" | "$defs" => :references
    "title" | "description" => :titles
    else => panic("no feature has the keyword {keyword}")
  }
}

// Returns the schema and all those in it, apart from true and false.
// allow(may-not-terminate): it walks a tree.
pub fn subschemas(schema: Tree) -> List<read json.Fields> {
  var found = List<read json.Fields>()
  if schema is :bool(_) { return found }

  :object(fields) = schema else panic("a schema is an object, true or false")
  found.push(fields)
  for at, keyword in fields.names {
    for part in schemas_in(keyword, fields.values[at]) { found.append(subschemas(part)) }
  }

  found
}

fn schemas_in(keyword: Str, argument: Tree) -> List<read Tree> {
  from argument

  var found = List<read Tree>()
  match keyword {
    "properties" | "patternProperties" | "$defs" => {
      :object(named) = argument else panic("{keyword} takes an object")
      for part in named.values { found.push(part) }
    }
    "allOf" | "anyOf" | "oneOf" | "prefixItems" => {
      :list(parts) = argument else panic("{keyword} takes an array")
      if parts.is_empty() { panic("{keyword} needs a schema") }
      for part in parts { found.push(part) }
    }
    "items" | "additionalProperties" | "propertyNames" | "not" | "if" | "then" | "else" =>
      found.push(argument)
    else => {}
  }

  found
}

// Crosses off each definition that refers only to ones that are crossed off, and sees what's left.
fn is_recursive(root: Tree) -> Bool {
  var waiting = Map<Text, List<Text>>()
  if root.get("$defs") is some(:object(definitions)) {
    for at, name in definitions.names { waiting[name] = referred_to(definitions.values[at]) }
  }

  if not referred_to(root).all(name => waiting.has(name)) { panic("a $ref leads nowhere") }

  // allow(may-not-terminate): each pass but the last crosses one off.
  loop {
    before = waiting.size
    for name in waiting.keys() {
      if not waiting[name].any(other => waiting.has(other)) { _ = waiting.swap_remove(name) }
    }

    if waiting.size == before { return before > 0 }
  }
}

fn referred_to(schema: Tree) -> List<Text> {
  subschemas(schema).filter_map(fields => {
    uri = fields.values[try fields.names.find("$ref")].as_text() else panic("a $ref is a string")
    definition_named_by(uri)
  })
}

pub fn definition_named_by(uri: Str) -> Text {
  if not uri.is_ascii() or uri.has(' ') { panic("{uri} isn't a URI") }

  pointer = uri.percent_decode() else panic("{uri} has a bad escape")
  ["#", "$defs", step] = pointer.split('/').list() else panic("{uri} isn't in $defs")
  step.replace("~1", "/").replace("~0", "~")
}
